#!/usr/bin/env python3
"""Runs the built server on the largest lists that it accepts, and prints how long each answer took."""
import datetime
import http.client
import itertools
import json
import os
import subprocess
import time
from concurrent.futures import ThreadPoolExecutor

TOKEN = "a token that's only for this script"
LONGEST_NAME = 200
MOST_IDS = 500
MOST_FLIGHTS = 1000
CALLERS = 4
TERRITORIES = "US CA GB FR DE IT ES JP AU BR".split()
MEDIA = "tv streaming online social cinema outdoor radio".split()


def send(method, path, body=None, status=200):
    connection = http.client.HTTPConnection("127.0.0.1", int(os.environ["PORT"]), timeout=120)
    connection.request(
        method,
        path,
        None if body is None else json.dumps(body),
        {"authorization": f"Bearer {TOKEN}", "content-type": "application/json"},
    )
    reply = connection.getresponse()
    text = reply.read()
    connection.close()
    assert reply.status == status, (method, path, reply.status, text[:500])
    return text


def call(method, path, body=None, status=200):
    text = send(method, path, body, status)
    return json.loads(text) if text.startswith(b"{") else None


def add(path, **body):
    return call("POST", path, body, 201)["id"]


def timed(path, method="GET", body=None, status=200):
    began = time.monotonic()
    answer = call(method, path, body, status)
    print(f"{method} {path}: {time.monotonic() - began:.2f} s")
    return answer


def add_booked(flights):
    campaign = add("/campaigns", name="Booked", flights=flights)
    call("POST", f"/campaigns/{campaign}/booking", {}, 204)
    return campaign


def wait_until_up(server):
    for _ in range(600):
        assert server.poll() is None, "the server stopped"
        try:
            return call("GET", "/healthz")
        except (OSError, AssertionError):
            time.sleep(0.1)
    raise TimeoutError("the server didn't start")


def day(number):
    return str(datetime.date(2030, 1, 1) + datetime.timedelta(days=number))


def long_name(start):
    return (start + '"é' * LONGEST_NAME)[:LONGEST_NAME]


def months(length, after=0):
    return {"type": "first_use", "length": length, "unit": "months", "after": after}


def add_clips():
    return [add("/assets", name=long_name(f"Clip {at}"), kind="footage") for at in range(MOST_IDS)]


def add_license(asset_ids, term, territories=("worldwide",)):
    return add("/licenses", name=long_name("License"), asset_ids=asset_ids, territories=territories, media=MEDIA, term=term)


def flights_of(cut_id, last_day):
    return [
        {
            "cut_id": cut_id,
            "territory": TERRITORIES[at % len(TERRITORIES)],
            "medium": MEDIA[at % len(MEDIA)],
            "from": day(at % 150),
            "to": last_day,
        }
        for at in range(MOST_FLIGHTS)
    ]


def check_largest():
    # Each asset has its own license and renewal, and a package covers them all for a little less.
    assets = add_clips()
    for asset in assets:
        add(f"/licenses/{add_license([asset], months(6))}/renewals", term=months(6, 6), price=10)
    package = add(f"/licenses/{add_license(assets, months(1))}/renewals", term=months(12), price=4999)

    # Each scene reuses the one before it, so the first is 500 deep.
    scenes = []
    for asset in assets:
        scenes.append(add("/scenes", name="Scene", asset_ids=[asset], scene_ids=scenes[-1:]))

    ad = add("/ads", name="Everything")
    cut = add(f"/ads/{ad}/cuts", name="Full", seconds=30, asset_ids=assets, scene_ids=scenes)
    for scene in scenes[-20:]:
        add(f"/ads/{ad}/cuts", name="Nested", seconds=30, scene_ids=[scene])
    logo = add("/assets", name="Logo", kind="lettering")
    add_license([logo], {"type": "perpetual", "from": "2020-01-01"})
    plain = add(f"/ads/{ad}/cuts", name="Logo only", seconds=6, asset_ids=[logo])

    flights = flights_of(cut, "2030-06-30")
    call("POST", "/campaigns", {"name": "Too many", "flights": flights + flights[:1]}, 400)
    campaign = add_booked(flights)
    assert timed(f"/campaigns/{campaign}/check")["is_cleared"]

    [usable] = timed(f"/cuts/{cut}/windows?on=2030-03-01")["usable"]
    assert len(usable["territories"]) == 250 and usable["media"] == MEDIA
    assert usable["windows"] == [{"from": "2030-01-01", "to": "2030-06-30"}]

    # Now every ingredient runs out, in every flight.
    call("PUT", f"/campaigns/{campaign}", {"name": "Launch", "flights": flights_of(cut, "2030-12-31")}, 204)
    report = timed(f"/campaigns/{campaign}/check")
    assert report["is_cleared_by_quote"] and not report["is_cleared"]
    assert report["quote"]["is_cheapest"] and report["quote"]["total"] == 4999
    assert [each["renewal_id"] for each in report["quote"]["renewals"]] == [package]
    for flight in report["flights"]:
        assert len(flight["gaps"]) == MOST_IDS
        assert [each["cut_id"] for each in flight["alternates"]] == [plain]

    for path in ["/assets", "/scenes", "/cuts", "/licenses", f"/campaigns/{campaign}"]:
        timed(path)


def check_later_start():
    # Every ingredient but the voice has its own clock, and no market can start today.
    assets = add_clips()
    for asset in assets:
        add_license([asset], months(6))
    voice = add("/assets", name="Voice", kind="voice")
    add_license([voice], {"type": "perpetual", "from": "9999-01-01"})
    scene = add("/scenes", name="Clips", asset_ids=assets)
    cut = add(f"/ads/{add('/ads', name='Later')}/cuts", name="Unaired", seconds=30, asset_ids=[voice], scene_ids=[scene])

    answer = timed(f"/cuts/{cut}/windows")
    assert [each["windows"] for each in answer["usable"]] == [[{"from": "9999-01-01", "to": "9999-06-30"}]]
    assert answer == timed(f"/cuts/{cut}/windows?on=9999-01-01")


def one_flight(cut_id, first, last, territory="US", medium="tv"):
    return {"cut_id": cut_id, "territory": territory, "medium": medium, "from": first, "to": last}


def all_territories(cut_id):
    return call("GET", f"/cuts/{cut_id}/windows?medium=tv")["usable"][0]["territories"]


def book_with_quote(draft, breaks, total):
    report = timed(f"/campaigns/{draft}/check")
    assert len(report["breaks"]) == breaks and report["quote"]["total"] == total
    path = f"/campaigns/{draft}/booking"
    quoted = [each["renewal_id"] for each in report["quote"]["renewals"]]
    assert timed(path, "POST", {"renewal_ids": quoted[1:]}, 409)["code"] == "breaks_booking"
    timed(path, "POST", {"renewal_ids": quoted}, 204)


def add_song(price):
    song = add("/assets", name="Song", kind="music")
    renewals = f"/licenses/{add_license([song], months(6))}/renewals"
    add(renewals, term=months(6, 6), price=price, buy_by="9999-12-31")

    # It's too late for this one, so it mustn't be quoted.
    add(renewals, term=months(6, 6), price=0, buy_by="0001-01-01")
    return song


def add_cut(**contents):
    return add(f"/ads/{add('/ads', name='Ad')}/cuts", name="Cut", seconds=30, **contents)


def check_many_bookings():
    song = add_song(1200)
    short = add_cut(asset_ids=[song])
    hero = add_cut(scene_ids=[add("/scenes", name="Song", asset_ids=[song])])
    autumn = [one_flight(hero, "2090-09-01", "2090-12-31", each) for each in all_territories(hero)[:50]]
    with ThreadPoolExecutor(CALLERS) as callers:
        list(callers.map(add_booked, [autumn] * 200))

    teaser = add("/campaigns", name="Teaser", flights=[one_flight(short, "2090-05-01", "2090-05-14")])
    book_with_quote(teaser, breaks=10_000, total=1200)


def check_largest_booking():
    # It takes more renewals than a cut can list assets, to save flights in every market.
    songs = [add_song(1) for _ in range(MOST_IDS + 1)]
    cut = add_cut(asset_ids=songs[:1], scene_ids=[add("/scenes", name="Medley", asset_ids=songs[1:])])
    markets = itertools.cycle(itertools.product(all_territories(cut), MEDIA))
    for at in range(10):
        add_booked([one_flight(cut, day(150), day(200 + at), *next(markets)) for _ in range(MOST_FLIGHTS)])

    flights = flights_of(cut, "2030-06-30")
    draft = add("/campaigns", name="Sooner", flights=flights)
    book_with_quote(draft, breaks=10 * MOST_FLIGHTS, total=len(songs))
    flights[0]["from"] = day(-1)
    timed(f"/campaigns/{draft}", "PUT", {"name": "Sooner still", "flights": flights}, 204)


def run(*checks):
    server = subprocess.Popen([os.environ["PROGRAM"]], env={**os.environ, "ADMIN_TOKEN": TOKEN})
    try:
        wait_until_up(server)
        for check in checks:
            check()
    finally:
        server.terminate()
        server.wait()


if __name__ == "__main__":
    run(check_many_bookings, check_largest_booking, check_largest, check_later_start)
