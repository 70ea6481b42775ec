#!/usr/bin/env python3
"""Runs the built server on the largest lists that it accepts, and prints how long each answer took."""
import itertools
import sys
from concurrent.futures import ThreadPoolExecutor

sys.dont_write_bytecode = True
from server import CALLERS, add, call, run, timed
from studio import (
    MEDIA, MOST_FLIGHTS, MOST_IDS, add_assets, add_booked, add_cut, add_license, add_logo, add_song,
    all_territories, book_with_quote, day, flights_of, long_name, months, one_flight,
)


def check_largest():
    # Each asset has its own license and renewal, and a package covers them all for a little less.
    assets = add_assets(MOST_IDS, long_name("Clip"))
    for asset in assets:
        add(f"/licenses/{add_license([asset], months(6))}/renewals", term=months(6, 6), price=10)
    package = add(f"/licenses/{add_license(assets, months(1))}/renewals", term=months(12), price=4999)

    # Each scene reuses the one before it, so the first is 500 deep.
    scenes = []
    for asset in assets:
        scenes.append(add("/scenes", name="Scene", asset_ids=[asset], scene_ids=scenes[-1:]))

    ad = add("/ads", name="Everything")
    cut = add(f"/ads/{ad}/cuts", name="Full", seconds=30, asset_ids=assets, scene_ids=scenes)
    for scene in scenes[-20:]:
        add(f"/ads/{ad}/cuts", name="Nested", seconds=30, scene_ids=[scene])
    plain = add(f"/ads/{ad}/cuts", name="Logo only", seconds=6, asset_ids=[add_logo()])

    flights = flights_of(cut, "2030-06-30")
    call("POST", "/campaigns", {"name": "Too many", "flights": flights + flights[:1]}, 400)
    campaign = add_booked(flights)
    assert timed(f"/campaigns/{campaign}/check")["is_cleared"]

    [usable] = timed(f"/cuts/{cut}/windows?on=2030-03-01")["usable"]
    assert len(usable["territories"]) == 250 and usable["media"] == MEDIA
    assert usable["windows"] == [{"from": "2030-01-01", "to": "2030-06-30"}]

    # Now every ingredient runs out, in every flight.
    call("PUT", f"/campaigns/{campaign}", {"name": "Launch", "flights": flights_of(cut, "2030-12-31")}, 204)
    report = timed(f"/campaigns/{campaign}/check")
    assert report["is_cleared_by_quote"] and not report["is_cleared"]
    assert report["quote"]["is_cheapest"] and report["quote"]["total"] == 4999
    assert [each["renewal_id"] for each in report["quote"]["renewals"]] == [package]
    for flight in report["flights"]:
        assert len(flight["gaps"]) == MOST_IDS
        assert [each["cut_id"] for each in flight["alternates"]] == [plain]

    for path in ["/assets", "/scenes", "/cuts", "/licenses", f"/campaigns/{campaign}"]:
        timed(path)


def check_later_start():
    # Every ingredient but the voice has its own clock, and no market can start today.
    assets = add_assets(MOST_IDS, long_name("Clip"))
    for asset in assets:
        add_license([asset], months(6))
    voice = add("/assets", name="Voice", kind="voice")
    add_license([voice], {"type": "perpetual", "from": "9999-01-01"})
    scene = add("/scenes", name="Clips", asset_ids=assets)
    cut = add(f"/ads/{add('/ads', name='Later')}/cuts", name="Unaired", seconds=30, asset_ids=[voice], scene_ids=[scene])

    answer = timed(f"/cuts/{cut}/windows")
    assert [each["windows"] for each in answer["usable"]] == [[{"from": "9999-01-01", "to": "9999-06-30"}]]
    assert answer == timed(f"/cuts/{cut}/windows?on=9999-01-01")


def check_many_bookings():
    song = add_song(1200)
    short = add_cut(asset_ids=[song])
    hero = add_cut(scene_ids=[add("/scenes", name="Song", asset_ids=[song])])
    autumn = [one_flight(hero, "2090-09-01", "2090-12-31", each) for each in all_territories()[:50]]
    with ThreadPoolExecutor(CALLERS) as callers:
        list(callers.map(add_booked, [autumn] * 200))

    teaser = add("/campaigns", name="Teaser", flights=[one_flight(short, "2090-05-01", "2090-05-14")])
    book_with_quote(teaser, breaks=10_000, total=1200)


def check_largest_booking():
    # It takes more renewals than a cut can list assets, to save flights in every market.
    songs = [add_song(1) for _ in range(MOST_IDS + 1)]
    cut = add_cut(asset_ids=songs[:1], scene_ids=[add("/scenes", name="Medley", asset_ids=songs[1:])])
    markets = itertools.cycle(itertools.product(all_territories(), MEDIA))
    for at in range(10):
        add_booked([one_flight(cut, day(150), day(200 + at), *next(markets)) for _ in range(MOST_FLIGHTS)])

    flights = flights_of(cut, "2030-06-30")
    draft = add("/campaigns", name="Sooner", flights=flights)
    book_with_quote(draft, breaks=10 * MOST_FLIGHTS, total=len(songs))
    flights[0]["from"] = day(-1)
    timed(f"/campaigns/{draft}", "PUT", {"name": "Sooner still", "flights": flights}, 204)


run(check_many_bookings, check_largest_booking, check_largest, check_later_start)
