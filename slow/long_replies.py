#!/usr/bin/env python3
"""Has several callers ask at once for replies of about 100 MB. After `stet build`, run:

    DATA=$(mktemp -d) PORT=8081 PROGRAM=tmp/main sh kit/bin/with-database python3 -B slow/long_replies.py
"""
import json
import sys
import time
from concurrent.futures import ThreadPoolExecutor
from pathlib import Path

sys.path.insert(0, str(Path(__file__).resolve().parent.parent / "test"))
from server import CALLERS, add, call, run, send
from studio import MOST_FLIGHTS, MOST_IDS, add_assets, add_license, day, flights_of, long_name


def asked_at_once(path):
    began = time.monotonic()
    with ThreadPoolExecutor(CALLERS) as callers:
        [text] = set(callers.map(lambda _: send("GET", path), range(CALLERS)))
    print(f"{path}: {time.monotonic() - began:.2f} s for {CALLERS} replies of {len(text) >> 20} MiB")
    return json.loads(text)


def check_long_replies():
    assets = add_assets(MOST_IDS, long_name("Clip"))

    # Each flight has two gaps for every ingredient, which is quick to work out but long to write.
    add_license(assets, {"type": "fixed", "from": "2030-07-01", "to": "2030-07-31"})
    ad = add("/ads", name="July")
    cut = add(f"/ads/{ad}/cuts", name="Full", seconds=30, asset_ids=assets)

    # Whatever the machine's speed, one of these should take about as long as the usual CPU limit.
    for count in range(100, MOST_FLIGHTS + 1, 100):
        campaign = add("/campaigns", name="All year", flights=flights_of(cut, "2030-12-31")[:count])
        report = asked_at_once(f"/campaigns/{campaign}/check")
        assert [len(flight["gaps"]) for flight in report["flights"]] == [2 * MOST_IDS] * count

    # A voice begins on another day in each territory, so each repeats the names of all that runs out.
    territories = call("GET", f"/cuts/{cut}/windows")["usable"][0]["territories"]
    voice = add("/assets", name="Voice", kind="voice")
    for at, territory in enumerate(territories):
        add_license([voice], {"type": "perpetual", "from": day(at)}, [territory])
    assets = add_assets(MOST_IDS, long_name("Clip"))
    add_license(assets, {"type": "fixed", "from": "2030-01-01", "to": "2030-12-31"})
    scene = add("/scenes", name="Clips", asset_ids=assets)
    voiced = add(f"/ads/{ad}/cuts", name="Voiced", seconds=30, asset_ids=[voice], scene_ids=[scene])
    usable = asked_at_once(f"/cuts/{voiced}/windows?medium=tv")["usable"]
    assert [len(each["runs_out"]["licenses"]) for each in usable] == [MOST_IDS] * len(territories)


run(check_long_replies)
