#!/usr/bin/env python3
"""Runs the built server on studios in which many booked flights share a clock."""
import sys

sys.dont_write_bytecode = True
from largest import MEDIA, MOST_FLIGHTS, add, add_booked, add_cut, add_license, all_territories, months, one_flight, run, timed

FOR_EVER = {"type": "perpetual", "from": "2000-01-01"}


def add_assets(count):
    return [add("/assets", name="Clip", kind="footage") for _ in range(count)]


def add_logo():
    [logo] = add_assets(1)
    add_license([logo], FOR_EVER)
    return logo


def territories(but=()):
    return [each for each in all_territories(add_cut(asset_ids=[add_logo()])) if each not in but]


def add_cuts(count, **contents):
    ads = [add("/ads", name="Ad") for _ in range(0, count, 10)]
    return [add(f"/ads/{ads[at // 10]}/cuts", name="Cut", seconds=30, **contents) for at in range(count)]


def book_all(flights):
    return [add_booked(flights[at : at + MOST_FLIGHTS]) for at in range(0, len(flights), MOST_FLIGHTS)]


def add_clean_draft(flight):
    draft = add("/campaigns", name="Draft", flights=[flight])
    report = timed(f"/campaigns/{draft}/check")
    assert report["is_cleared"] and report["breaks"] == []
    assert report["quote"] == {"total": 0, "is_cheapest": True, "renewals": []}
    return draft


def check_shared_end_card():
    clips, jingle, most = add_assets(20), add_assets(1), territories(but=["RU", "KP"])
    for year in range(2023, 2028):
        add_license(clips, {"type": "fixed", "from": f"{year}-01-01", "to": f"{year}-12-31"}, most)
    add_license(jingle, months(120))
    *old, new = add_cuts(3001, asset_ids=clips, scene_ids=[add("/scenes", name="End card", asset_ids=jingle)])
    book_all([one_flight(cut, "2024-02-01", "2024-02-28") for cut in old])
    add_clean_draft(one_flight(new, "2027-03-01", "2027-03-10"))


def check_shared_scene():
    assets, most = add_assets(40), territories(but=["RU", "KP"])
    for medium in MEDIA:
        add("/licenses", name="License", asset_ids=assets, territories=most, media=[medium], term=months(6))
    cuts = add_cuts(1000, scene_ids=[add("/scenes", name="Scene", asset_ids=assets)])
    book_all([one_flight(cut, "2090-02-01", "2090-02-28") for cut in cuts])
    add_clean_draft(one_flight(cuts[0], "2090-03-01", "2090-03-10"))


def check_every_market():
    assets, everywhere = add_assets(500), territories()
    for territory in everywhere:
        add_license(assets, months(6), [territory])
    cut = add_cut(asset_ids=assets)
    book_all([one_flight(cut, "2090-02-01", "2090-02-28", each, medium) for each in everywhere for medium in MEDIA])

    booking = f"/campaigns/{add_clean_draft(one_flight(cut, '2090-01-01', '2090-01-10'))}/booking"
    timed(booking, "POST", {}, 204)
    timed(booking, "DELETE", None, 204)

    third = add_booked([one_flight(cut, "2090-02-01", "2090-02-10")])
    timed(f"/campaigns/{third}", "PUT", {"name": "Sooner", "flights": [one_flight(cut, "2090-01-31", "2090-02-10")]}, 204)

    # Once no two assets have the same licenses, each has to be cleared in every market.
    for asset in assets:
        add_license([asset], {"type": "fixed", "from": "2000-01-01", "to": "2000-12-31"})
    timed(booking, "POST", {}, 204)


if __name__ == "__main__":
    run(check_every_market, check_shared_end_card, check_shared_scene)
