#!/usr/bin/env python3
"""Runs the built server on studios in which many booked flights share a clock."""
import sys

sys.dont_write_bytecode = True
from server import add, run, timed
from studio import (
    MEDIA, add_assets, add_booked, add_clean_draft, add_cut, add_cuts, add_license, all_territories, book_all,
    months, one_flight,
)


def check_shared_end_card():
    clips, jingle, most = add_assets(20), add_assets(1), all_territories(but=["RU", "KP"])
    for year in range(2023, 2028):
        add_license(clips, {"type": "fixed", "from": f"{year}-01-01", "to": f"{year}-12-31"}, most)
    add_license(jingle, months(120))
    *old, new = add_cuts(3001, asset_ids=clips, scene_ids=[add("/scenes", name="End card", asset_ids=jingle)])
    book_all([one_flight(cut, "2024-02-01", "2024-02-28") for cut in old])
    add_clean_draft(one_flight(new, "2027-03-01", "2027-03-10"))


def check_shared_scene():
    assets, most = add_assets(40), all_territories(but=["RU", "KP"])
    for medium in MEDIA:
        add("/licenses", name="License", asset_ids=assets, territories=most, media=[medium], term=months(6))
    cuts = add_cuts(1000, scene_ids=[add("/scenes", name="Scene", asset_ids=assets)])
    book_all([one_flight(cut, "2090-02-01", "2090-02-28") for cut in cuts])
    add_clean_draft(one_flight(cuts[0], "2090-03-01", "2090-03-10"))


def check_every_market():
    assets, everywhere = add_assets(500), all_territories()
    for territory in everywhere:
        add_license(assets, months(6), [territory])
    cut = add_cut(asset_ids=assets)
    book_all([one_flight(cut, "2090-02-01", "2090-02-28", each, medium) for each in everywhere for medium in MEDIA])

    booking = f"/campaigns/{add_clean_draft(one_flight(cut, '2090-01-01', '2090-01-10'))}/booking"
    timed(booking, "POST", {}, 204)
    timed(booking, "DELETE", None, 204)

    third = add_booked([one_flight(cut, "2090-02-01", "2090-02-10")])
    timed(f"/campaigns/{third}", "PUT", {"name": "Sooner", "flights": [one_flight(cut, "2090-01-31", "2090-02-10")]}, 204)

    # Once no two assets have the same licenses, each has to be cleared in every market.
    for asset in assets:
        add_license([asset], {"type": "fixed", "from": "2000-01-01", "to": "2000-12-31"})
    timed(booking, "POST", {}, 204)


run(check_every_market, check_shared_end_card, check_shared_scene)
