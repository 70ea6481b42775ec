#!/usr/bin/env python3
"""Draws studios that are large in different ways, and have the same right answers. SEED draws others."""
import itertools
import os
import random
import sys

sys.dont_write_bytecode = True
from server import add, run, timed
from studio import (
    MEDIA, MOST_FLIGHTS, add_assets, add_clean_draft, add_cuts, add_license, add_logo, all_territories,
    book_all, months, one_flight,
)

FLIGHTS = 1750

# `reach` is how many territories a license lists.
LARGE = {"cuts": 300, "assets": 200, "licenses": 30, "reach": 250}


def check_shape(rng, cuts, assets, unlike, licenses, reach):
    asset_ids, everywhere = add_assets(assets), all_territories()
    areas = [(everywhere * 2)[at : at + reach] for at in range(licenses)]
    for area in areas:
        add_license(asset_ids, months(6), area)

    # This clears no day that's flown, but no other asset has the same licenses.
    for asset in rng.sample(asset_ids, unlike):
        add_license([asset], {"type": "fixed", "from": "2000-01-01", "to": "2000-12-31"})

    markets = itertools.cycle(itertools.product(sorted(set().union(*areas)), MEDIA))
    scene = add("/scenes", name="Scene", asset_ids=asset_ids)
    flown = rng.choices(add_cuts(cuts, scene_ids=[scene]), k=FLIGHTS)
    flights = [one_flight(cut, "2090-02-01", "2090-02-28", *next(markets)) for cut in flown]
    booked = book_all(flights)

    # These leave the clocks alone, move them harmlessly, and end them halfway through February.
    later = add_clean_draft({**flights[0], "from": "2090-03-01", "to": "2090-03-10"})
    sooner = add_clean_draft({**flights[0], "from": "2090-01-01"})
    harmful = add("/campaigns", name="Draft", flights=[{**flights[0], "from": "2089-08-15"}])
    lost = {"from": "2090-02-15", "to": "2090-02-28"}
    assert timed(f"/campaigns/{harmful}/check")["breaks"] == [
        {"campaign_id": booked[at // MOST_FLIGHTS], "flight": at % MOST_FLIGHTS, "days": lost, "is_renewable": False}
        for at in range(len(flights))
    ]

    for draft, status in [(harmful, 409), (later, 204), (sooner, 204)]:
        timed(f"/campaigns/{draft}/booking", "POST", {}, status)

    # Every flight would lose its days to an unlicensed asset in the scene, and none does to a logo.
    for asset, status in [(add_assets(1)[0], 409), (add_logo(), 204)]:
        added = add("/scenes", name="Added", asset_ids=[asset])
        timed(f"/scenes/{scene}", "PUT", {"name": "Scene", "asset_ids": asset_ids, "scene_ids": [added]}, status)


def check_shapes():
    rng = random.Random(os.environ.get("SEED", "1"))
    for small in [*LARGE, None]:
        shape = {name: 1 if name == small else rng.randint(most // 2, most) for name, most in LARGE.items()}
        shape["unlike"] = rng.randint(0, shape["assets"])
        print(shape)
        check_shape(rng, **shape)


if __name__ == "__main__":
    run(check_shapes)
