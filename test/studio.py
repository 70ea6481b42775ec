"""Enters a studio through the routes, for the scripts here and in slow/."""
import datetime

from server import add, call, timed

LONGEST_NAME = 200
MOST_IDS = 500
MOST_FLIGHTS = 1000
SOME_TERRITORIES = "US CA GB FR DE IT ES JP AU BR".split()
MEDIA = "tv streaming online social cinema outdoor radio".split()


def day(number):
    return str(datetime.date(2030, 1, 1) + datetime.timedelta(days=number))


def long_name(start):
    return (start + '"é' * LONGEST_NAME)[:LONGEST_NAME]


def months(length, after=0):
    return {"type": "first_use", "length": length, "unit": "months", "after": after}


def add_assets(count, name="Clip"):
    return [add("/assets", name=name, kind="footage") for _ in range(count)]


def add_license(asset_ids, term, territories=("worldwide",)):
    return add("/licenses", name=long_name("License"), asset_ids=asset_ids, territories=territories, media=MEDIA, term=term)


def add_logo():
    logo = add("/assets", name="Logo", kind="lettering")
    add_license([logo], {"type": "perpetual", "from": "2000-01-01"})
    return logo


def add_song(price):
    song = add("/assets", name="Song", kind="music")
    renewals = f"/licenses/{add_license([song], months(6))}/renewals"
    add(renewals, term=months(6, 6), price=price, buy_by="9999-12-31")

    # It's too late for this one, so it mustn't be quoted.
    add(renewals, term=months(6, 6), price=0, buy_by="0001-01-01")
    return song


def add_cuts(count, **contents):
    ads = [add("/ads", name="Ad") for _ in range(0, count, 10)]
    return [add(f"/ads/{ads[at // 10]}/cuts", name="Cut", seconds=30, **contents) for at in range(count)]


def add_cut(**contents):
    return add_cuts(1, **contents)[0]


def all_territories(but=()):
    [everywhere] = call("GET", f"/cuts/{add_cut(asset_ids=[add_logo()])}/windows?medium=tv")["usable"]
    return [each for each in everywhere["territories"] if each not in but]


def one_flight(cut_id, first, last, territory="US", medium="tv"):
    return {"cut_id": cut_id, "territory": territory, "medium": medium, "from": first, "to": last}


def flights_of(cut_id, last_day):
    return [
        {
            "cut_id": cut_id,
            "territory": SOME_TERRITORIES[at % len(SOME_TERRITORIES)],
            "medium": MEDIA[at % len(MEDIA)],
            "from": day(at % 150),
            "to": last_day,
        }
        for at in range(MOST_FLIGHTS)
    ]


def add_booked(flights):
    campaign = add("/campaigns", name="Booked", flights=flights)
    call("POST", f"/campaigns/{campaign}/booking", {}, 204)
    return campaign


def book_all(flights):
    return [add_booked(flights[at : at + MOST_FLIGHTS]) for at in range(0, len(flights), MOST_FLIGHTS)]


def add_clean_draft(flight):
    draft = add("/campaigns", name="Draft", flights=[flight])
    report = timed(f"/campaigns/{draft}/check")
    assert report["is_cleared"] and report["breaks"] == []
    assert report["quote"] == {"total": 0, "is_cheapest": True, "renewals": []}
    return draft


def book_with_quote(draft, breaks, total):
    report = timed(f"/campaigns/{draft}/check")
    assert len(report["breaks"]) == breaks and report["quote"]["total"] == total
    path = f"/campaigns/{draft}/booking"
    quoted = [each["renewal_id"] for each in report["quote"]["renewals"]]
    assert timed(path, "POST", {"renewal_ids": quoted[1:]}, 409)["code"] == "breaks_booking"
    timed(path, "POST", {"renewal_ids": quoted}, 204)
