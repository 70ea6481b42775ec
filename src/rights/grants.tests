import time { Date }
import ./days { span }
import ./terms { Countdown, Dates }

pub fn fixed(first: Day, last: Day) -> Term {
  :fixed(Dates { from: Date.from_day_number(first), to: Date.from_day_number(last) })
}

pub fn days_from_first_use(length: terms.Length, after: terms.Delay = 0) -> Term {
  :first_use(Countdown { length, unit: :days, after })
}

// A license for television in the United States.
pub fn license(id: LicenseId, term: Term, renewals: List<Renewal> = []) -> License {
  License { id, name: "{id}", territories: Set.of(["US"]), media: [:tv], term, renewals }
}

pub fn booked_from(day: Day) -> BookedStart { BookedStart { day, campaign_id: 1 } }

pub fn showing(starts: Day, territory: Str = "US", medium: Medium = :tv) -> Showing {
  Showing { market: Market { territory, medium }, starts }
}

test "a license needs both the territory and the medium" {
  held = license(1, fixed(1, 9))
  expect held.spans(showing(0)) == [span(1, 9)]
  expect held.spans(showing(0, "CA")).is_empty()
    and held.spans(showing(0, "US", :cinema)).is_empty()

  everywhere = License { ..held, territories: Set.of(["worldwide"]) }
  expect everywhere.spans(showing(0, "CA")) == [span(1, 9)]
  expect everywhere.spans(showing(0, "CA", :cinema)).is_empty()
}

test "a clock starts with the earliest airing, plan or supposed showing" {
  unused = license(1, days_from_first_use(10))
  expect unused.spans(showing(20)) == [span(20, 29)]
  expect License { ..unused, first_aired: 5, first_booked: booked_from(8) }.spans(showing(20))
    == [span(5, 14)]
  expect License { ..unused, first_aired: 8, first_booked: booked_from(5) }.spans(showing(20))
    == [span(5, 14)]
  expect License { ..unused, first_aired: 30 }.spans(showing(20)) == [span(20, 29)]
}

test "only a renewal that's bought adds days" {
  held = license(1, days_from_first_use(10), [
    Renewal { id: 1, term: days_from_first_use(10, after: 10), price: 5, is_bought: true },
    Renewal { id: 2, term: days_from_first_use(10, after: 20), price: 5, is_bought: false },
  ])
  expect held.spans(showing(0)) == [span(0, 9), span(10, 19)]
}

expect markets.Territory.of("GB") is not none and markets.territories.size == 250
expect markets.Territory.of("UK") is none and markets.Territory.of("worldwide") is none
