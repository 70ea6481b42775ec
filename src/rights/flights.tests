import ./clearance { cut_of }
import ./days { span }
import ./grants { fixed, license }

// A flight on television in the United States.
pub fn flight_of(cut: Cut, first: Day, last: Day) -> Flight {
  Flight {
    cut: Frozen.of(cut),
    market: Market { territory: "US", medium: :tv },
    span: span(first, last),
  }
}

test "a flight's gaps say which ingredient is missing, and when" {
  cut = cut_of(1, [[license(1, fixed(3, 8))], [license(2, fixed(1, 6))]])
  expect flight_of(cut, 3, 6).is_cleared() and flight_of(cut, 3, 6).gaps().is_empty()
  expect flight_of(cut, 1, 9).gaps().map(gap => (gap.asset_id, gap.span))
    == [(0, span(1, 2)), (0, span(9, 9)), (1, span(7, 9))]
}

test "an alternate is another cut of the same ad that's cleared for the whole flight" {
  planned = cut_of(1, [[license(1, fixed(1, 5))]])
  cuts = [
    copy planned,
    cut_of(2, [[license(2, fixed(1, 9))]]),
    cut_of(3, [[license(3, fixed(6, 9))]]),
    cut_of(4, [[license(4, grants.days_from_first_use(9))]]),
    Cut { ..cut_of(5, [[license(2, fixed(1, 9))]]), ad_id: 2 },
  ].map(cut => Frozen.of(cut))
  expect flight_of(planned, 1, 9).alternates(cuts).map(cut => cut.id) == [2, 4]
  expect flight_of(planned, 1, 10).alternates(cuts).is_empty()
}

fn ending_on(last_day: Day, license_ids: [Int]) -> Expiry {
  endings = license_ids.map(id => expiry.Ending { license_id: id, asset_id: 0 })
  Expiry { last_day, endings }
}

test "a campaign's first expiry is one that cuts a flight short, if any does" {
  expect first_of([]) is none
  expect first_of([(5, ending_on(9, [1])), (8, ending_on(8, [2]))]) == ending_on(8, [2])
  expect first_of([(5, ending_on(9, [1])), (30, ending_on(20, [2]))]) == ending_on(20, [2])
  expect first_of([(9, ending_on(7, [1])), (8, ending_on(7, [1, 2]))]) == ending_on(7, [1, 2])
}
