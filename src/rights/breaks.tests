import ./clearance { cut_of }
import ./days { Day, span }
import ./grants { License, Renewal, booked_from, days_from_first_use, fixed, license }

// A cut's only license has its clock moved from one day to another.
pub fn stake_of(held: License, from: Day, to: Day, spans: [Span]) -> Stake {
  Stake {
    before: Frozen.of(cut_of(1, [[License { ..held, first_booked: booked_from(from) }]])),
    after: Frozen.of(cut_of(1, [[License { ..held, first_booked: booked_from(to) }]])),
    market: Market { territory: "US", medium: :tv },
    flights: List.filled_by(spans.size, at => Booked {
      campaign_id: at,
      position: 0,
      span: spans[at],
    }),
  }
}

fn runs(stake: Stake) -> List<(Int, Span, Bool)> {
  stake.breaks().map(found => (found.flight.campaign_id, found.span, found.is_renewable))
}

test "a flight only loses the days that it had" {
  flights = [span(10, 14), span(10, 30), span(20, 30)]
  expect runs(stake_of(license(1, days_from_first_use(10)), 10, 5, flights))
    == [(1, span(15, 19), false)]
}

test "each run is a break, which is renewable only if all of it is" {
  held = license(1, days_from_first_use(10), [
    Renewal { id: 1, term: fixed(14, 15), price: 5, is_bought: true },
    Renewal { id: 2, term: fixed(0, 18), price: 5, is_bought: false },
  ])
  expect runs(stake_of(held, 10, 0, [span(10, 19)]))
    == [(0, span(10, 13), true), (0, span(16, 19), false)]
}

test "a clock that starts later takes days from a term that begins late" {
  expect runs(stake_of(license(1, days_from_first_use(20, after: 10)), 0, 3, [span(10, 20)]))
    == [(0, span(10, 12), false)]
}

test "a run that can be saved is, even if it overlaps one that can't" {
  held = license(1, days_from_first_use(10), [
    Renewal { id: 1, term: fixed(0, 18), price: 5, is_bought: false },
  ])
  stake = stake_of(held, 10, 0, [span(17, 17), span(10, 19), span(12, 14), span(11, 12)])
  expect stake.to_save(stake.breaks()).map(flight => flight.span) == [span(11, 14), span(17, 17)]
}
