import ./clearance { cut_of }
import ./days { span }
import ./grants { License, days_from_first_use, fixed, license }

test "markets with the same outlook are grouped, and unusable ones are left out" {
  everywhere = License {
    ..license(1, fixed(1, 20)),
    territories: Set.of(["worldwide"]),
    media: [:tv, :online, :cinema],
  }

  short = License {
    ..license(2, fixed(1, 10)),
    territories: Set.of(["US", "CA"]),
    media: [:tv, :online],
  }

  long = License { ..license(3, fixed(1, 30)), territories: Set.of(["FR"]) }
  cut = cut_of(1, [[everywhere], [short, long]])

  regions = usable_regions(cut, 1, ["CA", "DE", "FR", "US"], Medium.all)
  expect regions.size == 2
  expect regions[0].territories == ["CA", "US"] and regions[0].media == [:tv, :online]
  expect regions[0].outlook.windows == [span(1, 10)]
  expect regions[1].territories == ["FR"] and regions[1].media == [:tv]
  expect regions[1].outlook.expiry?.last_day == 20
}

test "the first possible day skips a gap, and counts only the renewals that are bought" {
  is_bought = each(true, false)
  renewal = grants.Renewal { id: 1, term: fixed(20, 29), price: 5, is_bought }
  voice: List<License> = [license(2, fixed(0, 4), [renewal]), license(3, fixed(40, 49))]
  cut = cut_of(1, [[license(1, days_from_first_use(3))], voice])

  expect day_to_suppose(cut, 4, ["US"], [:tv]) == 4
  expect day_to_suppose(cut, 5, ["US"], [:tv]) == if is_bought { 20 } else { 40 }
  for today in [50, days.last_day] { expect day_to_suppose(cut, today, ["US"], [:tv]) == today }
}

test "a term that begins after first use gives a possible day only once a plan starts its clock" {
  delayed = license(1, days_from_first_use(10, after: 5))
  expect day_to_suppose(cut_of(1, [[delayed]]), 0, ["US"], [:tv]) == 0

  planned = License { ..delayed, first_booked: grants.booked_from(20) }
  expect day_to_suppose(cut_of(1, [[planned]]), 0, ["US"], [:tv]) == 25

  // From the plan's day on, today would start no clock.
  expect day_to_suppose(cut_of(1, [[planned]]), 20, ["US"], [:tv]) == 20
}
