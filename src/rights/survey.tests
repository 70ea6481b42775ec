import ./clearance { cut_of }
import ./days { span }
import ./grants { License, fixed, license }

test "markets with the same outlook are grouped, and unusable ones are left out" {
  everywhere = License {
    ..license(1, fixed(1, 20)),
    territories: Set.of(["worldwide"]),
    media: [:tv, :online, :cinema],
  }

  short = License {
    ..license(2, fixed(1, 10)),
    territories: Set.of(["US", "CA"]),
    media: [:tv, :online],
  }

  long = License { ..license(3, fixed(1, 30)), territories: Set.of(["FR"]) }
  cut = cut_of(1, [[everywhere], [short, long]])

  regions = usable_regions(cut, 1, ["CA", "DE", "FR", "US"], Medium.all)
  expect regions.size == 2
  expect regions[0].territories == ["CA", "US"] and regions[0].media == [:tv, :online]
  expect regions[0].outlook.windows == [span(1, 10)]
  expect regions[1].territories == ["FR"] and regions[1].media == [:tv]
  expect regions[1].outlook.expiry?.last_day == 20
}
