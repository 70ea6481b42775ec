import time { Date }
import ./clearance { cut_of }
import ./grants { License, Renewal, fixed, license, showing }
import ./terms { Start }

// Returns the last day, and the ids of the licenses that are named.
fn named(licenses: [List<License>], starts: Day) -> (Day, List<LicenseId>)? {
  expiry = try first_to_run_out(cut_of(1, licenses), showing(starts))
  (expiry.last_day, expiry.endings.map(ending => ending.license_id))
}

test "a license that another takes over from isn't the one that runs out" {
  music = [license(1, fixed(1, 10)), license(2, fixed(11, 30))]
  expect named([copy music, [license(3, fixed(1, 20))]], 5) == (20, [3])
  expect named([copy music, [license(3, fixed(1, 40))]], 5) == (30, [2])
}

test "a bought renewal puts off the end" {
  renewal = Renewal { id: 1, term: fixed(11, 30), price: 5, is_bought: true }
  expect named([[license(1, fixed(1, 10), [renewal])], [license(2, fixed(1, 20))]], 5) == (20, [2])
}

test "licenses that tie are all named" {
  both = [license(1, fixed(1, 10)), license(2, fixed(5, 10))]
  expect named([copy both, [license(3, fixed(2, 10))]], 5) == (10, [1, 2, 3])
}

test "a license that has already run out is named, until the ingredient is licensed again" {
  music = [license(1, fixed(1, 10)), license(2, fixed(20, 30))]
  expect named([copy music], 19) == (10, [1])
  expect named([copy music], 20) == (30, [2])
  expect named([copy music], 0) == (10, [1])
}

test "a lapse before the first window doesn't count, unless there's no window at all" {
  music = [license(1, fixed(1, 10)), license(2, fixed(20, 30))]
  expect named([copy music, [license(3, fixed(11, 25))]], each(0..30)) == (25, [3])
  expect named([copy music, [license(3, fixed(10, 25))]], 5) == (10, [1])
  expect named([copy music, [license(3, fixed(40, 50))]], 5) == (10, [1])
}

test "nothing runs out if it's perpetual, or was never licensed" {
  expect named([[license(1, :perpetual(Start { from: Date.from_day_number(1) }))], []], 5) is none
}
