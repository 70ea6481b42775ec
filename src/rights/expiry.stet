// Finds the license that runs out first.
import ./clearance { Cut, Ingredient }
import ./days { Day }
import ./grants { LicenseId, Showing }

// A license that's the last to allow an ingredient.
pub data Ending { license_id: LicenseId, asset_id: Int }

// There are several endings if they fall on the same day.
pub data Expiry { last_day: Day, endings: List<Ending> }

// No license takes over after this day. If that's before the showing starts, none has since, so a
// lapse that has been made good doesn't count.
pub spec fn runs_out_on(ingredient: Ingredient, showing: Showing, day: Int) -> Bool {
  day < days.last_day
    and ingredient.is_licensed(showing, day)
    and not ingredient.is_licensed(showing, day + 1)
    and every later in (day + 1)..=showing.starts { not ingredient.is_licensed(showing, later) }
}

// The cut is cleared on some day, but only after this one.
spec fn opens_after(cut: Cut, showing: Showing, day: Int) -> Bool {
  (any later: Day { cut.is_cleared_on(showing, later) })
    and every earlier in days.first_day..=day { not cut.is_cleared_on(showing, earlier) }
}

// Returns the first day of the cut's first window, or of the calendar if it has no window.
fn opening_day(cut: Cut, showing: Showing) -> Day {
  claim every day: Day { opens_after(cut, showing, day) == (day < result) }

  windows = cut.windows(showing, days.all_time)
  window = windows.first() else return days.first_day
  prove days.covers(windows, window.first)

  window.first
}

fn last_day_of(ingredient: Ingredient, showing: Showing, opens: Day) -> Day? {
  claim if result is some(last) { opens <= last and runs_out_on(ingredient, showing, last) }
  claim if opens <= showing.starts and ingredient.is_licensed(showing, showing.starts) {
    every day in showing.starts..=(result else days.last_day) {
      ingredient.is_licensed(showing, day)
    }
  }

  claim every day: Day {
    if opens <= day and runs_out_on(ingredient, showing, day) {
      result is some(last) and last <= day
    }
  }

  gaps = ingredient.gaps(showing, days.all_time)
  gap = try gaps.first_where(each => each.first > opens and each.last >= showing.starts)
  gap.first - 1
}

// Returns the earliest day, from `opens` on, on which any of the cut's ingredients runs out.
fn earliest_last_day(cut: Cut, showing: Showing, opens: Day) -> Day? {
  claim if result is some(last) {
    opens <= last and any ingredient in cut.ingredients { runs_out_on(ingredient, showing, last) }
  }

  claim every ingredient in cut.ingredients {
    every day: Day {
      if opens <= day and runs_out_on(ingredient, showing, day) {
        result is some(last) and last <= day
      }
    }
  }

  claim if opens <= showing.starts and cut.is_cleared_on(showing, showing.starts) {
    every day in showing.starts..=(result else days.last_day) { cut.is_cleared_on(showing, day) }
  }

  cut.ingredients.filter_map(ingredient => last_day_of(ingredient, showing, opens)).min()
}

// It's none if nothing runs out, which is also so of an ingredient that was never licensed.
pub fn first_to_run_out(cut: Cut, showing: Showing) -> Expiry? {
  // A cut that can start isn't stopped sooner than the day that's named, or later.
  claim if cut.is_cleared_on(showing, showing.starts) {
    every day in showing.starts..=(result?.last_day else days.last_day) {
      cut.is_cleared_on(showing, day)
    }
  }

  claim if result is some(expiry) { not cut.is_cleared_on(showing, expiry.last_day + 1) }

  // Nobody is told that a cut runs out before its first window has begun.
  claim if result is some(expiry) { not opens_after(cut, showing, expiry.last_day) }

  claim if result is some(expiry) {
    every ending in expiry.endings {
      any ingredient in cut.ingredients { ends_on(ending, ingredient, showing, expiry.last_day) }
    }
  }

  // From then on, nothing runs out sooner, even if the cut can't start.
  claim every ingredient in cut.ingredients {
    every day: Day {
      if runs_out_on(ingredient, showing, day) and not opens_after(cut, showing, day) {
        result is some(expiry) and expiry.last_day <= day
      }
    }
  }

  // A license is always named, and so is each one that ties with it.
  claim if result is some(expiry) { not expiry.endings.is_empty() }
  claim if result is some(expiry) {
    every ingredient in cut.ingredients {
      if runs_out_on(ingredient, showing, expiry.last_day) {
        names_all(expiry.endings, ingredient, showing, expiry.last_day)
      }
    }
  }

  opens = opening_day(cut, showing)
  last_day = try earliest_last_day(cut, showing, opens)
  endings = cut.ingredients.flat_map(ingredient => endings_on(ingredient, showing, opens, last_day))
  Expiry { last_day, endings }
}

// The license that's named allows the ingredient on this day, and nothing does on the next.
spec fn ends_on(ending: Ending, ingredient: Ingredient, showing: Showing, day: Int) -> Bool {
  ending.asset_id == ingredient.id
    and runs_out_on(ingredient, showing, day)
    and any license in ingredient.licenses {
      license.id == ending.license_id and license.permits(showing, day)
    }
}

// The endings name every license that allows the ingredient on this day.
spec fn names_all(endings: [Ending], ingredient: Ingredient, showing: Showing, day: Int) -> Bool {
  every license in ingredient.licenses {
    if license.permits(showing, day) {
      endings.has(Ending { license_id: license.id, asset_id: ingredient.id })
    }
  }
}

spec fn is_first_lapse(ingredient: Ingredient, showing: Showing, opens: Day, day: Int) -> Bool {
  opens <= day and runs_out_on(ingredient, showing, day) and every other: Day {
    if opens <= other and runs_out_on(ingredient, showing, other) { day <= other }
  }
}

fn endings_on(ingredient: Ingredient, showing: Showing, opens: Day, day: Day) -> List<Ending> {
  claim every ending in result { ends_on(ending, ingredient, showing, day) }
  claim if is_first_lapse(ingredient, showing, opens, day) {
    not result.is_empty() and names_all(result, ingredient, showing, day)
  }

  var endings = List<Ending>()
  if last_day_of(ingredient, showing, opens) != day { return endings }

  for license in ingredient.licenses {
    spans = license.spans(showing)
    if not spans.any(span => span.has(day)) { continue }
    endings.push(Ending { license_id: license.id, asset_id: ingredient.id })
  }

  endings
}
