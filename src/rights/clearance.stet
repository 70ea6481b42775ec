// Intersects the licenses for a cut's ingredients.
import ./days { Day, Span }
import ./grants { License, Showing }
import ./markets { Market }

// An asset, and every license that lists it. Many ingredients may share a license.
pub data Ingredient { id: Int, name: Text, licenses: List<Frozen<License>> }

// The ingredients include those in its scenes, however deeply they're nested.
pub data Cut {
  id: Int,
  ad_id: Int,
  name: Text,
  seconds: Int,
  ingredients: List<Frozen<Ingredient>>,
}

pub spec fn Ingredient.is_licensed(self, showing: Showing, day: Int) -> Bool {
  any license in @licenses { license.permits(showing, day) }
}

// This is the spec's rule.
pub spec fn Cut.is_cleared_on(self, showing: Showing, day: Int) -> Bool {
  every ingredient in @ingredients { ingredient.is_licensed(showing, day) }
}

// Returns the days within a span on which no license allows this ingredient.
pub fn Ingredient.gaps(self, showing: Showing, within: Span) -> List<Span> {
  claim every day: Int {
    days.covers(result, day) == (within.has(day) and not @is_licensed(showing, day))
  }

  claim days.are_separate(result)
  claim every gap in result { within.first <= gap.first and gap.last <= within.last }

  within.without(@licenses.flat_map(license => license.spans(showing)))
}

// Returns the days within a span on which the cut can be shown, in as few windows as possible.
pub fn Cut.windows(self, showing: Showing, within: Span) -> List<Span> {
  claim every day: Int {
    days.covers(result, day) == (within.has(day) and @is_cleared_on(showing, day))
  }

  claim days.are_separate(result)

  within.without(@ingredients.flat_map(ingredient => ingredient.gaps(showing, within)))
}

pub fn Cut.is_cleared(self, showing: Showing, span: Span) -> Bool {
  claim result == every day in span.first..=span.last { @is_cleared_on(showing, day) }

  @ingredients.all(ingredient => ingredient.is_licensed_throughout(showing, span))
}

pub fn Ingredient.is_licensed_throughout(self, showing: Showing, span: Span) -> Bool {
  claim result == every day in span.first..=span.last { @is_licensed(showing, day) }

  @gaps(showing, span).is_empty()
}

// Returns the days within a span on which the cut would be cleared if it started that day. They
// aren't a window, since each of them may start a clock.
pub fn Cut.start_days(self, market: Market, within: Span) -> List<Span> {
  claim every day: Day {
    days.covers(result, day)
      == (within.has(day)
        and @is_cleared_on(Showing { market, starts: day, buying: :nothing }, day))
  }

  claim days.are_separate(result)

  within.without(@ingredients.flat_map(ingredient => ingredient.start_gaps(market, within)))
}

fn Ingredient.start_gaps(self, market: Market, within: Span) -> List<Span> {
  claim every day: Day {
    days.covers(result, day)
      == (within.has(day)
        and not @is_licensed(Showing { market, starts: day, buying: :nothing }, day))
  }

  within.without(@licenses.flat_map(license => license.start_days(market)))
}

// Whether airing on this day would start one of the cut's clocks, or start it sooner.
pub fn Cut.would_start_clock(self, starts: Day) -> Bool {
  // If not, a later start changes nothing.
  claim every market: Market {
    every day: Day {
      if not result and day >= starts {
        @is_cleared_on(Showing { market, starts: day, buying: :nothing }, day)
          == @is_cleared_on(Showing { market, starts, buying: :nothing }, day)
      }
    }
  }

  @ingredients.any(ingredient => {
    ingredient.licenses.any(license => license.would_start_clock(starts))
  })
}

pub proof fn later_start_changes_nothing(cut: Cut, showing: Showing, later: Day) {
  require not cut.would_start_clock(showing.starts), later >= showing.starts

  claim every day: Int {
    cut.is_cleared_on(Showing { ..showing, starts: later }, day) == cut.is_cleared_on(showing, day)
  }
}

// Each is listed once, even if it covers several ingredients.
pub fn Cut.licenses_with_clocks(self) -> List<Frozen<License>> {
  var by_id = Map<Int, Frozen<License>>()
  for ingredient in @ingredients {
    for license in ingredient.licenses {
      if license.has_clock() { by_id[license.id] = license }
    }
  }

  by_id.values()
}
