// Checks a campaign's flights against the licenses.
import ./clearance { Cut, Ingredient }
import ./days { Day, Span }
import ./expiry { Expiry }
import ./grants { Buying, Showing }
import ./markets { Market }

pub data Flight { cut: Frozen<Cut>, market: Market, span: Span }

pub fn Flight.showing(self, buying: Buying = :nothing) -> Showing {
  // The claims about flights all go through this, so a slip here would change them too.
  claim result.market == @market and result.starts == @span.first and result.buying == buying

  Showing { market: @market, starts: @span.first, buying }
}

pub fn Flight.is_cleared(self, buying: Buying = :nothing) -> Bool {
  claim result
    == every day in @span.first..=@span.last { @cut.is_cleared_on(@showing(buying), day) }

  @cut.is_cleared(@showing(buying), @span)
}

// Returns the other cuts of the same ad that could take this flight's place. Each is judged as if
// it aired from the flight's first day, which may start one of its own clocks.
pub fn Flight.alternates(self, cuts: [Frozen<Cut>]) -> List<Frozen<Cut>> {
  claim every cut in result {
    every day in @span.first..=@span.last { cut.is_cleared_on(@showing(:nothing), day) }
  }

  claim every cut in result { cut.ad_id == @cut.ad_id and cut.id != @cut.id }

  // None is missed.
  claim every cut in cuts {
    if cut.ad_id == @cut.ad_id and cut.id != @cut.id and cut.is_cleared(@showing(:nothing), @span) {
      any found in result { found.id == cut.id }
    }
  }

  showing = @showing()
  cuts.filter(
    cut => cut.ad_id == @cut.ad_id and cut.id != @cut.id and cut.is_cleared(showing, @span)
  )
}

// Days of a flight on which one ingredient isn't licensed. It's renewable if the renewals on offer
// could fill all of it.
pub data Gap { asset_id: Int, span: Span, is_renewable: Bool }

// The gap is true of this ingredient.
spec fn Flight.lacks(self, ingredient: Ingredient, gap: Gap) -> Bool {
  Span { first, last } = gap.span
  gap.asset_id == ingredient.id
    and @span.first <= first
    and last <= @span.last
    and every day in first..=last { not ingredient.is_licensed(@showing(:nothing), day) }
    and gap.is_renewable
      == every day in first..=last { ingredient.is_licensed(@showing(:everything), day) }
}

pub fn Flight.gaps(self) -> List<Gap> {
  claim every gap in result {
    any ingredient in @cut.ingredients { @lacks(ingredient, gap) }
  }

  // No day is missed, for any ingredient.
  claim every ingredient in @cut.ingredients {
    every day in @span.first..=@span.last {
      ingredient.is_licensed(@showing(:nothing), day) or any gap in result {
        gap.asset_id == ingredient.id and gap.span.first <= day <= gap.span.last
      }
    }
  }

  (now, renewed) = (@showing(), @showing(:everything))
  @cut.ingredients.flat_map(ingredient => {
    ingredient.gaps(now, @span).map(span => {
      is_renewable = ingredient.is_licensed_throughout(renewed, span)
      Gap { asset_id: ingredient.id, span, is_renewable }
    })
  })
}

// `first_of` tells that an expiry cuts its flight short by their last days. That never blames a
// license for a flight that's cleared, and never misses one that stops a flight once it has begun.
pub proof fn early_expiry_cuts_short(flight: Flight) {
  spec first = expiry.first_to_run_out(flight.cut, flight.showing())

  claim if first is some(found) and found.last_day < flight.span.last { not flight.is_cleared() }
  claim if flight.cut.is_cleared_on(flight.showing(), flight.span.first)
      and not flight.is_cleared() {
    first is some(found) and flight.span.first <= found.last_day < flight.span.last
  }
}

// An expiry can be a campaign's first if it cuts its flight short, or if none does.
spec fn is_candidate(expiries: [(Day, Expiry)], ends: Day, found: Expiry) -> Bool {
  found.last_day < ends or every (its_end, other) in expiries { other.last_day >= its_end }
}

// Returns what runs out first in a whole campaign, given each flight's last day and its own expiry.
// One that cuts a flight short comes before an earlier one that harms nothing.
pub fn first_of(expiries: [(Day, Expiry)]) -> Expiry? {
  claim (result is none) == expiries.is_empty()

  // Its day is the earliest of the candidates'.
  claim if result is some(first) {
    any (ends, found) in expiries {
      is_candidate(expiries, ends, found) and found.last_day == first.last_day
    }
  }

  claim every (ends, found) in expiries {
    if is_candidate(expiries, ends, found) {
      result is some(first) and first.last_day <= found.last_day
    }
  }

  // It names exactly what the candidates on that day do.
  claim if result is some(first) {
    every ending: expiry.Ending {
      first.endings.has(ending) == any (ends, found) in expiries {
        is_candidate(expiries, ends, found)
          and found.last_day == first.last_day
          and found.endings.has(ending)
      }
    }
  }

  too_soon = expiries.filter(((ends, found)) => found.last_day < ends)
  ranked = if too_soon.is_empty() { expiries } else { too_soon[..] }
  last_day = try ranked.map(((_, found)) => found.last_day).min()

  var endings = Set<expiry.Ending>()
  for at, (_, found) in ranked {
    invariant every ending: expiry.Ending {
      endings.has(ending)
        == any (_, done) in ranked[..at] { done.last_day == last_day and done.endings.has(ending) }
    }

    if found.last_day == last_day { endings.extend(found.endings) }
  }

  Expiry { last_day, endings: endings.into_list() }
}
