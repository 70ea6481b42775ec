// Finds the days that booked flights lose when another campaign moves their clocks.
import ./clearance { Cut }
import ./days { Span }
import ./flights { Flight }
import ./grants { Buying, Showing }
import ./markets { Market }

// A flight, by its position in its campaign.
pub data Booked { campaign_id: Int, position: Int, span: Span }

// The booked flights of one cut in one market, with the cut before and after a change. They all see
// the same clocks, so their windows are only worked out once.
pub data Stake { before: Frozen<Cut>, after: Frozen<Cut>, market: Market, flights: List<Booked> }

// An unbroken run of days that a flight loses. It's renewable if the listed renewals could save all
// of it.
pub data Break { flight: Booked, span: Span, is_renewable: Bool }

// Booked flights have already started their clocks, so this supposes no other start.
fn Stake.showing(self, buying: Buying = :nothing) -> Showing {
  Showing { market: @market, starts: days.last_day, buying }
}

// Returns the days that aren't lost, in no order: they weren't cleared, or they still are.
fn Stake.unharmed(self) -> List<Span> {
  days.all_time.without(@before.windows(@showing(), days.all_time))
    + @after.windows(@showing(), days.all_time)
}

pub fn Stake.breaks(self) -> List<Break> {
  (unharmed, renewed) = (@unharmed(), @after.windows(@showing(:everything), days.all_time))
  @flights.flat_map(flight => {
    flight.span.without(unharmed).map(span => {
      Break { flight, span, is_renewable: span.without(renewed).is_empty() }
    })
  })
}

// Returns the renewable breaks as flights for a quote to clear. Those that overlap are joined,
// since thousands of flights may lose the same days.
pub fn Stake.to_save(self) -> List<Flight> {
  runs = @breaks().filter(found => found.is_renewable).map(found => found.span)
  days.joined(runs).map(span => Flight { cut: @after, market: @market, span })
}

// Returns the lowest id of a campaign that loses a day.
pub fn Stake.first_harmed(self) -> Int? {
  unharmed = @unharmed()
  harmed = @flights.filter(flight => not flight.span.without(unharmed).is_empty())
  harmed.map(flight => flight.campaign_id).min()
}
