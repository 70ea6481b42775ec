// Finds the days that booked flights lose when another campaign moves their clocks.
import ./clearance { Cut }
import ./days { Day, Span }
import ./flights { Flight }
import ./grants { Buying, Showing }
import ./markets { Market }
import ./quotes { Quote }

// A flight, by its position in its campaign.
pub data Booked { campaign_id: Int, position: Int, span: Span }

// The booked flights of one cut in one market, with the cut before and after a change. They all see
// the same clocks, so their windows are only worked out once.
pub data Stake { before: Frozen<Cut>, after: Frozen<Cut>, market: Market, flights: List<Booked> }

// An unbroken run of days that a flight loses. It's renewable if the renewals on offer could save
// all of it.
pub data Break { flight: Booked, span: Span, is_renewable: Bool }

// Booked flights have already started their clocks, so this supposes no other start.
fn Stake.showing(self, buying: Buying = :nothing) -> Showing {
  Showing { market: @market, starts: days.last_day, buying }
}

// The cut is cleared on this day before the change, and isn't after it, though it buys this much.
pub spec fn Stake.loses(self, day: Int, buying: Buying) -> Bool {
  @before.is_cleared_on(@showing(:nothing), day) and not @after.is_cleared_on(@showing(buying), day)
}

// The catalog has counted these flights among those that start clocks.
pub spec fn Stake.has_started_clocks(self) -> Bool {
  every flight in @flights {
    not @before.would_start_clock(flight.span.first)
      and not @after.would_start_clock(flight.span.first)
  }
}

// So a day is lost exactly when the flight's own check would have it before, and not after.
pub proof fn loss_is_the_flights_own(stake: Stake, flight: Booked, day: Int, buying: Buying) {
  require stake.has_started_clocks(), stake.flights.has(flight)

  spec own = Flight { cut: stake.before, market: stake.market, span: flight.span }

  claim stake.loses(day, buying)
    == (stake.before.is_cleared_on(own.showing(:nothing), day)
      and not stake.after.is_cleared_on(own.showing(buying), day))

  clearance.later_start_changes_nothing(stake.before, own.showing(:nothing), days.last_day)
  clearance.later_start_changes_nothing(stake.after, own.showing(buying), days.last_day)
}

// Returns the days that aren't lost, in no order: they weren't cleared, or they still are.
fn Stake.unharmed(self) -> List<Span> {
  claim every day: Day { days.covers(result, day) == not @loses(day, :nothing) }

  days.all_time.without(@before.windows(@showing(), days.all_time))
    + @after.windows(@showing(), days.all_time)
}

spec fn Stake.takes_from(self, flight: Booked, day: Int) -> Bool {
  flight.span.first <= day <= flight.span.last and @loses(day, :nothing)
}

// The flight loses each of the break's days, and neither of those beside it.
spec fn Stake.has_run(self, found: Break) -> Bool {
  opaque

  Span { first, last } = found.span
  @flights.has(found.flight)
    and every day in first..=last { @takes_from(found.flight, day) }
    and not @takes_from(found.flight, first - 1)
    and not @takes_from(found.flight, last + 1)
    and found.is_renewable == every day in first..=last { not @loses(day, :everything) }
}

pub fn Stake.breaks(self) -> List<Break> {
  claim every found in result { @has_run(found) }

  // No day is missed.
  claim every flight in @flights {
    every day: Day {
      if @takes_from(flight, day) {
        any found in result {
          found.flight == flight and found.span.first <= day <= found.span.last
        }
      }
    }
  }

  (unharmed, renewed) = (@unharmed(), @after.windows(@showing(:everything), days.all_time))
  @flights.flat_map(flight => @breaks_of(flight, unharmed, renewed))
}

fn Stake.breaks_of(self, flight: Booked, unharmed: [Span], renewed: [Span]) -> List<Break> {
  proved require @flights.has(flight)
  proved require every day: Day { days.covers(unharmed, day) == not @loses(day, :nothing) }
  proved require every day: Day {
    days.covers(renewed, day) == @after.is_cleared_on(@showing(:everything), day)
  }

  claim every found in result { @has_run(found) }
  claim every day: Day {
    if @takes_from(flight, day) {
      any found in result {
        found.flight == flight and found.span.first <= day <= found.span.last
      }
    }
  }

  runs = flight.span.without(unharmed)
  runs.map(span => Break { flight, span, is_renewable: span.is_within(renewed) })
}

// Returns the lowest id of a campaign that loses a day.
pub fn Stake.first_harmed(self) -> Int? {
  claim if result is some(id) {
    any flight in @flights {
      flight.campaign_id == id
        and any day in flight.span.first..=flight.span.last { @loses(day, :nothing) }
    }
  }

  claim every flight in @flights {
    every day: Day {
      if @takes_from(flight, day) { result is some(id) and id <= flight.campaign_id }
    }
  }

  unharmed = @unharmed()
  harmed = @flights.filter(flight => not flight.span.is_within(unharmed))
  harmed.map(flight => flight.campaign_id).min()
}

// ## Pricing a draft

pub data Cost { breaks: List<Break>, quote: Quote }

// Returns what a draft would break, in no order, and a quote for its own flights and for every
// break that's renewable.
pub fn whole_cost(own: [Flight], at_stake: [Stake]) -> Cost {
  claim clears_all(own, result.quote.purchase())

  // If every break is renewable, then booking with the quote costs nobody a day.
  claim if are_renewable(result.breaks) {
    every stake in at_stake { stake.is_saved_by(result.quote.purchase()) }
  }

  var breaks = List<Break>(), planned = copy own
  for at, stake in at_stake {
    invariant every buying: Buying {
      if clears_all(planned, buying) {
        clears_all(own, buying)
          and every done in at_stake[..at] { not are_renewable(breaks) or done.is_saved_by(buying) }
      }
    }

    found = stake.breaks()
    runs = stake.to_save(found)
    prove every buying: Buying {
      if are_renewable(found) and clears_all(runs, buying) { stake.is_saved_by(buying) }
    } by {
      stake_is_saved(stake, found, runs, buying)
    }

    planned.append(runs)
    breaks.append(found)
  }

  Cost { breaks, quote: quotes.quote(planned) }
}

spec fn are_renewable(found: [Break]) -> Bool {
  every run in found { run.is_renewable }
}

// Buying this much clears each of these flights that renewals can clear.
spec fn clears_all(planned: [Flight], buying: Buying) -> Bool {
  every flight in planned {
    if clears(flight, :everything) { clears(flight, buying) }
  }
}

spec fn clears(flight: Flight, buying: Buying) -> Bool {
  every day in flight.span.first..=flight.span.last {
    flight.cut.is_cleared_on(flight.showing(buying), day)
  }
}

spec fn Stake.is_saved_by(self, buying: Buying) -> Bool {
  opaque

  not @has_started_clocks() or every flight in @flights {
    every day in flight.span.first..=flight.span.last { not @loses(day, buying) }
  }
}

// Returns the renewable breaks as flights for a quote to clear. Those that overlap are joined,
// since thousands of flights may lose the same days.
fn Stake.to_save(self, found: [Break]) -> List<Flight> {
  claim every day: Day {
    if renews(found, day) {
      any run in result { run.span.first <= day <= run.span.last }
    }
  }

  claim every run in result { @is_renewable_run(found, run) }

  renewable_days(found).map(span => Flight { cut: @after, market: @market, span })
}

spec fn Stake.is_renewable_run(self, found: [Break], run: Flight) -> Bool {
  identical(run.cut, @after)
    and run.market == @market
    and every day in run.span.first..=run.span.last { renews(found, day) }
}

spec fn renews(found: [Break], day: Int) -> Bool {
  any run in found { run.is_renewable and run.span.first <= day <= run.span.last }
}

fn renewable_days(found: [Break]) -> List<Span> {
  claim every day: Int { days.covers(result, day) == renews(found, day) }

  days.joined(found.filter_map(run => if run.is_renewable { run.span } else { none }))
}

proof fn stake_is_saved(stake: Stake, found: [Break], runs: [Flight], buying: Buying) {
  require every each in found { stake.has_run(each) }
  require every run in runs { stake.is_renewable_run(found, run) }
  require clears_all(runs, buying)
  require every flight in stake.flights {
    every day: Day {
      if stake.takes_from(flight, day) {
        any run in runs { run.span.first <= day <= run.span.last }
      }
    }
  }

  claim stake.is_saved_by(buying)

  if not stake.has_started_clocks() { return }
  prove every run in runs {
    every day in run.span.first..=run.span.last { not stake.loses(day, buying) }
  } by {
    run_is_saved(stake, found, run, buying)
  }

  // Buying more takes no day away.
  prove every day: Int {
    if stake.after.is_cleared_on(stake.showing(:nothing), day) {
      stake.after.is_cleared_on(stake.showing(buying), day)
    }
  }
}

// A quote supposes that a run starts on its own first day, by when its flight has started the
// clocks.
proof fn run_is_saved(stake: Stake, found: [Break], run: Flight, buying: Buying) {
  require stake.has_started_clocks(), stake.is_renewable_run(found, run)
  require every each in found { stake.has_run(each) }
  require if clears(run, :everything) { clears(run, buying) }

  claim every day in run.span.first..=run.span.last { not stake.loses(day, buying) }

  prove renews(found, run.span.first)
  prove any flight in stake.flights { flight.span.first <= run.span.first }
  prove every day in run.span.first..=run.span.last {
    stake.after.is_cleared_on(stake.showing(:everything), day)
  }

  clearance.later_start_changes_nothing(stake.after, run.showing(:everything), days.last_day)
  clearance.later_start_changes_nothing(stake.after, run.showing(buying), days.last_day)
}
