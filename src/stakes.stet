// Reads what booked flights have at stake when a campaign, a cut or a scene changes.
import error
import sql { Row }
import time { Date }
import server/db { Tx }
import ./access { Member }
import ./catalog
import ./nesting
import ./rights/breaks { Booked, Stake }
import ./rights/clearance { Cut }
import ./rights/exposure { Exposed }
import ./rights/grants { LicenseId }
import ./rights/markets { Market }
import ./schedule { Flight, FlightRow }

// The booked cuts that a change may harm, as they were before it. If it's a change to a campaign,
// that one's own flights don't count.
pub type Neighbors { campaign_id: Int?, cuts: Map<Int, Frozen<Cut>> }

// `flights` has the campaign's flights, both before and after the change.
pub fn find_neighbors(
  edit tx: Tx,
  member: Member,
  campaign_id: Int,
  flights: [Flight],
) -> Neighbors {
  turn_off_jit(edit tx)
  own = catalog.load_cuts(edit tx, member, schedule.cuts_of(flights).keys())
  neighbors_of(edit tx, member, campaign_id, flights, own)
}

// The same, for a caller who has already read those flights' cuts.
pub fn neighbors_of(
  edit tx: Tx,
  member: Member,
  campaign_id: Int,
  flights: [Flight],
  own: Map<Int, Frozen<Cut>>,
) -> Neighbors {
  // Only an ingredient's earliest flight matters.
  var clocks = Set<LicenseId>(), seen = Set<Int>()
  for flight in flights.sorted_by(flight => flight.from) {
    cut = own.get(flight.cut_id) else continue  // Saving that flight will be refused.
    for ingredient in cut.ingredients {
      if seen.has(ingredient.id) { continue }
      seen.add(ingredient.id)
      clocks.extend(exposure.movable_clocks(ingredient, flight.span().first))
    }
  }

  ids = cuts_under(edit tx, member, clocks, campaign_id)
  Neighbors { campaign_id, cuts: catalog.load_cuts(edit tx, member, ids) }
}

// Call this before giving a scene or a cut these contents.
pub fn neighbors_of_contents(
  edit tx: Tx,
  member: Member,
  id: Int,
  asset_ids: Set<Int>,
  scene_ids: Set<Int>,
) -> Neighbors {
  around = nesting.enclosing(edit tx, member, [id])
  flown = tx.all<FirstFlight>("""
    select cut_id, min(first_day) as day from {schedule.booked_flights(member)}
    where cut_id = any({around}) group by cut_id
    """)
  earliest = flown.map(first => first.day).min()
    else return Neighbors { campaign_id: none, cuts: Map() }

  turn_off_jit(edit tx)
  had = nesting.assets_in(edit tx, member, [id])
  has = nesting.assets_in(edit tx, member, scene_ids.keys()).union(asset_ids)
  swapped = had.difference(has).union(has.difference(had))
  var clocks = Set<LicenseId>()
  for _, ingredient in catalog.load_ingredients(edit tx, member, swapped, none) {
    clocks.extend(exposure.movable_clocks(ingredient, earliest.day_number()))
  }

  ids = flown.map(first => first.cut_id) + cuts_under(edit tx, member, clocks, none)
  Neighbors { campaign_id: none, cuts: catalog.load_cuts(edit tx, member, ids) }
}

data FirstFlight is Row { cut_id: Int, day: Date }

// Until it has statistics, Postgres would spend a second compiling a change's statements, while the
// change held its locks. This lasts until the transaction ends.
fn turn_off_jit(edit tx: Tx) { tx.execute("select set_config('jit', 'off', true)") }

// Returns the cuts that use one of these licenses, and are booked by any campaign but that one.
fn cuts_under(edit tx: Tx, member: Member, clocks: Set<LicenseId>, campaign_id: Int?) -> List<Int> {
  if clocks.is_empty() { return [] }

  tx.all<Int>("""
    select timeline_id from {nesting.timelines_under_any(member, clocks.keys())} used where exists (
      select 1 from {schedule.booked_flights(member)}
      where flight.cut_id = used.timeline_id and flight.campaign_id is distinct from {campaign_id})
    """)
}

// Compares the cuts with how they are now, supposing that any changed campaign is booked.
pub fn Neighbors.each_stake(self, edit tx: Tx, member: Member, visit: fn(Stake)) {
  now = catalog.load_cuts(edit tx, member, @cuts.keys(), @campaign_id)
  for batch in exposure.exposed(@cuts, now).chunks(cuts_at_once) {
    at_stake = @stakes_in(edit tx, member, batch)
    var last_read = Clock.monotonic()
    for stake in at_stake {
      visit(stake)

      // Any statement lets other requests run, and starts both the CPU limit and the database's
      // limit on an idle transaction afresh. So a change has as long as a check does.
      if Clock.monotonic() - last_read > 50ms {
        _ = tx.one<Int>("select 1")
        last_read = Clock.monotonic()
      }
    }
  }
}

// A change only holds this many cuts' flights in memory.
const cuts_at_once = 50

fn Neighbors.stakes_in(self, edit tx: Tx, member: Member, cuts: [Exposed]) -> List<Stake> {
  ids = cuts.map(cut => cut.after.id)
  var grouped = Map<(Int, Market), List<Booked>>()
  for FlightRow { campaign_id, position, flight } in tx.all<FlightRow>("""
    select * from {schedule.booked_flights(member)}
    where cut_id = any({ids}) and campaign_id is distinct from {@campaign_id} order by cut_id
    """) {
    booked = Booked { campaign_id, position, span: flight.span() }
    grouped.get_or_insert((flight.cut_id, flight.market()), []).push(booked)
  }

  grouped.map(((id, market), flights) => {
    Exposed { before, after } = cuts[ids.find(id) else panic("it was asked for")]
    Stake { before, after, market, flights }
  })
}

// Call this after the change, which is rolled back if it has cost one of their flights a day.
pub fn Neighbors.require_unharmed(self, edit tx: Tx, member: Member) {
  var harmed = List<Int>()
  @each_stake(edit tx, member, stake => if stake.first_harmed() is some(id) { harmed.push(id) })
  lowest = harmed.min() else return
  fail error.conflict("campaign {lowest} would lose a cleared day", code: "breaks_booking")
}
