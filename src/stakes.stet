// Reads what booked flights have at stake when a campaign, a cut or a scene changes. A change finds
// what's at stake before it saves anything, and calls `require_unharmed` afterward. A check saves
// nothing, and just calls `of_draft`.
import error
import sql { Row }
import time { Date }
import server/db { Tx }
import ./access { Member }
import ./catalog
import ./nesting
import ./pacing
import ./rights/breaks { Booked, Stake }
import ./rights/changes { BeforeAndAfter }
import ./rights/clearance { Cut }
import ./rights/grants { LicenseId }
import ./rights/markets { Market }
import ./schedule { Flight, FlightRow }

// The booked cuts that a change may harm. Each has a `Stake` in every market where it's booked.
pub type AtStake {
  before: Map<Int, Frozen<Cut>>,

  // A campaign that's being changed may take days from its own flights.
  except_campaign: Int? = none,
}

// ## Finding what's at stake

// `flights` has the campaign's flights, both before and after the change.
pub fn before_campaign_change(edit tx: Tx, member: Member, id: Int, flights: [Flight]) -> AtStake {
  pacing.turn_off_jit(edit tx)
  own = catalog.load_cuts(edit tx, member, schedule.cuts_of(flights).keys())
  sharing_clocks(edit tx, member, id, flights, own)
}

// These are the contents that the scene or the cut is about to be given.
pub fn before_contents_change(
  edit tx: Tx,
  member: Member,
  id: Int,
  asset_ids: Set<Int>,
  scene_ids: Set<Int>,
) -> AtStake {
  around = nesting.enclosing(edit tx, member, [id])
  flown = tx.all<FirstFlight>("""
    select cut_id, min(first_day) as day from {schedule.booked_flights(member)}
    where cut_id = any({around}) group by cut_id
    """)
  earliest = flown.map(first => first.day).min() else return AtStake { before: Map() }

  pacing.turn_off_jit(edit tx)
  had = nesting.assets_in(edit tx, member, [id])
  has = nesting.assets_in(edit tx, member, scene_ids.keys()).union(asset_ids)
  swapped = had.difference(has).union(has.difference(had))
  var clocks = Set<LicenseId>()
  for _, ingredient in catalog.load_ingredients(edit tx, member, swapped, none) {
    clocks.extend(changes.movable_clocks(ingredient, earliest.day_number()))
  }

  ids = flown.map(first => first.cut_id) + cuts_under(edit tx, member, clocks, none)
  AtStake { before: catalog.load_cuts(edit tx, member, ids) }
}

data FirstFlight is Row { cut_id: Int, day: Date }

// Finds other campaigns' cuts that have a clock which these flights may move. `own` has the
// flights' cuts.
fn sharing_clocks(
  edit tx: Tx,
  member: Member,
  campaign_id: Int,
  flights: [Flight],
  own: Map<Int, Frozen<Cut>>,
) -> AtStake {
  // Only an ingredient's earliest flight matters.
  var clocks = Set<LicenseId>(), seen = Set<Int>()
  for flight in flights.sorted_by(flight => flight.from) {
    cut = own.get(flight.cut_id) else continue  // Saving that flight will be refused.
    for ingredient in cut.ingredients {
      if seen.has(ingredient.id) { continue }
      seen.add(ingredient.id)
      clocks.extend(changes.movable_clocks(ingredient, flight.span().first))
    }
  }

  ids = cuts_under(edit tx, member, clocks, campaign_id)
  AtStake { before: catalog.load_cuts(edit tx, member, ids), except_campaign: campaign_id }
}

// Returns the booked cuts that use one of these licenses.
fn cuts_under(
  edit tx: Tx,
  member: Member,
  clocks: Set<LicenseId>,
  except_campaign: Int?,
) -> List<Int> {
  if clocks.is_empty() { return [] }

  tx.all<Int>("""
    select timeline_id from {nesting.timelines_under_any(member, clocks.keys())} used
    where exists (
      select 1 from {schedule.booked_flights(member)}
      where flight.cut_id = used.timeline_id
        and flight.campaign_id is distinct from {except_campaign})
    """)
}

// ## Comparing it, before and after

// Call this after the change, which is rolled back if it has cost a booked flight a day.
pub fn AtStake.require_unharmed(self, edit tx: Tx, member: Member) {
  after = catalog.load_cuts(edit tx, member, @before.keys())
  var harmed = List<Int>()
  for batch in changes.changed_cuts(@before, after).chunks(cuts_at_once) {
    stakes = @stakes_in(edit tx, member, batch)
    pacing.each_keeping_alive(edit tx, stakes, stake => {
      if stake.first_harmed() is some(id) { harmed.push(id) }
    })
  }

  lowest = harmed.min() else return
  fail error.conflict("campaign {lowest} would lose a cleared day", code: "breaks_booking")
}

// Returns what would be at stake if this draft were booked. `own` has its flights' cuts. A check
// holds no locks, so this leaves Postgres's JIT as it is.
pub fn of_draft(
  edit tx: Tx,
  member: Member,
  draft_id: Int,
  flights: [Flight],
  own: Map<Int, Frozen<Cut>>,
) -> List<Stake> {
  at_stake = sharing_clocks(edit tx, member, draft_id, flights, own)
  once_booked = catalog.load_cuts(edit tx, member, at_stake.before.keys(), draft_id)
  var stakes = List<Stake>()
  for batch in changes.changed_cuts(at_stake.before, once_booked).chunks(cuts_at_once) {
    stakes.append(at_stake.stakes_in(edit tx, member, batch))
  }

  stakes
}

// Flights are read for this many cuts at a time, so that a change needn't hold them all in memory.
const cuts_at_once = 50

fn AtStake.stakes_in(self, edit tx: Tx, member: Member, cuts: [BeforeAndAfter]) -> List<Stake> {
  ids = cuts.map(cut => cut.after.id)
  var grouped = Map<(Int, Market), List<Booked>>()
  for FlightRow { campaign_id, position, flight } in tx.all<FlightRow>("""
    select * from {schedule.booked_flights(member)}
    where cut_id = any({ids}) and campaign_id is distinct from {@except_campaign} order by cut_id
    """) {
    booked = Booked { campaign_id, position, span: flight.span() }
    grouped.get_or_insert((flight.cut_id, flight.market()), []).push(booked)
  }

  grouped.map(((id, market), flights) => {
    BeforeAndAfter { before, after } = cuts[ids.find(id) else panic("it was asked for")]
    Stake { before, after, market, flights }
  })
}
