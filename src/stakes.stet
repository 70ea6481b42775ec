// Reads what other campaigns have at stake when one is booked or changed.
import error
import server/db { Tx }
import ./access { Member }
import ./campaigns { Flight, FlightRow }
import ./catalog
import ./rights/breaks { Booked, Stake }
import ./rights/clearance { Cut }
import ./rights/exposure { Exposed }
import ./rights/grants { LicenseId }
import ./rights/markets { Market }

// The cuts that other campaigns have booked and whose clocks this one may move, as they were before
// it changed.
pub type Neighbors { campaign_id: Int, cuts: Map<Int, Frozen<Cut>> }

// `flights` has the campaign's flights, both before and after the change.
pub fn find_neighbors(
  edit tx: Tx,
  member: Member,
  campaign_id: Int,
  flights: [Flight],
) -> Neighbors {
  own = catalog.load_cuts(edit tx, member, campaigns.cuts_of(flights).keys())
  neighbors_of(edit tx, member, campaign_id, flights, own)
}

// The same, for a caller who has already read those flights' cuts.
pub fn neighbors_of(
  edit tx: Tx,
  member: Member,
  campaign_id: Int,
  flights: [Flight],
  own: Map<Int, Frozen<Cut>>,
) -> Neighbors {
  // Only an ingredient's earliest flight matters.
  var clocks = Set<LicenseId>(), seen = Set<Int>()
  for flight in flights.sorted_by(flight => flight.from) {
    cut = own.get(flight.cut_id) else continue  // Saving that flight will be refused.
    for ingredient in cut.ingredients {
      if seen.has(ingredient.id) { continue }
      seen.add(ingredient.id)
      clocks.extend(exposure.movable_clocks(ingredient, flight.span().first))
    }
  }

  ids = tx.all<Int>("""
    with recursive used (timeline_id) as (
      select link.timeline_id
      from {access.license_assets(member)} covered
        join {access.timeline_assets(member)} link using (asset_id)
      where covered.license_id = any({clocks})
      union
      select link.timeline_id
      from used join {access.timeline_scenes(member)} link on link.scene_id = used.timeline_id)
    select timeline_id from used where exists (
      select 1 from {campaigns.booked_flights(member)}
      where flight.cut_id = used.timeline_id and flight.campaign_id <> {campaign_id})
    """)
  Neighbors { campaign_id, cuts: catalog.load_cuts(edit tx, member, ids) }
}

// Compares the cuts with how they are now, supposing that the campaign is booked. It reads one
// cut's flights at a time, so that a transaction isn't idle for long while `visit` works.
pub fn Neighbors.each_stake(self, edit tx: Tx, member: Member, visit: fn(Stake)) {
  now = catalog.load_cuts(edit tx, member, @cuts.keys(), @campaign_id)
  for Exposed { before, after } in exposure.exposed(@cuts, now) {
    var by_market = Map<Market, List<Booked>>()
    for FlightRow { campaign_id, position, flight } in tx.all<FlightRow>("""
      select * from {campaigns.booked_flights(member)}
      where cut_id = {after.id} and campaign_id <> {@campaign_id}
      """) {
      booked = Booked { campaign_id, position, span: flight.span() }
      by_market.get_or_insert(flight.market(), []).push(booked)
    }

    for market, flights in by_market { visit(Stake { before, after, market, flights }) }
  }
}

// Call this after the change, which is rolled back if it has cost another campaign a day.
pub fn Neighbors.require_unharmed(self, edit tx: Tx, member: Member) {
  var harmed = List<Int>()
  @each_stake(edit tx, member, stake => if stake.first_harmed() is some(id) { harmed.push(id) })
  lowest = harmed.min() else return
  fail error.conflict("campaign {lowest} would lose a cleared day", code: "breaks_booking")
}
