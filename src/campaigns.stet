// A campaign is a plan, made of flights. It's saved as a draft, whether or not it's cleared.
import error
import json { Json }
import sql { Row }
import time { Date }
import server/db { Page, Tx }
import server/http { Created }
import server/row
import server/verbs { Verbs }
import ./access { Member, Producer }
import ./api { Added, Name, Paging, Reason }
import ./cuts
import ./history
import ./races
import ./schedule { Flight, FlightRow }
import ./stakes

pub fn add_routes(edit router: http.Router<Text>) {
  router.read("GET /campaigns", list_campaigns)
  router.query("GET /campaigns/:id", show_campaign)
  router.change("DELETE /campaigns/:id", delete_campaign)
  router.with(http.Options { max_body: 1 << 20 }, group => {
    group.change("POST /campaigns", add_campaign)
  })

  router.with(api.large_change, group => group.change("PUT /campaigns/:id", replace_campaign))
}

type Flights = List<Flight> where 1 <= it.size <= 1000

pub type Status = draft | booked
pub Status is Json
pub Status is Row

data NewCampaign is Json { name: Name, flights: Flights }
data Heading is Json, Row { id: Int, name: Text, status: Status }
pub data Campaign is Json { id: Int, name: Text, status: Status, flights: List<Flight> }

fn add_campaign(producer: Producer, edit tx: Tx, new: NewCampaign) -> Created<Added> {
  races.skip_guard("a draft starts no clock")
  added = row.required(tx.execute_one<Added>("""
    insert into {access.campaigns_to_edit(producer)} (name, status)
    values ({new.name}, 'draft') returning id
    """))
  set_flights(edit tx, producer, added.id, new.flights)
  Created(added)
}

fn replace_campaign(producer: Producer, edit tx: Tx, id: Int, why: Reason, new: NewCampaign) {
  // A booked campaign's new flights can gain days, and so can others whose clocks it moves. But to
  // look for harm, this reads the contents of all those flights' cuts, and finds every cut that
  // shares a clock with one. Any edit that could take those days writes some of that, so it
  // conflicts anyway.
  races.skip_guard("looking for harm reads all that the new days depend on")

  current = show_campaign(producer.caller, edit tx, id)
  tx.must_change(
    "update {access.campaigns_to_edit(producer)} set name = {new.name} where id = {id}"
  )
  if new.flights == current.flights { return }
  if current.status is :draft { return set_flights(edit tx, producer, id, new.flights) }

  at_stake =
    stakes.before_campaign_change(edit tx, producer.caller, id, current.flights + new.flights)
  set_flights(edit tx, producer, id, new.flights)
  current.require_begun_kept(new.flights, why)
  at_stake.require_unharmed(edit tx, producer.caller)
}

fn set_flights(edit tx: Tx, producer: Producer, id: Int, flights: [Flight]) {
  cut_ids = schedule.cuts_of(flights)
  cuts.require_known(edit tx, producer.caller, cut_ids)
  races.guard_new_locks(edit tx, producer.caller, cut_ids)
  tx.execute("delete from {access.flights_to_edit(producer)} where campaign_id = {id}")
  rows = List.filled_by(flights.size, position => FlightRow {
    campaign_id: id,
    position,
    flight: flights[position],
  })

  _ = tx.insert_all(access.flights_to_edit(producer), rows)
}

fn delete_campaign(producer: Producer, edit tx: Tx, id: Int, why: Reason) {
  prepare_to_withdraw(edit tx, producer, id, why)
  tx.must_change("delete from {access.campaigns_to_edit(producer)} where id = {id}")
}

// Call this before deleting or releasing a campaign. Its clocks may then start later, which can
// give other flights more days.
pub fn prepare_to_withdraw(edit tx: Tx, producer: Producer, id: Int, why: Reason) {
  show_campaign(producer.caller, edit tx, id).require_begun_kept([], why)
  races.guard_gained_days(edit tx, producer.caller)
}

// `kept` has the flights that will be booked after a change. Dropping one that ran would reset the
// clocks that it started.
pub fn Campaign.require_begun_kept(self, kept: [Flight], why: Reason) {
  if not why.is_correction and not @keeps_begun(kept, history.latest_day()) {
    fail error.conflict(
      "a flight has begun, so keep it, or pass is_correction if it didn't run that way",
      code: "has_aired",
    )
  }
}

fn Campaign.keeps_begun(self, kept: [Flight], today: Date) -> Bool {
  claim result == every flight in @flights {
    if @status is :booked and flight.from <= today {
      any other in kept {
        Flight { ..other, to: other.from } == Flight { ..flight, to: flight.from }
      }
    }
  }

  if @status is :draft { return true }
  starts = Set.of(kept.map(flight => flight.start()))
  @flights.all(flight => flight.from > today or starts.has(flight.start()))
}

data Filter is http.Query { status: Status? = none }

fn list_campaigns(member: Member, filter: Filter, paging: Paging) -> Page<Heading> {
  var rows = access.campaigns(member)
  if filter.status is some(status) { rows = rows.where("status = {status}") }
  db.page<Heading>(rows, "id", paging.page())
}

pub fn show_campaign(member: Member, edit tx: Tx, id: Int) -> Campaign {
  heading = error.found(tx.find<Heading>(access.campaigns(member), id))
  flights = tx.all<Flight>(
    "select * from {access.flights(member)} where campaign_id = {id} order by position"
  )
  Campaign { id, name: heading.name, status: heading.status, flights }
}
