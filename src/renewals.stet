// Producers list the renewals that a licensor offers, and record the ones that they buy.
import error
import json { Json }
import sql { Row }
import time { Date }
import server/db { Page, Tx }
import server/http { Created }
import server/row
import server/verbs { Verbs }
import ./access { Member, Producer }
import ./api { Added, Paging, Reason }
import ./catalog
import ./races
import ./rights/grants { Price }
import ./rights/terms { Term }

pub fn add_routes(edit router: http.Router<Text>) {
  router.change("POST /licenses/:license_id/renewals", add_renewal)
  router.query("GET /licenses/:license_id/renewals", list_renewals)
  router.change("POST /renewals/:id/purchase", buy_renewal)
  router.change("DELETE /renewals/:id", delete_renewal)
}

type LastDay = Date where it.year >= 1, "must be in the years 1 to 9999"

data NewRenewal is Json { term: Term, price: Price, buy_by: LastDay? = none }

data Renewal is Row {
  id: Int,
  term: json.AsText<Term>,
  price: Price,
  buy_by: Date?,
  is_bought: Bool,
}

Renewal is Json { writes_null = true }

fn require_license(edit tx: Tx, member: Member, id: Int) {
  _ = error.found(tx.one<Int>("select id from {access.licenses(member)} where id = {id}"))
}

fn add_renewal(
  producer: Producer,
  edit tx: Tx,
  license_id: Int,
  new: NewRenewal,
) -> Created<Added> {
  require_license(edit tx, producer.caller, license_id)
  races.skip_guard("an unbought renewal clears no day")
  Created(row.required(tx.execute_one<Added>("""
    insert into {access.renewals_to_edit(producer)} (license_id, term, price, buy_by)
    values ({license_id}, {json.AsText(new.term)}, {new.price}, {new.buy_by}) returning id
    """)))
}

fn list_renewals(member: Member, edit tx: Tx, license_id: Int, paging: Paging) -> Page<Renewal> {
  require_license(edit tx, member, license_id)
  tx.page<Renewal>(access.renewals(member).where("license_id = {license_id}"), "id", paging.page())
}

// A correction says that the renewal was bought in time, and is only being entered late.
fn buy_renewal(producer: Producer, edit tx: Tx, id: Int, why: Reason) {
  claim if succeeds and not why.is_correction { require_in_time returned _ }

  if not why.is_correction {
    require_in_time(catalog.load_renewals(edit tx, producer.caller, Set.of([id])))
  }

  mark_bought(edit tx, producer, Set.of([id]))
}

// Unlike a lone purchase, this takes no correction, and an unknown id gets 400 and not 404.
pub fn buy_with_booking(edit tx: Tx, producer: Producer, ids: Set<Int>) {
  claim if succeeds { require_in_time returned _ }

  known = catalog.load_renewals(edit tx, producer.caller, ids)
  api.require_found("renewal_ids", ids, known.map(renewal => renewal.id))
  require_in_time(known)
  mark_bought(edit tx, producer, ids)
}

fn mark_bought(edit tx: Tx, producer: Producer, ids: Set<Int>) {
  races.guard_gained_days(edit tx, producer.caller)
  if ids.is_empty() { return }
  tx.must_change(
    "update {access.renewals_to_edit(producer)} set is_bought = true where id = any({ids})"
  )
}

// No money moves here, so recording a purchase twice is harmless, however late.
fn require_in_time(wanted: [grants.Renewal]) {
  claim succeeds == every renewal in wanted { renewal.is_bought or not renewal.has_offer_ended }

  missed = grants.first_missed(wanted) else return
  last_day = missed.buy_by else panic("only an offer with a last day ends")

  // An error's own words can't include a date, though its digits are safe in a log or a reply.
  message = error.any_text("renewal {missed.id} had to be bought by {last_day}")
  fail error.conflict(message, code: "offer_ended")
}

fn delete_renewal(producer: Producer, edit tx: Tx, id: Int, why: Reason) {
  require_unbought(edit tx, access.renewals(producer.caller).where("id = {id}"), why)
  races.skip_guard("this only takes days away")
  tx.must_change("delete from {access.renewals_to_edit(producer)} where id = {id}")
}

// Call this before deleting these renewals. A correction says that they weren't really bought.
pub fn require_unbought(edit tx: Tx, to_delete: sql.Rows<access.Renewals>, why: Reason) {
  if why.is_correction { return }
  lowest = tx.one<Int>("select id from {to_delete} where is_bought order by id limit 1") else return
  fail error.conflict(
    "renewal {lowest} is bought, so keep it, or pass is_correction if it wasn't",
    code: "is_bought",
  )
}
