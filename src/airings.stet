// An airing is a record that a cut was shown. It's saved whether or not the cut was cleared, since
// it starts first-use clocks either way.
import error
import json { Json }
import sql { Row }
import time { Date }
import server/db { Page, Tx }
import server/http { Created }
import server/row
import server/verbs { Verbs }
import ./access { Member, Producer }
import ./api { Added, Paging, Reason }
import ./cuts
import ./history
import ./races
import ./rights/markets { Medium, Territory }

pub fn add_routes(edit router: http.Router<Text>) {
  router.change("POST /airings", add_airing)
  router.read("GET /airings", list_airings)
  router.change("DELETE /airings/:id", delete_airing)
}

data NewAiring is Json { cut_id: Int, territory: Territory, medium: Medium, day: Date }
data Airing is Json, Row { id: Int, cut_id: Int, territory: Text, medium: Medium, day: Date }

fn add_airing(producer: Producer, edit tx: Tx, new: NewAiring) -> Created<Added> {
  if new.day > history.latest_day() {
    fail error.with_field(error.bad_request("that day hasn't come yet", code: "in_future"), "day")
  }

  cut_ids = Set.of([new.cut_id])
  cuts.require_known(edit tx, producer.caller, cut_ids)
  races.guard_new_locks(edit tx, producer.caller, cut_ids)
  races.guard_gained_days(edit tx, producer.caller)
  Created(row.required(tx.execute_one<Added>("""
    insert into {access.airings_to_edit(producer)} (cut_id, territory, medium, day)
    values ({new.cut_id}, {new.territory}, {new.medium}, {new.day}) returning id
    """)))
}

data Filter is http.Query { cut_id: Int? = none }

fn list_airings(member: Member, filter: Filter, paging: Paging) -> Page<Airing> {
  var rows = access.airings(member)
  if filter.cut_id is some(cut_id) { rows = rows.where("cut_id = {cut_id}") }
  db.page<Airing>(rows, "id", paging.page())
}

// Deleting one would reset the clocks that it started.
fn delete_airing(producer: Producer, edit tx: Tx, id: Int, why: Reason) {
  claim if succeeds { why.is_correction }

  if not why.is_correction {
    _ = error.found(tx.find<Airing>(access.airings(producer.caller), id))
    fail error.conflict("that has aired, so pass is_correction if it didn't", code: "has_aired")
  }

  races.guard_gained_days(edit tx, producer.caller)
  tx.must_change("delete from {access.airings_to_edit(producer)} where id = {id}")
}
