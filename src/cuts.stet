// An ad is a group of cuts, which are alternates of each other. A cut is what airs.
import error
import json { Json }
import sql { Row }
import server/db { Page, Tx }
import server/http { Created }
import server/row
import server/verbs { Verbs }
import ./access { Member }
import ./api { Added, Ids, Name, Paging, Reason }
import ./timelines

pub fn add_routes(edit router: http.Router<Text>) {
  router.change("POST /ads", add_ad)
  router.read("GET /ads", list_ads)
  router.change("POST /ads/:ad_id/cuts", add_cut)
  router.read("GET /cuts", list_cuts)
  router.read("GET /cuts/:id", show_cut)
  router.with(api.long_change, group => group.change("PUT /cuts/:id", replace_cut))
  router.change("DELETE /cuts/:id", delete_cut)
}

data NewAd is Json { name: Name }
data Ad is Json, Row { id: Int, name: Text }

fn add_ad(member: Member, edit tx: Tx, new: NewAd) -> Created<Added> {
  Created(
    row.required(
      tx.execute_one<Added>(
        "insert into {access.ads(member)} (name) values ({new.name}) returning id"
      )
    )
  )
}

fn list_ads(member: Member, paging: Paging) -> Page<Ad> {
  db.page<Ad>(access.ads(member), "id", paging.page())
}

type Seconds = Int where 1 <= it <= 86_400

data NewCut is Json { name: Name, seconds: Seconds, asset_ids: Ids = Set(), scene_ids: Ids = Set() }

data Cut is Json, Row {
  id: Int,
  ad_id: Int,
  name: Text,
  seconds: Int,
  asset_ids: List<Int>,
  scene_ids: List<Int>,
}

fn add_cut(member: Member, edit tx: Tx, ad_id: Int, new: NewCut) -> Created<Added> {
  ad = error.found(tx.find<Ad>(access.ads(member), ad_id))
  id = timelines.add(edit tx, member, new.asset_ids, new.scene_ids)
  tx.execute("""
    insert into {access.cuts(member)} (id, ad_id, name, seconds)
    values ({id}, {ad.id}, {new.name}, {new.seconds})
    """)
  Created(Added { id })
}

fn replace_cut(member: Member, edit tx: Tx, id: Int, why: Reason, new: NewCut) {
  tx.must_change(
    "update {access.cuts(member)} set name = {new.name}, seconds = {new.seconds} where id = {id}"
  )
  timelines.replace(edit tx, member, id, why, new.asset_ids, new.scene_ids)
}

// A foreign key refuses this with 409 while another row names the cut.
fn delete_cut(member: Member, edit tx: Tx, id: Int) {
  tx.must_change("delete from {access.cuts(member)} where id = {id}")
  tx.execute("delete from {access.timelines(member)} where id = {id}")
}

fn all_cuts(member: Member) -> sql.Rows<Cut> {
  """
    select id, ad_id, name, seconds, asset_ids, scene_ids
    from {access.cuts(member)} join {timelines.contents(member)} contents using (id)
    """
}

data Filter is http.Query { ad_id: Int? = none }

fn list_cuts(member: Member, filter: Filter, paging: Paging) -> Page<Cut> {
  var rows = all_cuts(member)
  if filter.ad_id is some(ad_id) { rows = rows.where("ad_id = {ad_id}") }
  db.page<Cut>(rows, "id", paging.page())
}

fn show_cut(member: Member, id: Int) -> Cut { error.found(db.find<Cut>(all_cuts(member), id)) }

pub fn require_known(edit tx: Tx, member: Member, ids: Set<Int>) {
  known = tx.all<Int>("select id from {access.cuts(member)} where id = any({ids})")
  api.require_found("cut_id", ids, known)
}
