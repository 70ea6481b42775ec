// Producers enter licenses. One license may cover several assets, as a footage package does.
import error
import json { Json }
import sql { Row }
import server/db { Page, Tx }
import server/http { Created }
import server/row
import server/verbs { Verbs }
import ./access { Member, Producer }
import ./api { Added, Ids, Name, Paging, Reason }
import ./assets
import ./history
import ./races
import ./renewals
import ./rights/markets { Area, Medium }
import ./rights/terms { Term }

pub fn add_routes(edit router: http.Router<Text>) {
  router.change("POST /licenses", add_license)
  router.read("GET /licenses", list_licenses)
  router.read("GET /licenses/:id", show_license)
  router.change("PUT /licenses/:id", replace_license)
  router.change("DELETE /licenses/:id", delete_license)
}

type SomeIds = Ids where not it.is_empty(), "can't be empty"
type Areas = Set<Area> where not it.is_empty(), "can't be empty"
type Media = Set<Medium> where not it.is_empty(), "can't be empty"

data NewLicense is Json {
  name: Name,
  asset_ids: SomeIds,
  territories: Areas,
  media: Media,
  term: Term,
}

data License is Json, Row {
  id: Int,
  name: Text,
  asset_ids: List<Int>,
  territories: List<Text>,
  media: List<Medium>,
  term: json.AsText<Term>,
}

data AssetLink is Row { license_id: Int, asset_id: Int }

fn add_license(producer: Producer, edit tx: Tx, new: NewLicense) -> Created<Added> {
  races.guard_gained_days(edit tx, producer.caller)
  added = row.required(tx.execute_one<Added>("""
    insert into {access.licenses_to_edit(producer)} (name, territories, media, term)
    values ({new.name}, {new.territories}::text[], {new.media}::text[], {json.AsText(new.term)})
    returning id
    """))
  set_assets(edit tx, producer, added.id, new.asset_ids)
  Created(added)
}

fn replace_license(producer: Producer, edit tx: Tx, id: Int, why: Reason, new: NewLicense) {
  races.guard_gained_days(edit tx, producer.caller)
  tx.must_change("""
    update {access.licenses_to_edit(producer)}
    set name = {new.name}, territories = {new.territories}::text[], media = {new.media}::text[],
      term = {json.AsText(new.term)}
    where id = {id}
    """)
  dropped = tx.all<Int>("""
    select asset_id from {access.license_assets(producer.caller)}
    where license_id = {id} and asset_id <> all({new.asset_ids})
    """)
  set_assets(edit tx, producer, id, new.asset_ids)

  // The clock would start afresh for the assets that remain.
  if not why.is_correction and history.has_any_asset_aired(edit tx, producer.caller, dropped) {
    fail error.conflict(
      "an asset has aired, so keep it, or pass is_correction if this license never covered it",
      code: "has_aired",
    )
  }
}

fn set_assets(edit tx: Tx, producer: Producer, id: Int, asset_ids: Ids) {
  assets.require_known(edit tx, producer.caller, asset_ids)
  links = access.license_assets_to_edit(producer)
  tx.execute("delete from {links} where license_id = {id}")
  _ = tx.insert_all(links, asset_ids.map(asset_id => AssetLink { license_id: id, asset_id }))
}

fn delete_license(producer: Producer, edit tx: Tx, id: Int, why: Reason) {
  its_renewals = access.renewals(producer.caller).where("license_id = {id}")
  renewals.require_unbought(edit tx, its_renewals, why)
  races.skip_guard("this only takes days away")
  tx.must_change("delete from {access.licenses_to_edit(producer)} where id = {id}")
}

fn all_licenses(member: Member) -> sql.Rows<License> {
  """
    select id, name, territories, media, term,
      array(select asset_id from {access.license_assets(member)} link
        where link.license_id = license.id order by asset_id) as asset_ids
    from {access.licenses(member)}
    """
}

data Filter is http.Query { asset_id: Int? = none }

fn list_licenses(member: Member, filter: Filter, paging: Paging) -> Page<License> {
  var rows = all_licenses(member)
  if filter.asset_id is some(asset_id) {
    rows = rows.where(
      "id in (select link.license_id from {access.license_assets(member)} link where link.asset_id = {asset_id})"
    )
  }

  db.page<License>(rows, "id", paging.page())
}

fn show_license(member: Member, id: Int) -> License {
  error.found(db.find<License>(all_licenses(member), id))
}
