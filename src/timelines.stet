// A timeline is what a scene or a cut is made of: assets, and scenes that it reuses. A scene or a
// cut has its timeline's id.
import error
import sql { Row }
import server/db { Tx }
import server/row
import ./access { Member }
import ./api { Ids, Reason }
import ./assets
import ./history
import ./nesting
import ./races
import ./stakes

data AssetLink is Row { timeline_id: Int, asset_id: Int }
data SceneLink is Row { timeline_id: Int, scene_id: Int }

pub fn add(edit tx: Tx, member: Member, asset_ids: Ids, scene_ids: Ids) -> Int {
  id = row.required(
    tx.execute_one<Int>("insert into {access.timelines(member)} (id) values (default) returning id")
  )
  set_contents(edit tx, member, id, asset_ids, scene_ids)
  id
}

// Clocks are worked out from what the aired cuts contain, so changing that would reset or start
// one.
pub fn replace(edit tx: Tx, member: Member, id: Int, why: Reason, asset_ids: Ids, scene_ids: Ids) {
  claim before set_contents(_, _, changed, _, _) {
    last history.has_aired(id: changed) returned false
      or why.is_correction and member.role >= Int(access.Role.producer)
  }

  // A failure rolls the new contents back.
  claim if succeeds and not why.is_correction {
    after set_contents(_, _, _, _, _) returned _ { stakes.AtStake.require_unharmed returned _ }
  }

  claim before set_contents(_, _, _, _, _) {
    if why.is_correction { member.role >= Int(access.Role.producer) }
  }

  // A correction doesn't look for harm, so nothing else reads the cuts that it gives days to.
  claim before set_contents(_, _, _, _, _) {
    if why.is_correction { races.guard_gained_days returned _ }
  }

  current = error.found(tx.find<Contents>(contents(member), id))
  if Set.of(current.asset_ids) == asset_ids and Set.of(current.scene_ids) == scene_ids { return }

  if why.is_correction {
    access.require_producer(member)
    races.guard_gained_days(edit tx, member)
    return set_contents(edit tx, member, id, asset_ids, scene_ids)
  }

  if history.has_aired(edit tx, member, id) {
    fail error.conflict(
      "that has aired, so add a new one or have a producer correct it",
      code: "has_aired",
    )
  }

  at_stake = stakes.before_contents_change(edit tx, member, id, asset_ids, scene_ids)
  set_contents(edit tx, member, id, asset_ids, scene_ids)
  at_stake.require_unharmed(edit tx, member)
}

fn set_contents(edit tx: Tx, member: Member, id: Int, asset_ids: Ids, scene_ids: Ids) {
  // With nothing to license, a cut would be cleared everywhere and forever.
  if asset_ids.is_empty() and scene_ids.is_empty() {
    fail error.bad_request("list at least one asset or scene", code: "empty")
  }

  assets.require_known(edit tx, member, asset_ids)
  known = tx.all<Int>("select id from {access.scenes(member)} where id = any({scene_ids})")
  api.require_found("scene_ids", scene_ids, known)

  around = nesting.enclosing(edit tx, member, [id])
  if scene_ids.any(scene_id => around.has(scene_id)) {
    fail error.conflict("a scene can't contain itself", code: "circular")
  }

  tx.execute("delete from {access.timeline_assets_to_edit(member)} where timeline_id = {id}")
  tx.execute("delete from {access.timeline_scenes_to_edit(member)} where timeline_id = {id}")
  _ = tx.insert_all(
    access.timeline_assets_to_edit(member),
    asset_ids.map(asset_id => AssetLink { timeline_id: id, asset_id }),
  )
  _ = tx.insert_all(
    access.timeline_scenes_to_edit(member),
    scene_ids.map(scene_id => SceneLink { timeline_id: id, scene_id }),
  )
}

pub data Contents is Row { id: Int, asset_ids: List<Int>, scene_ids: List<Int> }

// What each timeline lists itself, without what's inside its scenes.
pub fn contents(member: Member) -> sql.Rows<Contents> {
  """
    select timeline.id,
      array(select asset_id from {access.timeline_assets(member)} link
        where link.timeline_id = timeline.id order by asset_id) as asset_ids,
      array(select scene_id from {access.timeline_scenes(member)} link
        where link.timeline_id = timeline.id order by scene_id) as scene_ids
    from {access.timelines(member)}
    """
}
