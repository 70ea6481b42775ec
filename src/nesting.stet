// Follows scenes within scenes, to any depth. A timeline is a scene or a cut.
import sql { Row }
import server/db { Tx }
import ./access { Member }

// A walk reaches a timeline once for each tag that leads to it. So a caller who needn't tell its
// starts apart tags them all 0, and shared scenes are then only walked once.
data Start is Row { tag: Int, timeline_id: Int }

fn untagged(ids: [Int]) -> sql.Rows<Start> {
  "select 0::bigint as tag, unnest({ids}::bigint[]) as timeline_id"
}

// ## Inward, to what a timeline contains

pub data Contained is Row { tag: Int, asset_id: Int }

// An asset is repeated if several of the timelines list it.
fn walk_inward(member: Member, starts: sql.Rows<Start>) -> sql.Rows<Contained> {
  """
    with recursive part (tag, timeline_id) as (
      select tag, timeline_id from {starts} starts
      union
      select part.tag, link.scene_id
      from part join {access.timeline_scenes(member)} link using (timeline_id))
    select part.tag, link.asset_id
    from part join {access.timeline_assets(member)} link using (timeline_id)
    """
}

// Returns the assets that any of these timelines contains.
pub fn assets_in(edit tx: Tx, member: Member, ids: [Int]) -> Set<Int> {
  Set.of(tx.all<Int>("select distinct asset_id from {walk_inward(member, untagged(ids))}"))
}

// The assets of each of these cuts, tagged with its id.
pub fn assets_by_cut(member: Member, ids: [Int]) -> sql.Rows<Contained> {
  walk_inward(
    member,
    "select id as tag, id as timeline_id from {access.cuts(member)} where id = any({ids})",
  )
}

// ## Outward, to what contains a timeline

pub data Reached is Row { tag: Int, timeline_id: Int }

fn walk_outward(member: Member, starts: sql.Rows<Start>) -> sql.Rows<Reached> {
  """
    with recursive around (tag, timeline_id) as (
      select tag, timeline_id from {starts} starts
      union
      select around.tag, link.timeline_id
      from around join {access.timeline_scenes(member)} link on link.scene_id = around.timeline_id)
    select tag, timeline_id from around
    """
}

// Returns these timelines, and all that contain one.
pub fn enclosing(edit tx: Tx, member: Member, ids: [Int]) -> Set<Int> {
  Set.of(tx.all<Int>("select timeline_id from {walk_outward(member, untagged(ids))}"))
}

// The timelines that contain an asset of each of these licenses, tagged with its id.
pub fn timelines_by_license(member: Member, ids: [Int]) -> sql.Rows<Reached> {
  walk_outward(member, listing_assets_of(member, ids))
}

// The timelines that contain an asset of any of these licenses.
pub fn timelines_under_any(member: Member, ids: [Int]) -> sql.Rows<Reached> {
  walk_outward(member, "select 0::bigint as tag, timeline_id from {listing_assets_of(member, ids)}")
}

fn listing_assets_of(member: Member, license_ids: [Int]) -> sql.Rows<Start> {
  """
    select covered.license_id as tag, link.timeline_id
    from {access.license_assets(member)} covered
      join {access.timeline_assets(member)} link using (asset_id)
    where covered.license_id = any({license_ids})
    """
}
