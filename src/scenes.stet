// A scene is footage, sound and lettering that's put together once, and reused in cuts and in other
// scenes. A change to it is a change to all of those.
import error
import json { Json }
import sql { Row }
import server/db { Page, Tx }
import server/http { Created }
import server/verbs { Verbs }
import ./access { Member }
import ./api { Added, Ids, Name, Paging, Reason }
import ./timelines

pub fn add_routes(edit router: http.Router<Text>) {
  router.change("POST /scenes", add_scene)
  router.read("GET /scenes", list_scenes)
  router.read("GET /scenes/:id", show_scene)
  router.with(api.long_change, group => group.change("PUT /scenes/:id", replace_scene))
}

data NewScene is Json { name: Name, asset_ids: Ids = Set(), scene_ids: Ids = Set() }
data Scene is Json, Row { id: Int, name: Text, asset_ids: List<Int>, scene_ids: List<Int> }

fn add_scene(member: Member, edit tx: Tx, new: NewScene) -> Created<Added> {
  id = timelines.add(edit tx, member, new.asset_ids, new.scene_ids)
  tx.execute("insert into {access.scenes(member)} (id, name) values ({id}, {new.name})")
  Created(Added { id })
}

fn replace_scene(member: Member, edit tx: Tx, id: Int, why: Reason, new: NewScene) {
  tx.must_change("update {access.scenes(member)} set name = {new.name} where id = {id}")
  timelines.replace(edit tx, member, id, why, new.asset_ids, new.scene_ids)
}

fn all_scenes(member: Member) -> sql.Rows<Scene> {
  """
    select id, name, asset_ids, scene_ids
    from {access.scenes(member)} join {timelines.contents(member)} contents using (id)
    """
}

fn list_scenes(member: Member, paging: Paging) -> Page<Scene> {
  db.page<Scene>(all_scenes(member), "id", paging.page())
}

fn show_scene(member: Member, id: Int) -> Scene {
  error.found(db.find<Scene>(all_scenes(member), id))
}
