import keys
import tasks
import server/scenarios
import ./studio { add_asset, add_member, contents, with_server }

with scenarios
with Keys, KeyChecks = studio.fake_keys()

test "a scene lists assets and other scenes, and can be changed" {
  with_server(() => {
    dee = add_member("dee", "designer")
    (song, font) = (add_asset(dee, "Song"), add_asset(dee, "Font", "lettering"))
    expect dee.get("/assets").text_at("items.1.kind") == "lettering"

    logo = studio.add_scene(dee, [font])
    ending = studio.add_scene(dee, [song, font])
    expect dee.put("/scenes/{ending}", contents([song], [logo]).finish()).status() == 204

    shown = dee.get("/scenes/{ending}")
    expect shown.json_at("asset_ids") == "[{song}]" and shown.json_at("scene_ids") == "[{logo}]"
    expect dee.get("/scenes").int_at("items.size") == 2
    expect dee.put("/scenes/99", contents([song]).finish()).status() == 404
  })
}

test "a scene can't be empty, or list something that doesn't exist" {
  with_server(() => {
    dee = add_member("dee", "designer")
    song = add_asset(dee, "Song")
    expect dee.post("/scenes", contents([]).finish()).text_at("code") == "empty"
    expect dee.post("/scenes", contents([song, 99]).finish()).text_at("field") == "asset_ids"
    expect dee.post("/scenes", contents([song], [99]).finish()).text_at("field") == "scene_ids"
    expect dee.get("/scenes").int_at("items.size") == 0
  })
}

test "a scene can't contain itself, however indirectly" {
  with_server(() => {
    dee = add_member("dee", "designer")
    inner = studio.add_scene(dee, [add_asset(dee, "Song")])
    outer = studio.add_scene(dee, [], [studio.add_scene(dee, [], [inner])])
    for scene in [inner, outer] {
      expect dee.put("/scenes/{inner}", contents([], [scene]).finish()).text_at("code")
        == "circular"
    }
  })
}

test "when two scenes are put inside each other at once, only one is" {
  with_server(() => {
    dee = add_member("dee", "designer")
    song = add_asset(dee, "Song")
    pair = [studio.add_scene(dee, [song]), studio.add_scene(dee, [song])]
    statuses = tasks.map_index(2, at => {
      dee.put("/scenes/{pair[at]}", contents([], [pair[1 - at]]).finish()).status()
    })

    expect statuses.sorted() == [204, 409]
  })
}
