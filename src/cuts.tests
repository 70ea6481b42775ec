import keys
import server/scenarios
import ./songs { add_song }
import ./studio { add_asset, add_member, add_scene, contents, cut_body, with_server }

with scenarios
with Keys, KeyChecks = studio.fake_keys()

test "an ad has cuts, which can be changed and deleted" {
  with_server(() => {
    dee = add_member("dee", "designer")
    (spring, autumn) = (studio.add_ad(dee), studio.add_ad(dee))
    song = add_asset(dee, "Song")
    scene = add_scene(dee, [song])
    cut = studio.add_cut(dee, spring, [song])
    _ = studio.add_cut(dee, autumn, [song])
    expect dee.get("/ads").int_at("items.size") == 2
    expect dee.get("/cuts?ad_id={spring}").int_at("items.size") == 1

    expect dee.put("/cuts/{cut}", cut_body([], [scene])).status() == 204
    shown = dee.get("/cuts/{cut}")
    expect shown.json_at("asset_ids") == "[]" and shown.json_at("scene_ids") == "[{scene}]"

    expect dee.delete("/cuts/{cut}").status() == 204
    expect dee.get("/cuts/{cut}").status() == 404
    expect dee.post("/ads/99/cuts", cut_body([song])).status() == 404
    expect dee.post("/ads/{spring}/cuts", cut_body([])).text_at("code") == "empty"
  })
}

test "a cut and a scene aren't taken for each other" {
  with_server(() => {
    dee = add_member("dee", "designer")
    (ad, song) = (studio.add_ad(dee), add_asset(dee, "Song"))
    (cut, scene) = (studio.add_cut(dee, ad, [song]), add_scene(dee, [song]))
    expect dee.post("/ads/{ad}/cuts", cut_body([], [cut])).text_at("code") == "unknown_id"
    expect dee.put("/scenes/{cut}", contents([song]).finish()).status() == 404
    expect dee.put("/cuts/{scene}", cut_body([song])).status() == 404
    expect dee.delete("/cuts/{scene}").status() == 404
  })
}

test "a list that's left out of a cut's PUT is emptied, which can hide a gap" {
  with_server(() => {
    (pat, dee) = (add_member("pat", "producer"), add_member("dee", "designer"))
    (song, logo) = (add_song(pat), studio.add_logo(pat))
    cut = studio.add_cut(dee, studio.add_ad(dee), [logo], [add_scene(dee, [song.asset])])
    launch = studio.add_booked(pat, [studio.flight(cut, "2090-04-01", "2090-12-31")])
    before = studio.check(pat, launch)
    expect before.json_at("is_cleared") == "false"
    expect before.text_at("runs_out.last_day") == "2090-09-30"

    logo_alone = json.object().put("name", "Logo").put("seconds", 30).put("asset_ids", [logo][..])
    expect dee.put("/cuts/{cut}", logo_alone.finish()).status() == 204
    expect dee.get("/cuts/{cut}").json_at("scene_ids") == "[]"
    after = studio.check(pat, launch)
    expect after.json_at("is_cleared") == "true" and after.json_at("runs_out") == "null"
  })
}
