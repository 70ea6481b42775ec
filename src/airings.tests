import keys
import server/scenarios
import ./songs { add_song }
import ./studio {
  add_asset, add_member, add_scene, airing_body, contents, cut_body, is_refused, with_server,
}

with scenarios
with Keys, KeyChecks = studio.fake_keys()

test "only a producer records or deletes an airing, on a day that has come" {
  with_server(() => {
    (pat, dee) = (add_member("pat", "producer"), add_member("dee", "designer"))
    cut = studio.add_cut(dee, studio.add_ad(dee), [add_asset(dee, "Song")])
    id = studio.add_airing(pat, cut, "2027-03-01")
    expect pat.post("/airings", airing_body(cut, "2027-03-02")).text_at("code") == "in_future"
    expect pat.post("/airings", airing_body(99, "2027-03-01")).text_at("field") == "cut_id"
    expect dee.post("/airings", airing_body(cut, "2027-03-01")).status() == 403
    expect dee.delete("/airings/{id}").status() == 403
    expect dee.get("/airings?cut_id={cut}").text_at("items.0.day") == "2027-03-01"

    expect dee.delete("/cuts/{cut}").status() == 409
    expect pat.delete("/airings/{id}?is_correction=true").status() == 204
    expect dee.delete("/cuts/{cut}").status() == 204
  })
}

test "what has aired can be renamed, but only changed by a producer's correction" {
  with_server(() => {
    (pat, dee) = (add_member("pat", "producer"), add_member("dee", "designer"))
    (song, font) = (add_asset(dee, "Song"), add_asset(dee, "Font", "lettering"))
    inner = add_scene(dee, [song])
    outer = add_scene(dee, [], [inner])
    cut = studio.add_cut(dee, studio.add_ad(dee), [], [outer])
    _ = studio.add_airing(pat, cut, "2027-02-01")

    expect dee.put("/cuts/{cut}", cut_body([], [outer]).replace("Untitled", "Final")).status()
      == 204
    for (path, body) in [
      ("/scenes/{inner}", contents([font]).finish()),
      ("/cuts/{cut}", cut_body([font], [outer])),
    ] {
      expect dee.put(path, body).text_at("code") == "has_aired"
      expect pat.put(path, body).text_at("code") == "has_aired"
      expect dee.put("{path}?is_correction=true", body).status() == 403
      expect pat.put("{path}?is_correction=true", body).status() == 204
    }
  })
}

test "a retry doesn't record an airing twice, even if a reply is lost" {
  with_server(() => {
    pat = add_member("pat", "producer")
    body =
      airing_body(studio.add_cut(pat, studio.add_ad(pat), [add_asset(pat, "Song")]), "2027-02-01")
    retrying = pat.with_header("idempotency-key", "k")
    _ = simulate(only: [:lost_reply], () => retrying.post("/airings", body))
    expect retrying.post("/airings", body).status() == 201
    expect pat.get("/airings").int_at("items.size") == 1
  })
}

test "only a producer's correction deletes the airing that started a clock" {
  with_server(() => {
    (pat, dee) = (add_member("pat", "producer"), add_member("dee", "designer"))
    song = add_song(pat)
    promo = song.add_promo(pat)
    airing = "/airings/{studio.add_airing(pat, song.hero, "2025-01-01")}"
    expect is_refused(pat.delete(airing), "has_aired") and promo.last_day(pat) == "2025-06-30"

    expect dee.delete("{airing}?is_correction=true").status() == 403
    expect pat.delete("{airing}?is_correction=true").status() == 204
    expect promo.last_day(pat) == "2090-06-30"
    expect pat.delete("/airings/99?is_correction={each(false, true)}").status() == 404
  })
}
