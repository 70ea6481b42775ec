import keys
import tasks
import server/scenarios { TestClient }
import ./studio {
  add_asset, add_member, add_scene, airing_body, contents, cut_body, is_refused, with_server,
}

with scenarios
with Keys, KeyChecks = studio.fake_keys()

test "only a producer records or deletes an airing, on a day that has come" {
  with_server(() => {
    (pat, dee) = (add_member("pat", "producer"), add_member("dee", "designer"))
    cut = studio.add_cut(dee, studio.add_ad(dee), [add_asset(dee, "Song")])
    id = studio.add_airing(pat, cut, "2027-03-01")
    expect pat.post("/airings", airing_body(cut, "2027-03-02")).text_at("code") == "in_future"
    expect pat.post("/airings", airing_body(99, "2027-03-01")).text_at("field") == "cut_id"
    expect dee.post("/airings", airing_body(cut, "2027-03-01")).status() == 403
    expect dee.delete("/airings/{id}").status() == 403
    expect dee.get("/airings?cut_id={cut}").text_at("items.0.day") == "2027-03-01"

    expect dee.delete("/cuts/{cut}").status() == 409
    expect pat.delete("/airings/{id}?is_correction=true").status() == 204
    expect dee.delete("/cuts/{cut}").status() == 204
  })
}

test "what has aired can be renamed, but only changed by a producer's correction" {
  with_server(() => {
    (pat, dee) = (add_member("pat", "producer"), add_member("dee", "designer"))
    (song, font) = (add_asset(dee, "Song"), add_asset(dee, "Font", "lettering"))
    inner = add_scene(dee, [song])
    outer = add_scene(dee, [], [inner])
    cut = studio.add_cut(dee, studio.add_ad(dee), [], [outer])
    _ = studio.add_airing(pat, cut, "2027-02-01")

    expect dee.put("/cuts/{cut}", cut_body([], [outer]).replace("Untitled", "Final")).status()
      == 204
    for (path, body) in [
      ("/scenes/{inner}", contents([font]).finish()),
      ("/cuts/{cut}", cut_body([font], [outer])),
    ] {
      expect dee.put(path, body).text_at("code") == "has_aired"
      expect pat.put(path, body).text_at("code") == "has_aired"
      expect dee.put("{path}?is_correction=true", body).status() == 403
      expect pat.put("{path}?is_correction=true", body).status() == 204
    }
  })
}

test "a retry doesn't record an airing twice, even if a reply is lost" {
  with_server(() => {
    pat = add_member("pat", "producer")
    body =
      airing_body(studio.add_cut(pat, studio.add_ad(pat), [add_asset(pat, "Song")]), "2027-02-01")
    retrying = pat.with_header("idempotency-key", "k")
    _ = simulate(only: [:lost_reply], () => retrying.post("/airings", body))
    expect retrying.post("/airings", body).status() == 201
    expect pat.get("/airings").int_at("items.size") == 1
  })
}

// One license gives a song and a voice six months from first use. Hero has the song, in a scene
// within a scene, and Promo has the voice.
data Package { pat: TestClient, song: Int, voice: Int, license: Int, hero: Int, promo: Int }

fn add_package() -> Package {
  pat = add_member("pat", "producer")
  (song, voice, ad) = (add_asset(pat, "Song"), add_asset(pat, "Voice", "voice"), studio.add_ad(pat))
  license = studio.add_license(pat, [song, voice], studio.months_from_first_use(6))
  hero = studio.add_cut(pat, ad, [], [add_scene(pat, [], [add_scene(pat, [song])])])
  promo = studio.add_cut(pat, ad, [voice])
  Package { pat, song, voice, license, hero, promo }
}

fn covering(asset_ids: [Int]) -> Text {
  studio.license_body(asset_ids, studio.months_from_first_use(6))
}

fn Package.promo_ends(self) -> Text {
  @pat.get("/cuts/{@promo}/windows?on=2090-01-01").text_at("usable.0.windows.0.to")
}

test "only a producer's correction restarts a clock that has run out" {
  with_server(() => {
    (package, dee) = (add_package(), add_member("dee", "designer"))
    (pat, license) = (package.pat, "/licenses/{package.license}")
    airing = "/airings/{studio.add_airing(pat, package.hero, "2025-01-01")}"
    (before, voice_alone) = (pat.get(license).body, covering([package.voice]))
    expect is_refused(pat.delete(airing), "has_aired")
    expect is_refused(pat.put(license, voice_alone.replace("License", "Renamed")), "has_aired")
    expect pat.get(license).body == before and package.promo_ends() == "2025-06-30"

    expect dee.delete("{airing}?is_correction=true").status() == 403
    expect dee.put("{license}?is_correction=true", voice_alone).status() == 403
    corrected = if each(true, false) {
      pat.delete("{airing}?is_correction=true")
    } else {
      pat.put("{license}?is_correction=true", voice_alone)
    }

    expect corrected.status() == 204 and package.promo_ends() == "2090-06-30"
  })
}

test "a license of any term keeps an asset that has aired, and may change in other ways" {
  with_server(() => {
    package = add_package()
    (pat, license) = (package.pat, "/licenses/{package.license}")
    _ = studio.add_airing(pat, package.hero, "2025-01-01")
    expect pat.put(license, covering([package.song])).status() == 204

    term = studio.fixed("2030-01-01", "2030-12-31")
    expect pat.put(license, studio.license_body([package.song], term, ["JP"])).status() == 204
    expect is_refused(pat.put(license, studio.license_body([package.voice], term)), "has_aired")
    expect pat.put(license, covering([99])).text_at("code") == "unknown_id"
    expect pat.delete("/airings/99?is_correction={each(false, true)}").status() == 404
  })
}

test "a flight keeps its assets on their licenses once it's booked and has begun" {
  with_server(() => {
    package = add_package()
    (is_booked, from) =
      (each(true, false), each("2025-01-01", "2027-03-01", "2027-03-02", "2090-01-01"))
    id = studio.add_draft(package.pat, [studio.flight(package.hero, from, "2090-01-31")])
    if is_booked { expect studio.book(package.pat, id).status() == 204 }

    reply = package.pat.put("/licenses/{package.license}", covering([package.voice]))
    if is_booked and from <= "2027-03-01" {
      expect is_refused(reply, "has_aired")
    } else {
      expect reply.status() == 204
    }
  })
}

test "an edit that's under way doesn't take an asset off its license after it has aired" {
  set_time_limit(5m)
  with_server(() => {
    (package, quinn) = (add_package(), add_member("quinn", "producer"))
    (pat, license) = (package.pat, "/licenses/{package.license}")
    begun = studio.add_draft(pat, [studio.flight(package.hero, "2027-03-01", "2027-03-31")])
    is_booking = each(true, false)
    replies = simulate(only: [], () => {
      tasks.map_index(2, at => {
        if at == 0 { return quinn.put(license, covering([package.voice])) }
        if is_booking {
          expect studio.book(pat, begun).status() == 204
        } else {
          _ = studio.add_airing(pat, package.hero, "2027-03-01")
        }

        pat.get(license)
      })
    })

    (edited, once_aired) = (replies[0], replies[1])
    expect pat.get(license).body == once_aired.body
    expect [(204, 1), (409, 2)].has((edited.status(), once_aired.int_at("asset_ids.size")))
  })
}
