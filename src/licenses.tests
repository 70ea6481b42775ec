import keys
import tasks
import server/scenarios
import ./songs { add_song }
import ./studio {
  add_asset, add_member, fixed, is_refused, license_body, months_from_first_use, with_server,
}

with scenarios
with Keys, KeyChecks = studio.fake_keys()

test "a producer enters, corrects and deletes a license" {
  with_server(() => {
    pat = add_member("pat", "producer")
    (song, clip) = (add_asset(pat, "Song"), add_asset(pat, "Clip", "footage"))
    id = studio.add_license(pat, [song, clip], fixed("2027-01-01", "2027-06-30"))
    expect pat.get("/licenses/{id}").text_at("term.to") == "2027-06-30"
    expect pat.get("/licenses?asset_id={song}").int_at("items.size") == 1

    corrected = license_body([clip], months_from_first_use(6), ["worldwide"], ["cinema", "tv"])
    expect pat.put("/licenses/{id}", corrected).status() == 204
    shown = pat.get("/licenses/{id}")
    expect shown.text_at("term.type") == "first_use" and shown.json_at("media") == `["cinema","tv"]`
    expect shown.json_at("territories") == `["worldwide"]`
    expect pat.get("/licenses?asset_id={song}").int_at("items.size") == 0

    expect pat.delete("/licenses/{id}").status() == 204
    expect pat.put("/licenses/{id}", corrected).status() == 404
  })
}

test "a license that makes no sense is refused" {
  with_server(() => {
    pat = add_member("pat", "producer")
    (song, term) = (add_asset(pat, "Song"), months_from_first_use(6))
    for body in [
      license_body([], term),
      license_body([99], term),
      license_body([song], term, ["UK"]),
      license_body([song], term, []),
      license_body([song], term, ["US"], ["blimp"]),
      license_body([song], term, ["US"], []),
      license_body([song], fixed("2027-02-02", "2027-02-01")),
      license_body([song], fixed("2027-02-02", "2027-02-30")),
    ] {
      expect pat.post("/licenses", body).status() == 400
    }

    expect pat.get("/licenses").int_at("items.size") == 0
  })
}

test "a designer can read a license, but can't change one" {
  with_server(() => {
    (pat, dee) = (add_member("pat", "producer"), add_member("dee", "designer"))
    body = license_body([add_asset(dee, "Song")], months_from_first_use(6))
    id = studio.added(pat.post("/licenses", body))
    expect dee.get("/licenses/{id}").status() == 200
    expect dee.post("/licenses", body).status() == 403
    expect dee.put("/licenses/{id}", body).status() == 403
    expect dee.delete("/licenses/{id}").status() == 403
  })
}

test "only a producer's correction restarts a clock by dropping the asset that aired" {
  with_server(() => {
    (pat, dee) = (add_member("pat", "producer"), add_member("dee", "designer"))
    song = add_song(pat)
    (promo, license) = (song.add_promo(pat), "/licenses/{song.license}")
    _ = studio.add_airing(pat, song.hero, "2025-01-01")
    (before, voice_alone) = (pat.get(license).body, songs.license_body([promo.voice]))
    expect is_refused(pat.put(license, voice_alone.replace("License", "Renamed")), "has_aired")
    expect pat.get(license).body == before and promo.last_day(pat) == "2025-06-30"

    expect dee.put("{license}?is_correction=true", voice_alone).status() == 403
    expect pat.put("{license}?is_correction=true", voice_alone).status() == 204
    expect promo.last_day(pat) == "2090-06-30"
  })
}

test "a license of any term keeps an asset that has aired, and may change in other ways" {
  with_server(() => {
    pat = add_member("pat", "producer")
    song = add_song(pat)
    (promo, license) = (song.add_promo(pat), "/licenses/{song.license}")
    _ = studio.add_airing(pat, song.hero, "2025-01-01")
    expect pat.put(license, songs.license_body([song.asset])).status() == 204

    // With no renewal and a fixed term, it has no clock.
    expect pat.delete("/renewals/{song.renewal}").status() == 204
    term = fixed("2030-01-01", "2030-12-31")
    expect pat.put(license, license_body([song.asset], term, ["JP"])).status() == 204
    expect is_refused(pat.put(license, license_body([promo.voice], term)), "has_aired")
    expect pat.put(license, songs.license_body([99])).text_at("code") == "unknown_id"
  })
}

test "a flight keeps its assets on their licenses once it's booked and has begun" {
  with_server(() => {
    pat = add_member("pat", "producer")
    song = add_song(pat)
    (promo, license) = (song.add_promo(pat), "/licenses/{song.license}")
    (is_booked, from) =
      (each(true, false), each("2025-01-01", "2027-03-01", "2027-03-02", "2090-01-01"))
    id = studio.add_draft(pat, [studio.flight(song.hero, from, "2090-01-31")])
    if is_booked { expect studio.book(pat, id).status() == 204 }

    reply = pat.put(license, songs.license_body([promo.voice]))
    if is_booked and from <= "2027-03-01" {
      expect is_refused(reply, "has_aired")
    } else {
      expect reply.status() == 204
    }
  })
}

test "an edit that's under way doesn't take an asset off its license after it has aired" {
  set_time_limit(5m)
  with_server(() => {
    (pat, quinn) = (add_member("pat", "producer"), add_member("quinn", "producer"))
    song = add_song(pat)
    (promo, license) = (song.add_promo(pat), "/licenses/{song.license}")
    begun = studio.add_draft(pat, [studio.flight(song.hero, "2027-03-01", "2027-03-31")])
    is_booking = each(true, false)
    replies = simulate(only: [], () => {
      tasks.map_index(2, at => {
        if at == 0 { return quinn.put(license, songs.license_body([promo.voice])) }
        if is_booking {
          expect studio.book(pat, begun).status() == 204
        } else {
          _ = studio.add_airing(pat, song.hero, "2027-03-01")
        }

        pat.get(license)
      })
    })

    (edited, once_aired) = (replies[0], replies[1])
    expect pat.get(license).body == once_aired.body
    expect [(204, 1), (409, 2)].has((edited.status(), once_aired.int_at("asset_ids.size")))
  })
}

test "a license that's entered again without the asset that aired has a fresh clock" {
  with_server(() => {
    pat = add_member("pat", "producer")
    song = add_song(pat)
    promo = song.add_promo(pat)
    _ = studio.add_airing(pat, song.hero, "2025-01-01")
    path = "/cuts/{promo.cut}/windows"
    expect pat.get(path).json_at("usable.0.windows") == `[{"from":"2025-01-01","to":"2025-06-30"}]`

    expect pat.delete("/licenses/{song.license}").status() == 204
    expect pat.get(path).json_at("usable") == "[]"

    expect pat.post("/licenses", songs.license_body([promo.voice])).status() == 201
    expect pat.get("{path}?on=2090-01-01").json_at("usable.0.windows")
      == `[{"from":"2090-01-01","to":"2090-06-30"}]`
  })
}

test "widening a license widens its bought renewals" {
  with_server(() => {
    pat = add_member("pat", "producer")
    song = add_song(pat)
    (license, term) = ("/licenses/{song.license}", months_from_first_use(6))
    expect pat.put(license, license_body([song.asset], term, ["US"])).status() == 204
    expect studio.buy(pat, song.renewal).status() == 204
    in_japan = "/cuts/{song.hero}/windows?territory=JP&on=2090-01-01"
    expect pat.get(in_japan).json_at("usable") == "[]"

    expect pat.put(license, license_body([song.asset], term, ["US", "JP"])).status() == 204
    expect pat.get(in_japan).json_at("usable.0.windows")
      == `[{"from":"2090-01-01","to":"2090-12-31"}]`
  })
}
