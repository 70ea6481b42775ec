import json
import keys
import tasks
import server/scenarios { Reply, TestClient }
import ./songs { Song, add_song }
import ./studio {
  add_ad, add_asset, add_booked, add_cut, add_licensed, add_member, add_scene, campaign_body,
  cut_body, flight, with_server,
}

with scenarios
with Keys, KeyChecks = studio.fake_keys()

test "a song can't be taken out of a cut that has flown, except by a producer's correction" {
  with_server(() => {
    (pat, dee) = (add_member("pat", "producer"), add_member("dee", "designer"))
    song = add_licensed(pat, "Song", studio.months_from_first_use(6))
    logo = studio.add_logo(pat)
    inner = add_scene(dee, [song])
    outer = add_scene(dee, [], [inner])
    (hero, short) = (add_cut(dee, add_ad(dee), [logo], [outer]), add_cut(dee, add_ad(dee), [song]))
    _ = add_booked(pat, [flight(hero, "2026-01-01", "2026-03-31")])
    later = add_booked(pat, [flight(short, "2090-01-01", "2090-03-31")])

    swapped = studio.contents([logo]).finish()
    for member in [dee, pat] {
      for (path, body) in [("/cuts/{hero}", cut_body([logo])), ("/scenes/{inner}", swapped)] {
        refusal = member.put(path, body)
        expect refusal.status() == 409 and refusal.text_at("code") == "has_aired"
      }
    }

    renamed = cut_body([logo], [outer]).replace("Untitled", "Hero")
    expect dee.put("/cuts/{hero}", renamed).status() == 204
    before = pat.get("/campaigns/{later}/check")
    expect before.json_at("is_cleared") == "false"
    expect before.text_at("runs_out.last_day") == "2026-06-30"

    expect dee.put("/scenes/{inner}?is_correction=true", swapped).status() == 403
    expect pat.put("/scenes/{inner}?is_correction=true", swapped).status() == 204
    after = pat.get("/campaigns/{later}/check")
    expect after.json_at("is_cleared") == "true"
    expect after.text_at("runs_out.last_day") == "2090-06-30"
  })
}

test "a designer's correction is only refused if it changes the contents" {
  with_server(() => {
    (pat, dee) = (add_member("pat", "producer"), add_member("dee", "designer"))
    (song, logo) = (add_song(pat), studio.add_logo(pat))
    _ = studio.add_airing(pat, song.short, "2025-01-01")
    path = "/cuts/{song.short}"

    renamed = cut_body([song.asset]).replace("Untitled", "Final")
    expect dee.put("{path}?is_correction=true", renamed).status() == 204
    recut = cut_body([song.asset, logo]).replace("Untitled", "Other")
    expect dee.put("{path}?is_correction=true", recut).status() == 403
    expect dee.get(path).text_at("name") == "Final"
  })
}

test "a flight that starts today locks its cut, until it's moved or deleted" {
  with_server(() => {
    (pat, dee) = (add_member("pat", "producer"), add_member("dee", "designer"))
    cut = add_cut(dee, add_ad(dee), [add_asset(dee, "Song")])
    campaign = add_booked(pat, [flight(cut, "2027-03-01", "2027-03-31")])
    changed = cut_body([add_asset(dee, "Jingle")])
    expect dee.put("/cuts/{cut}", changed).status() == 409

    correction = "/campaigns/{campaign}?is_correction=true"
    lifted = if each(true, false) {
      pat.put(correction, campaign_body([flight(cut, "2027-03-04", "2027-03-31")]))
    } else {
      pat.delete(correction)
    }

    expect lifted.status() == 204
    expect dee.put("/cuts/{cut}", changed).status() == 204
  })
}

// The clock starts at 09:00 UTC, and March 2 first begins an hour later, in Kiribati.
test "a flight has begun exactly when an airing could be recorded for its first day" {
  with_server(() => {
    (pat, dee) = (add_member("pat", "producer"), add_member("dee", "designer"))
    cut = add_cut(dee, add_ad(dee), [add_asset(dee, "Song")])
    _ = add_booked(pat, [flight(cut, "2027-03-02", "2027-03-03")])
    passed = each(59m, 61m, 16h, 100h)
    scenarios.move_clock(passed)

    changed = dee.put("/cuts/{cut}", cut_body([add_asset(dee, "Jingle")]))
    recorded = pat.post("/airings", studio.airing_body(cut, "2027-03-02"))
    expect (changed.status(), recorded.status())
      == if passed < 1h { (204, 400) } else { (409, 201) }
  })
}

test "a change that's under way isn't saved after a flight or an airing has locked the cut" {
  set_time_limit(5m)
  with_server(() => {
    (pat, dee) = (add_member("pat", "producer"), add_member("dee", "designer"))
    (song, jingle) = (add_asset(dee, "Song"), add_asset(dee, "Jingle"))
    scene = add_scene(dee, [song])
    cut = add_cut(dee, add_ad(dee), [song], [add_scene(dee, [], [scene])])
    (edited, contents) = each(
      ("/scenes/{scene}", studio.contents([jingle]).finish()),
      ("/cuts/{cut}", cut_body([jingle])),
    )
    begun = [flight(cut, "2027-03-01", "2027-03-31")]
    draft = studio.add_draft(pat, begun)
    booked = add_booked(pat, [flight(cut, "2027-04-01", "2027-04-30")])
    locked_by = each("booking", "moving", "airing")

    replies = simulate(only: [], () => {
      tasks.map_index(2, at => {
        if at == 0 { return dee.put(edited, contents) }
        match locked_by {
          "booking" => expect studio.book(pat, draft).status() == 204
          "moving" => expect pat.put("/campaigns/{booked}", campaign_body(begun)).status() == 204
          else => _ = studio.add_airing(pat, cut, "2027-03-01")
        }

        pat.get(edited)
      })
    })

    (changed, once_locked) = (replies[0], replies[1])
    expect pat.get(edited).body == once_locked.body
    expect [(204, jingle), (409, song)].has((changed.status(), once_locked.int_at("asset_ids.0")))
  })
}

// Two campaigns that only meet if an edit gives Bumper the song. Autumn is booked with Short.
// January is a draft with Bumper, which has the logo in a scene within a scene.
data Seasons {
  pat: TestClient,
  dee: TestClient,
  song: Song,
  logo: Int,
  inner: Int,
  outer: Int,
  bumper: Int,
  january: Int,
  autumn: Int,
}

fn add_seasons() -> Seasons {
  (pat, dee) = (add_member("pat", "producer"), add_member("dee", "designer"))
  (song, logo) = (add_song(pat), studio.add_logo(pat))
  inner = add_scene(dee, [logo])
  outer = add_scene(dee, [], [inner])
  bumper = add_cut(dee, add_ad(dee), [], [outer])
  january = studio.add_draft(pat, [flight(bumper, "2090-01-01", "2090-01-31")])
  autumn = add_booked(pat, [flight(song.short, "2090-09-01", "2090-12-31")])
  Seasons { pat, dee, song, logo, inner, outer, bumper, january, autumn }
}

// Returns the path and the body of each way to do it.
fn Seasons.song_for_bumper(self) -> (Text, Text) {
  match each("cut", "inner scene", "new scene") {
    "cut" => ("/cuts/{@bumper}", cut_body([@song.asset], [@outer]))
    "inner scene" => ("/scenes/{@inner}", studio.contents([@logo, @song.asset]).finish())
    else => {
      with_song = add_scene(@dee, [], [add_scene(@dee, [@song.asset])])
      ("/cuts/{@bumper}", cut_body([], [@outer, with_song]))
    }
  }
}

fn Seasons.autumn_days(self) -> Text { studio.check(@pat, @autumn).json_at("flights.0.cleared") }

const whole_autumn: Str = `[{"from":"2090-09-01","to":"2090-12-31"}]`

fn breaks(reply: Reply, campaign_id: Int) -> Bool {
  studio.is_refused(reply, "breaks_booking")
    and reply.text_at("error") == "campaign {campaign_id} would lose a cleared day"
}

test "only a producer's correction starts a song's clock at a booked campaign's cost" {
  with_server(() => {
    seasons = add_seasons()
    Seasons { pat, dee, january, autumn, .. } = seasons
    expect studio.book(pat, january).status() == 204
    (path, body) = seasons.song_for_bumper()
    before = pat.get(path).body
    for member in [dee, pat] {
      expect breaks(member.put(path, body.replace("Untitled", "Renamed")), autumn)
    }

    expect dee.put("{path}?is_correction=true", body).status() == 403
    expect pat.get(path).body == before and seasons.autumn_days() == whole_autumn
    expect pat.put("{path}?is_correction=true", body).status() == 204
    expect seasons.autumn_days() == "[]"
  })
}

test "a designer may add the song to a draft's cut, or once its renewal is bought" {
  with_server(() => {
    seasons = add_seasons()
    if each(false, true) {
      expect studio.book(seasons.pat, seasons.january, [seasons.song.renewal]).status() == 204
    }

    (path, body) = seasons.song_for_bumper()
    expect seasons.dee.put(path, body).status() == 204
    expect seasons.autumn_days() == whole_autumn
  })
}

test "a cut can't lose its own booked days, and the lowest campaign is named" {
  with_server(() => {
    Seasons { pat, dee, song, logo, autumn, .. } = add_seasons()
    _ = add_booked(pat, [flight(song.short, "2090-08-01", "2090-08-01")])
    unlicensed = add_asset(dee, "Clip")
    expect breaks(dee.put("/cuts/{song.short}", cut_body([song.asset, unlicensed])), autumn)
    expect dee.put("/cuts/{song.short}", cut_body([song.asset, logo])).status() == 204
  })
}

test "a cut that isn't cleared only has to keep the days that it has" {
  with_server(() => {
    (pat, dee) = (add_member("pat", "producer"), add_member("dee", "designer"))
    song = add_song(pat)
    (launch, path) = (add_booked(pat, [song.launch()]), "/cuts/{song.short}")
    too_short = add_licensed(pat, "Clip", studio.fixed("2090-01-01", "2090-09-29"))
    expect breaks(dee.put(path, cut_body([song.asset, too_short])), launch)

    clip = add_asset(dee, "Clip")
    license =
      studio.add_license(pat, [clip], studio.fixed("2090-01-01", "2090-09-30"), ["worldwide"])
    expect dee.put(path, cut_body([song.asset, clip])).status() == 204
    runs_out = json.parse(studio.check(pat, launch).json_at("runs_out"))
    expect runs_out.at("last_day").text() == "2090-09-30"
    expect runs_out.at("licenses").items().map(each => each.at("license_id").int())
      == [song.license, license]
  })
}

test "taking a song out can cost days too, if its term begins some time after first use" {
  with_server(() => {
    Seasons { pat, dee, logo, inner, january, .. } = add_seasons()
    late = add_licensed(pat, "Encore", studio.months_from_first_use(6, after: 6))
    expect dee.put("/scenes/{inner}", studio.contents([logo, late]).finish()).status() == 204
    expect studio.book(pat, january).status() == 204
    july = add_booked(pat, [flight(add_cut(dee, add_ad(dee), [late]), "2090-07-01", "2090-07-31")])
    expect breaks(dee.put("/scenes/{inner}", studio.contents([logo]).finish()), july)
  })
}

test "a change to contents gets its other refusals before breaks_booking" {
  with_server(() => {
    Seasons { pat, dee, song, inner, outer, bumper, january, .. } = add_seasons()
    expect studio.book(pat, january).status() == 204
    path = "/scenes/{inner}"
    expect dee.put(path, studio.contents([song.asset, 99]).finish()).text_at("code") == "unknown_id"
    expect dee.put(path, studio.contents([song.asset], [99]).finish()).text_at("code")
      == "unknown_id"
    expect dee.put(path, studio.contents([]).finish()).text_at("code") == "empty"
    expect dee.put(path, studio.contents([song.asset], [outer]).finish()).text_at("code")
      == "circular"

    _ = studio.add_airing(pat, bumper, "2027-01-01")
    expect dee.put(path, studio.contents([song.asset]).finish()).text_at("code") == "has_aired"
  })
}

test "of a booking and an edit that only do harm together, exactly one succeeds" {
  set_time_limit(5m)
  with_server(() => {
    seasons = add_seasons()
    Seasons { pat, dee, january, autumn, .. } = seasons
    (path, body) = seasons.song_for_bumper()
    replies = simulate(only: [], () => {
      tasks.map_index(2, at => if at == 0 {
        studio.book(pat, january)
      } else {
        dee.put(path, body)
      })
    })

    expect replies.count(reply => reply.status() == 204) == 1
    expect replies.any(reply => breaks(reply, autumn)) and seasons.autumn_days() == whole_autumn
  })
}

test "of two edits that only do harm together, exactly one succeeds" {
  set_time_limit(5m)
  with_server(() => {
    seasons = add_seasons()
    Seasons { pat, dee, song, logo, bumper, january, autumn, .. } = seasons
    expect studio.book(pat, january).status() == 204
    spare = add_scene(dee, [logo])
    replies = simulate(only: [], () => {
      tasks.map_index(2, at => {
        if at == 0 { return pat.put("/cuts/{bumper}", cut_body([], [spare])) }
        dee.put("/scenes/{spare}", studio.contents([song.asset]).finish())
      })
    })

    expect replies.count(reply => reply.status() == 204) == 1
    expect replies.any(reply => breaks(reply, autumn)) and seasons.autumn_days() == whole_autumn
  })
}

// Returns the method, path and body of each request that would license the song for March 2091.
fn Seasons.song_for_march(self) -> (Text, Text, Text) {
  match each("purchase", "booking", "license", "release", "moving", "airing", "correction") {
    "purchase" => ("POST", "/renewals/{@song.renewal}/purchase", "")
    "booking" => {
      body = json.object().put("renewal_ids", [@song.renewal][..]).finish()
      ("POST", "/campaigns/{@autumn}/booking", body)
    }
    "license" =>
      ("POST", "/licenses", studio.license_body([@song.asset], studio.months_from_first_use(7)))
    "release" => ("DELETE", "/campaigns/{@autumn}{each("", "/booking")}", "")
    "moving" => {
      path = "/campaigns/{@autumn}"
      expect @pat.put(path, campaign_body([@song.autumn()])).status() == 204
      ("PUT", path, campaign_body([flight(@song.hero, "2090-10-01", "2090-12-31")]))
    }
    "airing" => {
      _ = studio.add_license(@pat, [@song.asset], studio.months_from_first_use(1, after: 64 * 12))
      ("POST", "/airings", studio.airing_body(@song.hero, "2027-03-01"))
    }
    else => {
      airing = studio.add_airing(@pat, @song.hero, "2027-03-01")
      expect studio.book(@pat, @autumn, [@song.renewal]).status() == 204
      if each(true, false) {
        return ("DELETE", "/airings/{airing}?is_correction=true", "")
      }

      ("PUT", "/cuts/{@song.hero}?is_correction=true", cut_body([@logo]))
    }
  }
}

test "an edit that's under way doesn't take days that a producer has just been shown as cleared" {
  set_time_limit(5m)
  with_server(() => {
    seasons = add_seasons()
    Seasons { pat, dee, song, .. } = seasons
    march = "/campaigns/{add_booked(pat, [flight(song.short, "2091-03-01", "2091-03-31")])}/check"
    clip = add_licensed(pat, "Clip", studio.fixed("2090-01-01", "2090-12-31"))
    (method, path, body) = seasons.song_for_march()
    replies = simulate(only: [], () => {
      tasks.map_index(2, at => {
        if at == 0 {
          return dee.put("/cuts/{song.short}", cut_body([song.asset, clip]))
        }

        expect pat.call(method, path, body).status() < 300
        pat.get(march)
      })
    })

    (edited, shown) = (replies[0].status(), replies[1].json_at("is_cleared"))
    expect pat.get(march).json_at("is_cleared") == shown
    expect edited == if shown == "true" { 409 } else { 204 }
  })
}
