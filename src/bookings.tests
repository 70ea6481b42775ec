import json
import keys
import tasks
import server/scenarios { Reply, TestClient }
import ./songs { Song, add_song }
import ./studio {
  add_asset, add_booked, add_draft, add_member, break_json, check, flight, is_refused, statuses,
  with_server,
}

with scenarios
with Keys, KeyChecks = studio.fake_keys()

fn is_renewed(pat: TestClient, song: Song) -> Bool { studio.bought(pat, song.license)[0] }

test "a campaign is a draft until a producer books it, and again once it's released" {
  with_server(() => {
    (pat, dee) = (add_member("pat", "producer"), add_member("dee", "designer"))
    song = add_song(pat)
    (autumn, teaser) = (add_draft(pat, [song.autumn()]), add_draft(pat, [song.teaser()]))
    path = "/campaigns/{autumn}"
    expect dee.post("{path}/booking", `{}`).status() == 403
    expect dee.get(path).text_at("status") == "draft"

    for _ in 0..2 { expect pat.post("{path}/booking", `{}`).status() == 204 }
    expect dee.delete("{path}/booking").status() == 403
    for id in [autumn, teaser] {
      expect pat.put("/campaigns/{id}", studio.campaign_body([song.autumn()])).status() == 204
    }

    expect dee.get(path).text_at("status") == "booked"
    expect statuses(dee) == [(autumn, "booked"), (teaser, "draft")]
    expect statuses(dee, "status=booked") == [(autumn, "booked")]
    expect statuses(dee, "status=draft") == [(teaser, "draft")]
    expect dee.get("/campaigns?status=aired").status() == 400

    for _ in 0..2 { expect pat.delete("{path}/booking").status() == 204 }
    expect dee.get(path).text_at("status") == "draft"
    expect studio.book(pat, 99, [99]).status() == 404
    expect pat.delete("/campaigns/99/booking").status() == 404
  })
}

test "a booking buys all of its renewals or none, and they stay bought" {
  with_server(() => {
    pat = add_member("pat", "producer")
    (song, other) = (add_song(pat), add_song(pat))
    autumn = add_draft(pat, [song.autumn()])

    refusal = studio.book(pat, autumn, [song.renewal, 99])
    expect refusal.status() == 400 and refusal.text_at("code") == "unknown_id"
    expect not is_renewed(pat, song) and statuses(pat) == [(autumn, "draft")]

    expect studio.book(pat, autumn, [song.renewal, song.renewal]).status() == 204
    expect is_renewed(pat, song) and not is_renewed(pat, other)
    expect studio.book(pat, autumn, [song.renewal, other.renewal]).status() == 204
    expect pat.delete("/campaigns/{autumn}/booking").status() == 204
    expect is_renewed(pat, song) and is_renewed(pat, other)
  })
}

test "a draft starts a clock in its own check, and nowhere else" {
  with_server(() => {
    pat = add_member("pat", "producer")
    song = add_song(pat)
    (autumn, rival) = (add_booked(pat, [song.autumn()]), add_draft(pat, [song.autumn()]))
    paths = ["/campaigns/{autumn}/check", "/campaigns/{rival}/check", "/cuts/{song.short}/windows"]
    before = paths.map(path => pat.get(path).body)

    teaser = add_draft(pat, [song.teaser()])
    expect paths.map(path => pat.get(path).body) == before
    expect check(pat, autumn).json_at("is_cleared") == "true"
    expect check(pat, autumn).text_at("runs_out.last_day") == "2091-02-28"
    expect pat.delete("/cuts/{song.short}").status() == 409

    own = check(pat, teaser)
    expect own.json_at("is_cleared") == "true" and own.text_at("clocks.0.day") == "2090-05-01"
    expect own.text_at("clocks.0.by") == "plan" and own.int_at("clocks.0.campaign_id") == teaser

    long_ago = studio.campaign_body([flight(song.short, "2026-01-01", "2026-01-31")])
    expect pat.put("/campaigns/{teaser}", long_ago).status() == 204
    expect paths.map(path => pat.get(path).body) == before
    expect pat.delete("/campaigns/{teaser}").status() == 204
    expect paths.map(path => pat.get(path).body) == before
  })
}

test "a booked flight that has begun stays, and locks its cut, until it's corrected" {
  with_server(() => {
    (pat, dee) = (add_member("pat", "producer"), add_member("dee", "designer"))
    song = add_song(pat)
    id = add_draft(pat, [flight(song.short, "2026-01-01", "2026-03-31")])
    (path, cut) = ("/campaigns/{id}", "/cuts/{song.short}")
    expect dee.put(cut, studio.cut_body([add_asset(dee, "Jingle")])).status() == 204

    expect studio.book(pat, id).status() == 204
    recut = studio.cut_body([add_asset(dee, "Anthem")])
    expect is_refused(dee.put(cut, recut), "has_aired")
    expect is_refused(pat.delete(path), "has_aired")
    expect is_refused(pat.delete("{path}/booking"), "has_aired")
    for changed in [
      flight(song.short, "2026-01-02", "2026-03-31"),
      flight(song.short, "2025-12-31", "2026-03-31"),
      flight(song.hero, "2026-01-01", "2026-03-31"),
      flight(song.short, "2026-01-01", "2026-03-31", territory: "CA"),
      flight(song.short, "2026-01-01", "2026-03-31", medium: "radio"),
    ] {
      expect is_refused(pat.put(path, studio.campaign_body([changed])), "has_aired")
    }

    shortened = [song.autumn(), flight(song.short, "2026-01-01", "2026-02-28")]
    expect pat.put(path, studio.campaign_body(shortened)).status() == 204
    expect dee.delete("{path}/booking?is_correction=true").status() == 403
    expect pat.delete("{path}/booking?is_correction=true").status() == 204
    expect dee.put(cut, recut).status() == 204
    expect pat.delete("{path}/booking").status() == 204
  })
}

test "a draft's breaks are in order of campaign, flight and day" {
  with_server(() => {
    pat = add_member("pat", "producer")
    song = add_song(pat)
    first = add_booked(pat, [
      flight(song.hero, "2090-10-01", "2090-10-31"),
      song.autumn(),
      flight(song.short, "2090-11-01", "2090-11-01", "CA"),
    ])
    second = add_draft(pat, [flight(song.short, "2090-10-01", "2090-11-02")])
    fortnight = studio.add_renewal(pat, song.license, studio.fixed("2090-11-17", "2090-11-30"), "5")
    expect studio.book(pat, second, [fortnight]).status() == 204
    _ = add_draft(pat, [song.autumn()])

    expected = [
      break_json(first, 1, "2090-11-01", "2090-11-16", true),
      break_json(first, 1, "2090-12-01", "2090-12-31", true),
      break_json(first, 2, "2090-11-01", "2090-11-01", true),
      break_json(second, 0, "2090-11-01", "2090-11-02", true),
    ]
    expect check(pat, add_draft(pat, [song.teaser()])).json_at("breaks") == "[{expected.join(",")}]"
    expect check(pat, first).json_at("breaks") == "[]"
  })
}

fn quoted(report: Reply) -> (List<Int>, Text) {
  lines = json.parse(report.json_at("quote.renewals"))
  (lines.root().items().map(line => line.at("renewal_id").int()), report.json_at("quote.total"))
}

test "a draft is quoted for what it would break, and a renewal that it needs too is counted once" {
  with_server(() => {
    pat = add_member("pat", "producer")
    song = add_song(pat)
    (autumn, teaser) = (add_booked(pat, [song.autumn()]), add_draft(pat, [song.teaser()]))
    brief = check(pat, teaser)
    expect brief.json_at("is_cleared") == "true" and quoted(brief) == ([song.renewal], "1200.00")
    expect brief.json_at("breaks") == "[{break_json(autumn, 0, "2090-11-01", "2090-12-31", true)}]"

    longer = studio.campaign_body([song.teaser("2090-11-30")])
    expect pat.put("/campaigns/{teaser}", longer).status() == 204
    extended = check(pat, teaser)
    expect extended.json_at("is_cleared") == "false" and quoted(extended) == quoted(brief)

    expect pat.delete("/renewals/{song.renewal}").status() == 204
    stuck = check(pat, teaser)
    expect stuck.json_at("breaks") == "[{break_json(autumn, 0, "2090-11-01", "2090-12-31", false)}]"
    expect quoted(stuck) == ([], "0.00")
  })
}

test "a booking that would break another is refused, unless it buys the renewal" {
  with_server(() => {
    (pat, dee) = (add_member("pat", "producer"), add_member("dee", "designer"))
    (song, other) = (add_song(pat), add_song(pat))
    (autumn, teaser) = (add_booked(pat, [song.autumn()]), add_draft(pat, [song.teaser()]))
    expect studio.book(dee, teaser).status() == 403
    expect is_refused(pat.post("/campaigns/{teaser}/booking", `{}`), "breaks_booking")
    expect is_refused(studio.book(pat, teaser, [other.renewal]), "breaks_booking")
    expect studio.book(pat, teaser, [99]).text_at("code") == "unknown_id"
    expect not is_renewed(pat, other) and statuses(pat, "status=draft") == [(teaser, "draft")]

    expect studio.book(pat, teaser, [song.renewal]).status() == 204
    for report in [check(pat, autumn), check(pat, teaser)] {
      expect report.json_at("is_cleared") == "true" and report.json_at("breaks") == "[]"
      expect report.text_at("runs_out.last_day") == "2091-04-30"
    }

    expect pat.delete("/campaigns/{teaser}/booking").status() == 204
    expect is_renewed(pat, song) and check(pat, autumn).text_at("runs_out.last_day") == "2091-08-31"
  })
}

test "a refusal names the lowest campaign that would lose a day" {
  with_server(() => {
    pat = add_member("pat", "producer")
    song = add_song(pat)
    _ = add_booked(pat, [song.autumn(to: "2090-10-31")])
    lowest = add_booked(pat, [song.autumn()])
    _ = add_booked(pat, [flight(song.short, "2090-11-01", "2090-11-01"), song.autumn()])
    expect studio.book(pat, add_draft(pat, [song.teaser()])).text_at("error")
      == "campaign {lowest} would lose a cleared day"
  })
}

test "a campaign that isn't cleared only holds the days that it has" {
  with_server(() => {
    pat = add_member("pat", "producer")
    song = add_song(pat)
    autumn = add_booked(pat, [song.autumn(to: "2091-06-30")])
    teaser = add_draft(pat, [song.teaser()])
    expect check(pat, teaser).json_at("breaks")
      == "[{break_json(autumn, 0, "2090-11-01", "2091-02-28", true)}]"

    expect studio.book(pat, teaser, [song.renewal]).status() == 204
    expect check(pat, autumn).json_at("flights.0.cleared")
      == `[{"from":"2090-09-01","to":"2091-04-30"}]`
  })
}

test "a booked campaign can't be moved so that it breaks another, though an airing can break one" {
  with_server(() => {
    pat = add_member("pat", "producer")
    song = add_song(pat)
    autumn = add_booked(pat, [song.autumn()])
    path = "/campaigns/{add_booked(pat, [flight(song.short, "2090-10-01", "2090-10-31")])}"
    july = flight(song.short, "2090-07-01", "2090-10-31")
    expect pat.put(path, studio.campaign_body([july])).status() == 204

    june = studio.campaign_body([flight(song.short, "2090-06-30", "2090-10-31")])
    expect is_refused(pat.put(path, june), "breaks_booking")
    expect is_refused(pat.put("{path}?is_correction=true", june), "breaks_booking")
    expect pat.get(path).json_at("flights") == "[{july}]"

    _ = studio.add_airing(pat, song.short, "2026-01-01")
    expect check(pat, autumn).json_at("is_cleared") == "false"
  })
}

test "a booked campaign may take days from its own flights" {
  with_server(() => {
    pat = add_member("pat", "producer")
    song = add_song(pat)
    autumn = add_booked(pat, [song.autumn()])
    both = studio.campaign_body([song.autumn(), song.teaser()])
    expect pat.put("/campaigns/{autumn}", both).status() == 204
  })
}

test "dropping the flight that started a clock can break another, but releasing isn't refused" {
  with_server(() => {
    pat = add_member("pat", "producer")
    (song, other) = (add_song(pat), add_song(pat))
    second_half = studio.license_body([song.asset], songs.second_six_months())
    expect pat.put("/licenses/{song.license}", second_half).status() == 204
    path = "/campaigns/{add_booked(pat, [flight(song.short, "2027-01-01", "2027-01-31")])}"
    summer = add_booked(pat, [flight(song.hero, "2027-07-01", "2027-07-31")])

    swapped = studio.campaign_body([other.teaser()])
    expect is_refused(pat.put(path, swapped), "has_aired")
    expect is_refused(pat.put("{path}?is_correction=true", swapped), "breaks_booking")
    expect pat.delete("{path}{each("", "/booking")}?is_correction=true").status() == 204
    expect check(pat, summer).json_at("flights.0.cleared") == "[]"
  })
}

// Two of these with their songs swapped are each cleared alone, and each would break the other.
fn january_and_december(first: Song, last: Song) -> List<Text> {
  [flight(first.short, "2090-01-01", "2090-01-31"), flight(last.short, "2090-12-01", "2090-12-31")]
}

test "of two producers who would break each other's campaigns at once, one is refused" {
  set_time_limit(5m)
  with_server(() => {
    producers = [add_member("pat", "producer"), add_member("quinn", "producer")]
    pat = producers[0]
    (song, other, spare) = (add_song(pat), add_song(pat), add_song(pat))
    plans = [january_and_december(song, other), january_and_december(other, song)]

    // Each either books a draft, or puts its flights in a campaign that's booked.
    is_draft = each([true, true], [true, false], [false, false])
    ids = List.filled_by(2, at => {
      if is_draft[at] { add_draft(pat, plans[at]) } else { add_booked(pat, [spare.teaser()]) }
    })

    for report in ids.map(id => check(pat, id)) {
      expect report.json_at("is_cleared") == "true" and report.json_at("breaks") == "[]"
    }

    replies = simulate(only: [], () => {
      tasks.map_index(2, at => {
        if is_draft[at] { return studio.book(producers[at], ids[at]) }
        producers[at].put("/campaigns/{ids[at]}", studio.campaign_body(plans[at]))
      })
    })

    expect replies.count(reply => reply.status() == 204) == 1
    expect replies.count(reply => is_refused(reply, "breaks_booking")) == 1
    expect statuses(pat, "status=booked")
      .all(((id, _)) => check(pat, id).json_at("is_cleared") == "true")
  })
}

test "a draft that's changed while it's being booked breaks nothing" {
  set_time_limit(5m)
  with_server(() => {
    (pat, quinn) = (add_member("pat", "producer"), add_member("quinn", "producer"))
    song = add_song(pat)
    (autumn, draft) = (add_booked(pat, [song.autumn()]), add_draft(pat, [song.autumn()]))
    replies = simulate(only: [], () => {
      tasks.map_index(2, at => {
        if at == 0 { return studio.book(pat, draft) }
        quinn.put("/campaigns/{draft}", studio.campaign_body([song.teaser()]))
      })
    })

    expect replies.map(reply => reply.status()).sorted() == [204, 409]
    expect check(pat, autumn).json_at("is_cleared") == "true"
  })
}
