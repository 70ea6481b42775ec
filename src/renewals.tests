import keys
import tasks
import server/scenarios { Reply, TestClient }
import server/test_db
import ./songs { Song, add_song }
import ./studio {
  add_asset, add_draft, add_member, book, bought, buy, check, is_refused, months_from_first_use,
  renewal_body, with_server,
}

with scenarios
with Keys, KeyChecks = studio.fake_keys()

test "only a producer lists, buys and deletes a renewal" {
  with_server(() => {
    (pat, dee) = (add_member("pat", "producer"), add_member("dee", "designer"))
    license = studio.add_license(pat, [add_asset(pat, "Song")], months_from_first_use(6))
    (path, term) = ("/licenses/{license}/renewals", months_from_first_use(6, after: 6))
    id = studio.add_renewal(pat, license, term, "1200.50")

    expect dee.post(path, renewal_body(term, "1")).status() == 403
    expect dee.post("/renewals/{id}/purchase", "").status() == 403
    expect dee.delete("/renewals/{id}").status() == 403
    expect dee.get(path).json_at("items.0.price") == "1200.50"
    expect dee.get(path).json_at("items.0.is_bought") == "false"

    expect pat.post("/renewals/{id}/purchase", "").status() == 204
    expect dee.get(path).json_at("items.0.is_bought") == "true"
    expect pat.delete("/renewals/{id}?is_correction=true").status() == 204
    expect dee.get(path).int_at("items.size") == 0
  })
}

test "a renewal needs a license, and a price in whole cents" {
  with_server(() => {
    pat = add_member("pat", "producer")
    term = months_from_first_use(6)
    license = studio.add_license(pat, [add_asset(pat, "Song")], term)
    expect pat.post("/licenses/99/renewals", renewal_body(term, "1")).status() == 404
    for price in ["-1", "0.001", "1000000000.01"] {
      expect pat.post("/licenses/{license}/renewals", renewal_body(term, price)).status() == 400
    }
  })
}

// Tries to list another renewal for the song, with any JSON as its `buy_by`.
fn offer_raw(pat: TestClient, song: Song, buy_by: Str) -> Reply {
  body = json.object().raw("term", songs.second_six_months()).put("price", 1200)
  pat.post("/licenses/{song.license}/renewals", body.raw("buy_by", buy_by).finish())
}

test "a renewal's last day is listed and quoted" {
  with_server(() => {
    pat = add_member("pat", "producer")
    buy_by = each("2090-08-31", "9999-12-31")
    song = add_song(pat, buy_by)
    launch = add_draft(pat, [song.launch()])
    expect studio.renewals(pat, song.license).text_at("items.0.buy_by") == buy_by
    expect check(pat, launch).text_at("quote.renewals.0.buy_by") == buy_by
    expect check(pat, launch).json_at("quote.total") == "1200.00"

    expect book(pat, launch, [song.renewal]).status() == 204
    expect check(pat, launch).json_at("is_cleared") == "true"
    expect check(pat, launch).text_at("runs_out.last_day") == "2091-03-31"
  })
}

test "a renewal needn't have a last day" {
  with_server(() => {
    pat = add_member("pat", "producer")
    song = add_song(pat)
    launch = add_draft(pat, [song.launch()])
    var id = song.renewal
    is_null = each(false, true)
    if is_null {
      expect pat.delete("/renewals/{id}").status() == 204
      id = studio.added(offer_raw(pat, song, "null"))
    }

    expect studio.renewals(pat, song.license).json_at("items.0.buy_by") == "null"
    expect check(pat, launch).json_at("quote.renewals.0.buy_by") == "null"
    expect buy(pat, id).status() == 204
  })
}

test "a last day is a date in the years 1 to 9999" {
  with_server(() => {
    pat = add_member("pat", "producer")
    song = add_song(pat)
    for buy_by in [
      `"2090-02-30"`,
      `"0000-01-01"`,
      "5",
      `"10000-01-01"`,
      `"2090-08-31T00:00:00Z"`,
      `""`,
      "false",
      "[]",
    ] {
      refusal = offer_raw(pat, song, buy_by)
      expect refusal.status() == 400 and refusal.text_at("field") == "buy_by"
    }

    _ = song.add_offer(pat, "0001-01-01")
    expect studio.renewals(pat, song.license).text_at("items.1.buy_by") == "0001-01-01"
  })
}

const today: Str = "2027-03-01"
const yesterday: Str = "2027-02-28"

test "a check doesn't count on a renewal whose offer has ended" {
  with_server(() => {
    pat = add_member("pat", "producer")
    song = add_song(pat, buy_by: yesterday)
    launch = add_draft(pat, [song.launch()])
    stuck = check(pat, launch)
    expect stuck.json_at("quote.renewals") == "[]" and stuck.json_at("quote.total") == "0.00"
    for field in [
      "is_cleared_by_quote", "flights.0.is_cleared_by_quote", "flights.0.gaps.0.is_renewable",
    ] {
      expect stuck.json_at(field) == "false"
    }

    dearer = song.add_offer(pat, today, price: "1500")
    report = check(pat, launch)
    expect report.int_at("quote.renewals.0.renewal_id") == dearer
    expect report.json_at("quote.total") == "1500.00"
    expect report.json_at("is_cleared_by_quote") == "true"
    expect book(pat, launch, [dearer]).status() == 204
  })
}

test "a break stops being renewable when the offer that would save it ends" {
  with_server(() => {
    pat = add_member("pat", "producer")
    song = add_song(pat, buy_by: today)
    launch = add_draft(pat, [song.launch()])
    autumn = studio.add_booked(pat, [song.autumn()])
    for is_renewable in [true, false] {
      expect check(pat, launch).json_at("breaks")
        == "[{studio.break_json(autumn, 0, "2090-10-01", "2090-12-31", is_renewable)}]"
      scenarios.move_clock(24h)
    }
  })
}

test "the end of an offer changes no cut's windows or clocks" {
  with_server(() => {
    pat = add_member("pat", "producer")
    song = add_song(pat, buy_by: today)
    _ = add_draft(pat, [song.launch()])
    spring = studio.license_body([song.asset], studio.fixed("2090-04-01", "2090-06-30"))
    expect pat.put("/licenses/{song.license}", spring).status() == 204
    path = "/cuts/{song.short}/windows"
    before = pat.get(path)
    expect before.int_at("clocks.size") == 1

    scenarios.move_clock(24h)
    expect pat.get(path).body == before.body
  })
}

test "a renewal can be bought on its last day, and not after" {
  with_server(() => {
    pat = add_member("pat", "producer")
    song = add_song(pat, buy_by: today)
    (open, ended) = (song.renewal, song.add_offer(pat, yesterday))
    expect buy(pat, open).status() == 204
    refusal = buy(pat, ended)
    expect is_refused(refusal, "offer_ended")
    expect refusal.text_at("error") == "renewal {ended} had to be bought by {yesterday}"
    expect bought(pat, song.license) == [true, false]
    expect buy(pat, 99).status() == 404
  })
}

test "an offer lasts until midnight in UTC, and a purchase outlasts it" {
  with_server(() => {
    pat = add_member("pat", "producer")
    song = add_song(pat, buy_by: today)
    launch = add_draft(pat, [song.launch()])
    ids = [song.renewal, song.add_offer(pat, today), song.add_offer(pat, today)]
    scenarios.move_clock(Clock.now().round_up(24h) - Clock.now() - 5s)
    expect buy(pat, ids[0]).status() == 204 and book(pat, launch, [ids[1]]).status() == 204
    before = check(pat, launch).body

    scenarios.wait(5s)
    expect is_refused(buy(pat, ids[2]), "offer_ended")
    expect is_refused(book(pat, launch, ids), "offer_ended")
    expect buy(pat, ids[1]).status() == 204 and book(pat, launch, ids[..2]).status() == 204
    expect check(pat, launch).body == before
  })
}

test "a producer's correction records a purchase late" {
  with_server(() => {
    pat = add_member("pat", "producer")
    song = add_song(pat, buy_by: "2026-01-31")
    launch = add_draft(pat, [song.launch()])
    id = song.renewal
    path = "/renewals/{id}/purchase"
    expect add_member("dee", "designer").post("{path}?is_correction=true", "").status() == 403
    expect is_refused(pat.post("{path}?is_correction=false", ""), "offer_ended")
    expect pat.post("{path}?is_correction=true", "").status() == 204
    expect pat.get("/cuts/{song.short}/windows?on=2090-04-01").json_at("usable.0.windows")
      == `[{"from":"2090-04-01","to":"2091-03-31"}]`

    expect buy(pat, id).status() == 204 and book(pat, launch, [id]).status() == 204
    expect pat.post("/renewals/99/purchase?is_correction=true", "").status() == 404
  })
}

test "a booking with an offer that has ended buys and books nothing, even as a correction" {
  with_server(() => {
    pat = add_member("pat", "producer")
    song = add_song(pat)
    launch = add_draft(pat, [song.launch()])
    (open, term) = (song.renewal, months_from_first_use(6))
    unused = studio.add_license(pat, [add_asset(pat, "Jingle")], term)
    ended = List.filled_by(2, _ => studio.add_renewal(pat, unused, term, "5", "2026-01-31"))
    ids: List<Int> = [ended[1], open, ended[0]]

    body = json.object().put("renewal_ids", ids).finish()
    for query in ["", "?is_correction=true"] {
      refusal = pat.post("/campaigns/{launch}/booking{query}", body)
      expect is_refused(refusal, "offer_ended")
      expect refusal.text_at("error") == "renewal {ended[0]} had to be bought by 2026-01-31"
    }

    unknown = book(pat, launch, ids + [99])
    expect unknown.status() == 400 and unknown.text_at("code") == "unknown_id"
    expect pat.get("/campaigns/{launch}").text_at("status") == "draft"
    expect bought(pat, song.license) == [false] and bought(pat, unused) == [false, false]
  })
}

test "an offer that has ended is refused before a break is" {
  with_server(() => {
    pat = add_member("pat", "producer")
    song = add_song(pat, buy_by: today)
    launch = add_draft(pat, [song.launch()])
    _ = studio.add_booked(pat, [studio.flight(song.short, "2091-09-01", "2091-12-31")])
    expect is_refused(book(pat, launch, [song.renewal]), "breaks_booking")
    expect is_refused(book(pat, launch, [song.add_offer(pat, yesterday)]), "offer_ended")
  })
}

test "a booking that races a correction is either booked in full or refused" {
  set_time_limit(5m)
  with_server(() => {
    (pat, quinn) = (add_member("pat", "producer"), add_member("quinn", "producer"))
    song = add_song(pat, buy_by: yesterday)
    launch = add_draft(pat, [song.launch()])
    (ended, open) = (song.renewal, song.add_offer(pat))
    replies = simulate(only: [], () => {
      tasks.map_index(2, at => {
        if at == 0 { return book(pat, launch, [ended, open]) }
        quinn.post("/renewals/{ended}/purchase?is_correction=true", "")
      })
    })

    is_booked = quinn.get("/campaigns/{launch}").text_at("status") == "booked"
    expect if is_booked {
      replies[0].status() == 204
    } else {
      is_refused(replies[0], "offer_ended")
    }

    expect replies[1].status() == 204 and bought(quinn, song.license) == [true, is_booked]
  })
}

test "only a producer's correction deletes a bought renewal, or its license" {
  with_server(() => {
    (pat, dee) = (add_member("pat", "producer"), add_member("dee", "designer"))
    song = add_song(pat)
    launch = add_draft(pat, [song.launch()])
    id = song.add_offer(pat)
    later = studio.add_renewal(pat, song.license, months_from_first_use(6, after: 12), "5")
    expect buy(pat, later).status() == 204 and book(pat, launch, [id]).status() == 204

    (path, left) = each(
      ("/renewals/{id}", `[{"from":"2090-04-01","to":"2090-09-30"}]`),
      ("/licenses/{song.license}", `[]`),
    )
    refusal = pat.delete(path)
    expect is_refused(refusal, "is_bought")
    expect refusal.text_at("error").starts_with("renewal {id} ")
    expect bought(pat, song.license) == [false, true, true]
    expect check(pat, launch).json_at("is_cleared") == "true"

    expect dee.delete("{path}?is_correction=true").status() == 403
    expect pat.delete("{path}?is_correction=true").status() == 204
    expect check(pat, launch).json_at("flights.0.cleared") == left
  })
}

test "a renewal that isn't bought can be deleted, and so can its license" {
  with_server(() => {
    pat = add_member("pat", "producer")
    (song, other) = (add_song(pat), add_song(pat))
    launch = add_draft(pat, [song.launch()])
    expect buy(pat, other.renewal).status() == 204
    expect book(pat, launch, []).status() == 204

    path = each("/renewals/{song.renewal}", "/licenses/{song.license}")
    expect pat.delete(path).status() == 204
    expect pat.delete(path).status() == 404
  })
}

test "a renewal that's bought and deleted at once is either bought or deleted" {
  set_time_limit(5m)
  with_server(() => {
    (pat, quinn) = (add_member("pat", "producer"), add_member("quinn", "producer"))
    song = add_song(pat)
    id = song.renewal
    path = each("/renewals/{id}", "/licenses/{song.license}")
    replies = simulate(only: [], () => {
      tasks.map_index(2, at => if at == 0 { buy(pat, id) } else { quinn.delete(path) })
    })

    is_kept = not test_db.rows("select id::text from renewal where is_bought").is_empty()
    expect (replies[0].status(), replies[1].status())
      == if is_kept { (204, 409) } else { (404, 204) }
  })
}
