import keys
import tasks
import server/scenarios { Reply, TestClient }
import server/test_db
import ./studio {
  add_asset, add_member, bought, is_refused, months_from_first_use, renewal_body, with_server,
}

with scenarios
with Keys, KeyChecks = studio.fake_keys()

test "only a producer lists, buys and deletes a renewal" {
  with_server(() => {
    (pat, dee) = (add_member("pat", "producer"), add_member("dee", "designer"))
    license = studio.add_license(pat, [add_asset(pat, "Song")], months_from_first_use(6))
    (path, term) = ("/licenses/{license}/renewals", months_from_first_use(6, after: 6))
    id = studio.add_renewal(pat, license, term, "1200.50")

    expect dee.post(path, renewal_body(term, "1")).status() == 403
    expect dee.post("/renewals/{id}/purchase", "").status() == 403
    expect dee.delete("/renewals/{id}").status() == 403
    expect dee.get(path).json_at("items.0.price") == "1200.50"
    expect dee.get(path).json_at("items.0.is_bought") == "false"

    expect pat.post("/renewals/{id}/purchase", "").status() == 204
    expect dee.get(path).json_at("items.0.is_bought") == "true"
    expect pat.delete("/renewals/{id}?is_correction=true").status() == 204
    expect dee.get(path).int_at("items.size") == 0
  })
}

test "a renewal needs a license, and a price in whole cents" {
  with_server(() => {
    pat = add_member("pat", "producer")
    term = months_from_first_use(6)
    license = studio.add_license(pat, [add_asset(pat, "Song")], term)
    expect pat.post("/licenses/99/renewals", renewal_body(term, "1")).status() == 404
    for price in ["-1", "0.001", "1000000000.01"] {
      expect pat.post("/licenses/{license}/renewals", renewal_body(term, price)).status() == 400
    }
  })
}

// A draft that flies Hero for nine months, though its song has six from first use.
data Launch { pat: TestClient, license: Int, hero: Int, id: Int }

fn add_launch() -> Launch {
  pat = add_member("pat", "producer")
  song = add_asset(pat, "Song")
  license = studio.add_license(pat, [song], months_from_first_use(6), ["worldwide"])
  hero = studio.add_cut(pat, studio.add_ad(pat), [song])
  id = studio.add_draft(pat, [studio.flight(hero, "2090-04-01", "2090-12-31")])
  Launch { pat, license, hero, id }
}

// Lists a renewal for the song's second six months.
fn Launch.offer(self, buy_by: Str?, price: Str = "1200") -> Int {
  studio.add_renewal(@pat, @license, months_from_first_use(6, after: 6), price, buy_by)
}

// The same, with any JSON as its `buy_by`.
fn Launch.offer_raw(self, buy_by: Str) -> Reply {
  body = json.object().raw("term", months_from_first_use(6, after: 6)).put("price", 1200)
  @pat.post("/licenses/{@license}/renewals", body.raw("buy_by", buy_by).finish())
}

fn Launch.renewals(self) -> Reply { @pat.get("/licenses/{@license}/renewals") }
fn Launch.report(self) -> Reply { @pat.get("/campaigns/{@id}/check") }
fn Launch.buy(self, id: Int) -> Reply { @pat.post("/renewals/{id}/purchase", "") }
fn Launch.book(self, ids: [Int]) -> Reply { studio.book(@pat, @id, ids) }

test "a renewal's last day is listed and quoted" {
  with_server(() => {
    launch = add_launch()
    buy_by = each("2090-08-31", "9999-12-31")
    id = launch.offer(buy_by)
    expect launch.renewals().text_at("items.0.buy_by") == buy_by
    expect launch.report().text_at("quote.renewals.0.buy_by") == buy_by
    expect launch.report().json_at("quote.total") == "1200.00"

    expect launch.book([id]).status() == 204
    expect launch.report().json_at("is_cleared") == "true"
    expect launch.report().text_at("runs_out.last_day") == "2091-03-31"
  })
}

fn expect_no_last_day(launch: Launch, id: Int) {
  expect launch.renewals().json_at("items.0.buy_by") == "null"
  expect launch.report().json_at("quote.renewals.0.buy_by") == "null"
  expect launch.buy(id).status() == 204
}

test "a renewal needn't have a last day" {
  with_server(() => {
    launch = add_launch()
    id = if each(true, false) { launch.offer(none) } else { studio.added(launch.offer_raw("null")) }
    expect_no_last_day(launch, id)
  })
}

test "a last day is a date in the years 1 to 9999" {
  with_server(() => {
    launch = add_launch()
    for buy_by in [
      `"2090-02-30"`,
      `"0000-01-01"`,
      "5",
      `"10000-01-01"`,
      `"2090-08-31T00:00:00Z"`,
      `""`,
      "false",
      "[]",
    ] {
      refusal = launch.offer_raw(buy_by)
      expect refusal.status() == 400 and refusal.text_at("field") == "buy_by"
    }

    _ = launch.offer("0001-01-01")
    expect launch.renewals().text_at("items.0.buy_by") == "0001-01-01"
  })
}

const today: Str = "2027-03-01"
const yesterday: Str = "2027-02-28"

test "a check doesn't count on a renewal whose offer has ended" {
  with_server(() => {
    launch = add_launch()
    _ = launch.offer(yesterday)
    stuck = launch.report()
    expect stuck.json_at("quote.renewals") == "[]" and stuck.json_at("quote.total") == "0.00"
    for field in [
      "is_cleared_by_quote", "flights.0.is_cleared_by_quote", "flights.0.gaps.0.is_renewable",
    ] {
      expect stuck.json_at(field) == "false"
    }

    dearer = launch.offer(today, price: "1500")
    report = launch.report()
    expect report.int_at("quote.renewals.0.renewal_id") == dearer
    expect report.json_at("quote.total") == "1500.00"
    expect report.json_at("is_cleared_by_quote") == "true"
    expect launch.book([dearer]).status() == 204
  })
}

test "a break stops being renewable when the offer that would save it ends" {
  with_server(() => {
    launch = add_launch()
    _ = launch.offer(today)
    autumn = studio.add_booked(launch.pat, [studio.flight(launch.hero, "2090-09-01", "2090-12-31")])
    for is_renewable in [true, false] {
      expect launch.report().json_at("breaks")
        == "[{studio.break_json(autumn, 0, "2090-10-01", "2090-12-31", is_renewable)}]"
      scenarios.move_clock(24h)
    }
  })
}

test "the end of an offer changes no cut's windows or clocks" {
  with_server(() => {
    launch = add_launch()
    spring = studio.license_body([1], studio.fixed("2090-04-01", "2090-06-30"))
    expect launch.pat.put("/licenses/{launch.license}", spring).status() == 204
    _ = launch.offer(today)
    path = "/cuts/{launch.hero}/windows"
    before = launch.pat.get(path)
    expect before.int_at("clocks.size") == 1

    scenarios.move_clock(24h)
    expect launch.pat.get(path).body == before.body
  })
}

test "a renewal can be bought on its last day, and not after" {
  with_server(() => {
    launch = add_launch()
    (open, ended) = (launch.offer(today), launch.offer(yesterday))
    expect launch.buy(open).status() == 204
    refusal = launch.buy(ended)
    expect is_refused(refusal, "offer_ended")
    expect refusal.text_at("error") == "renewal {ended} had to be bought by {yesterday}"
    expect bought(launch.pat, launch.license) == [true, false]
    expect launch.buy(99).status() == 404
  })
}

test "an offer lasts until midnight in UTC, and a purchase outlasts it" {
  with_server(() => {
    launch = add_launch()
    ids = List.filled_by(3, _ => launch.offer(today))
    scenarios.move_clock(Clock.now().round_up(24h) - Clock.now() - 5s)
    expect launch.buy(ids[0]).status() == 204 and launch.book([ids[1]]).status() == 204
    before = launch.report().body

    scenarios.wait(5s)
    expect is_refused(launch.buy(ids[2]), "offer_ended")
    expect is_refused(launch.book(ids), "offer_ended")
    expect launch.buy(ids[1]).status() == 204 and launch.book(ids[..2]).status() == 204
    expect launch.report().body == before
  })
}

test "a producer's correction records a purchase late" {
  with_server(() => {
    launch = add_launch()
    (pat, id) = (launch.pat, launch.offer("2026-01-31"))
    path = "/renewals/{id}/purchase"
    expect add_member("dee", "designer").post("{path}?is_correction=true", "").status() == 403
    expect is_refused(pat.post("{path}?is_correction=false", ""), "offer_ended")
    expect pat.post("{path}?is_correction=true", "").status() == 204
    expect pat.get("/cuts/{launch.hero}/windows?on=2090-04-01").json_at("usable.0.windows")
      == `[{"from":"2090-04-01","to":"2091-03-31"}]`

    expect launch.buy(id).status() == 204 and launch.book([id]).status() == 204
    expect pat.post("/renewals/99/purchase?is_correction=true", "").status() == 404
  })
}

test "a booking with an offer that has ended buys and books nothing, even as a correction" {
  with_server(() => {
    launch = add_launch()
    (pat, open, term) = (launch.pat, launch.offer(none), months_from_first_use(6))
    unused = studio.add_license(pat, [add_asset(pat, "Jingle")], term)
    ended = List.filled_by(2, _ => studio.add_renewal(pat, unused, term, "5", "2026-01-31"))
    ids: List<Int> = [ended[1], open, ended[0]]

    body = json.object().put("renewal_ids", ids).finish()
    for query in ["", "?is_correction=true"] {
      refusal = pat.post("/campaigns/{launch.id}/booking{query}", body)
      expect is_refused(refusal, "offer_ended")
      expect refusal.text_at("error") == "renewal {ended[0]} had to be bought by 2026-01-31"
    }

    unknown = launch.book(ids + [99])
    expect unknown.status() == 400 and unknown.text_at("code") == "unknown_id"
    expect pat.get("/campaigns/{launch.id}").text_at("status") == "draft"
    expect bought(pat, launch.license) == [false] and bought(pat, unused) == [false, false]
  })
}

test "an offer that has ended is refused before a break is" {
  with_server(() => {
    launch = add_launch()
    _ = studio.add_booked(launch.pat, [studio.flight(launch.hero, "2091-09-01", "2091-12-31")])
    expect is_refused(launch.book([launch.offer(today)]), "breaks_booking")
    expect is_refused(launch.book([launch.offer(yesterday)]), "offer_ended")
  })
}

test "a booking that races a correction is either booked in full or refused" {
  set_time_limit(5m)
  with_server(() => {
    (launch, quinn) = (add_launch(), add_member("quinn", "producer"))
    (ended, open) = (launch.offer(yesterday), launch.offer(none))
    replies = simulate(only: [], () => {
      tasks.map_index(2, at => {
        if at == 0 { return launch.book([ended, open]) }
        quinn.post("/renewals/{ended}/purchase?is_correction=true", "")
      })
    })

    is_booked = quinn.get("/campaigns/{launch.id}").text_at("status") == "booked"
    expect if is_booked {
      replies[0].status() == 204
    } else {
      is_refused(replies[0], "offer_ended")
    }

    expect replies[1].status() == 204 and bought(quinn, launch.license) == [true, is_booked]
  })
}

test "only a producer's correction deletes a bought renewal, or its license" {
  with_server(() => {
    (launch, dee) = (add_launch(), add_member("dee", "designer"))
    _ = launch.offer(none)
    id = launch.offer(none)
    later = studio.add_renewal(launch.pat, launch.license, months_from_first_use(6, after: 12), "5")
    expect launch.buy(later).status() == 204 and launch.book([id]).status() == 204

    (path, left) = each(
      ("/renewals/{id}", `[{"from":"2090-04-01","to":"2090-09-30"}]`),
      ("/licenses/{launch.license}", `[]`),
    )
    refusal = launch.pat.delete(path)
    expect is_refused(refusal, "is_bought")
    expect refusal.text_at("error").starts_with("renewal {id} ")
    expect bought(launch.pat, launch.license) == [false, true, true]
    expect launch.report().json_at("is_cleared") == "true"

    expect dee.delete("{path}?is_correction=true").status() == 403
    expect launch.pat.delete("{path}?is_correction=true").status() == 204
    expect launch.report().json_at("flights.0.cleared") == left
  })
}

test "a renewal that isn't bought can be deleted, and so can its license" {
  with_server(() => {
    (launch, other) = (add_launch(), add_launch())
    expect other.buy(other.offer(none)).status() == 204
    id = launch.offer(none)
    expect launch.book([]).status() == 204

    path = each("/renewals/{id}", "/licenses/{launch.license}")
    expect launch.pat.delete(path).status() == 204
    expect launch.pat.delete(path).status() == 404
  })
}

test "a renewal that's bought and deleted at once is either bought or deleted" {
  set_time_limit(5m)
  with_server(() => {
    (launch, quinn) = (add_launch(), add_member("quinn", "producer"))
    id = launch.offer(none)
    path = each("/renewals/{id}", "/licenses/{launch.license}")
    replies = simulate(only: [], () => {
      tasks.map_index(2, at => if at == 0 { launch.buy(id) } else { quinn.delete(path) })
    })

    is_kept = not test_db.rows("select id::text from renewal where is_bought").is_empty()
    expect (replies[0].status(), replies[1].status())
      == if is_kept { (204, 409) } else { (404, 204) }
  })
}
