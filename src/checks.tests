import keys
import server/scenarios { kill, start }
import ./studio {
  add_ad, add_asset, add_booked, add_cut, add_license, add_member, fixed, flight,
  months_from_first_use, with_server,
}

with scenarios
with Keys, KeyChecks = studio.fake_keys()

test "a check says which days of each flight are cleared, and why the others aren't" {
  with_server(() => {
    pat = add_member("pat", "producer")
    (song, voice) = (add_asset(pat, "Song"), add_asset(pat, "Voice", "voice"))
    cut = add_cut(pat, add_ad(pat), [song, voice])
    _ = add_license(pat, [song], fixed("2027-01-01", "2027-12-31"), ["US", "CA"])
    recording = add_license(pat, [voice], fixed("2027-01-01", "2027-06-30"))
    campaign = add_booked(pat, [
      flight(cut, "2027-06-01", "2027-06-30"),
      flight(cut, "2027-06-01", "2027-07-01"),
      flight(cut, "2027-06-01", "2027-06-30", "CA"),
    ])

    kill()
    start([])
    report = pat.get("/campaigns/{campaign}/check")
    expect report.json_at("is_cleared") == "false"
      and report.json_at("flights.0.is_cleared") == "true"
    expect report.json_at("flights.1.cleared") == `[{"from":"2027-06-01","to":"2027-06-30"}]`
    expect report.json_at("flights.1.gaps.0.days") == `{"from":"2027-07-01","to":"2027-07-01"}`
    expect report.json_at("flights.2.cleared") == "[]"
    expect report.int_at("flights.2.gaps.size") == 1
      and report.int_at("flights.2.gaps.0.asset_id") == voice
    expect report.json_at("assets.1") == "\{\"id\":{voice},\"name\":\"Voice\"}"
    expect report.text_at("runs_out.last_day") == "2027-06-30"
    expect report.int_at("runs_out.licenses.0.license_id") == recording
    expect report.text_at("runs_out.licenses.0.asset") == "Voice"
    expect pat.get("/campaigns/99/check").status() == 404
  })
}

test "two campaigns can't each have the same first-use term" {
  with_server(() => {
    pat = add_member("pat", "producer")
    song = add_asset(pat, "Song")
    _ = add_license(pat, [song], months_from_first_use(6))
    winter =
      studio.add_draft(pat, [flight(add_cut(pat, add_ad(pat), [song]), "2027-12-01", "2027-12-31")])
    path = "/campaigns/{winter}/check"
    expect pat.get(path).json_at("is_cleared") == "true"

    spring =
      add_booked(pat, [flight(add_cut(pat, add_ad(pat), [song]), "2027-04-01", "2027-04-30")])
    expect studio.book(pat, winter).status() == 204
    expect pat.get(path).json_at("is_cleared") == "false"
    expect pat.get(path).text_at("clocks.0.day") == "2027-04-01"
    expect pat.get(path).text_at("runs_out.last_day") == "2027-09-30"

    expect pat.delete("/campaigns/{spring}").status() == 204
    expect pat.get(path).json_at("is_cleared") == "true"
  })
}

test "a clock names the campaign whose plan started it, even ahead of a later airing" {
  with_server(() => {
    pat = add_member("pat", "producer")
    song = studio.add_licensed(pat, "Song", months_from_first_use(6))
    cut = add_cut(pat, add_ad(pat), [song])
    other = add_cut(pat, add_ad(pat), [song])
    slipped =
      [each(cut, other), cut].map(id => add_booked(pat, [flight(id, "2026-06-01", "2026-06-30")]))
    _ = studio.add_airing(pat, cut, "2026-12-01")
    current = add_booked(pat, [flight(cut, "2026-12-01", "2027-03-31")])
    path = "/campaigns/{current}/check"

    for campaign in slipped {
      report = pat.get(path)
      expect report.text_at("runs_out.last_day") == "2026-11-30"
      expect report.text_at("clocks.0.by") == "plan"
      expect report.int_at("clocks.0.campaign_id") == campaign
      expect pat.delete("/campaigns/{campaign}?is_correction=true").status() == 204
    }

    put_right = pat.get(path)
    expect put_right.json_at("is_cleared") == "true"
    expect put_right.text_at("runs_out.last_day") == "2027-05-31"
    expect put_right.text_at("clocks.0.by") == "airing"
    expect put_right.json_at("clocks.0.campaign_id") == "null"
  })
}

test "an alternate is offered for a flight that isn't cleared, and clears it" {
  with_server(() => {
    pat = add_member("pat", "producer")
    (hit, jingle, ad) = (add_asset(pat, "Hit"), add_asset(pat, "Jingle"), add_ad(pat))
    _ = add_license(pat, [hit], fixed("2027-01-01", "2027-06-30"))
    unused = add_license(pat, [jingle], months_from_first_use(3))
    (with_hit, with_jingle) = (add_cut(pat, ad, [hit]), add_cut(pat, ad, [jingle]))
    _ = add_cut(pat, ad, [jingle], [studio.add_scene(pat, [hit])])
    _ = add_cut(pat, add_ad(pat), [jingle])
    campaign = add_booked(pat, [
      flight(with_hit, "2027-06-01", "2027-08-31"),
      flight(with_hit, "2027-06-01", "2027-09-01"),
    ])

    report = pat.get("/campaigns/{campaign}/check")
    expect report.int_at("flights.0.alternates.size") == 1
    expect report.int_at("flights.0.alternates.0.cut_id") == with_jingle
    expect report.int_at("flights.0.alternates.0.starts_clocks.0") == unused
    expect report.json_at("flights.1.alternates") == "[]"

    swapped = studio.campaign_body([flight(with_jingle, "2027-06-01", "2027-08-31")])
    expect pat.put("/campaigns/{campaign}", swapped).status() == 204
    expect pat.get("/campaigns/{campaign}/check").json_at("is_cleared") == "true"
  })
}

test "a shared renewal is quoted once, and buying it clears the flights that it was quoted for" {
  with_server(() => {
    pat = add_member("pat", "producer")
    (sea, sky, ad) =
      (add_asset(pat, "Sea", "footage"), add_asset(pat, "Sky", "footage"), add_ad(pat))
    package = add_license(pat, [sea, sky], months_from_first_use(1), ["US", "CA"])
    renewal = studio.add_renewal(pat, package, months_from_first_use(2, after: 1), "800.50")
    _ = studio.add_renewal(pat, package, months_from_first_use(11, after: 1), "2000")
    (long, short) = (add_cut(pat, ad, [sea, sky]), add_cut(pat, ad, [sky]))
    campaign = add_booked(pat, [
      flight(long, "2027-04-01", "2027-06-30"),
      flight(short, "2027-05-01", "2027-06-30", "CA"),
      flight(short, "2027-05-01", "2027-12-31", "FR"),
    ])

    path = "/campaigns/{campaign}/check"
    before = pat.get(path)
    expect before.json_at("quote.total") == "800.50" and before.int_at("quote.renewals.size") == 1
    expect before.int_at("quote.renewals.0.renewal_id") == renewal
    expect before.json_at("quote.renewals.0.days") == `{"from":"2027-05-01","to":"2027-06-30"}`
    expect before.json_at("is_cleared_by_quote") == "false"

    expect pat.post("/renewals/{renewal}/purchase", "").status() == 204
    after = pat.get(path)
    expect after.json_at("quote.total") == "0.00"
    for at, is_renewable in ["true", "true", "false"] {
      expect before.json_at("flights.{at}.is_cleared") == "false"
      expect before.json_at("flights.{at}.gaps.0.is_renewable") == is_renewable
      expect before.json_at("flights.{at}.is_cleared_by_quote") == is_renewable
      expect after.json_at("flights.{at}.is_cleared") == is_renewable
    }
  })
}

test "a campaign and an airing may be at the very ends of the calendar" {
  with_server(() => {
    pat = add_member("pat", "producer")
    song = add_asset(pat, "Song")
    cut = add_cut(pat, add_ad(pat), [song])
    license = add_license(pat, [song], months_from_first_use(100_000))
    _ = studio.add_renewal(
      pat,
      license,
      months_from_first_use(100_000, after: 100_000),
      "1000000000",
    )
    campaign = add_booked(pat, [flight(cut, "0001-01-02", "9999-12-31")])
    _ = studio.add_airing(pat, cut, "0001-01-01")

    report = pat.get("/campaigns/{campaign}/check")
    expect report.text_at("clocks.0.day") == "0001-01-01"
    expect report.json_at("flights.0.cleared") == `[{"from":"0001-01-02","to":"8334-04-30"}]`
    expect report.json_at("quote.renewals.0.days") == `{"from":"8334-05-01","to":null}`
    expect report.json_at("quote.total") == "1000000000.00"

    // Postgres has no year 0.
    too_early = studio.campaign_body([flight(cut, "0000-02-29", "9999-12-31")])
    expect pat.post("/campaigns", too_early).status() == 400
    expect pat.post("/airings", studio.airing_body(cut, "0000-01-01")).status() == 400
  })
}
