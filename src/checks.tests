import keys
import server/scenarios { kill, start }
import ./studio {
  add_ad, add_asset, add_campaign, add_cut, add_license, add_member, fixed, flight,
  months_from_first_use, with_server,
}

with scenarios
with Keys, KeyChecks = studio.fake_keys()

test "a check says which days of each flight are cleared, and why the others aren't" {
  with_server(() => {
    pat = add_member("pat", "producer")
    (song, voice) = (add_asset(pat, "Song"), add_asset(pat, "Voice", "voice"))
    cut = add_cut(pat, add_ad(pat), [song, voice])
    _ = add_license(pat, [song], fixed("2027-01-01", "2027-12-31"), ["US", "CA"])
    recording = add_license(pat, [voice], fixed("2027-01-01", "2027-06-30"))
    campaign = add_campaign(pat, [
      flight(cut, "2027-06-01", "2027-06-30"),
      flight(cut, "2027-06-01", "2027-07-01"),
      flight(cut, "2027-06-01", "2027-06-30", "CA"),
    ])

    kill()
    start([])
    report = pat.get("/campaigns/{campaign}/check")
    expect report.json_at("is_cleared") == "false"
      and report.json_at("flights.0.is_cleared") == "true"
    expect report.json_at("flights.1.cleared") == `[{"from":"2027-06-01","to":"2027-06-30"}]`
    expect report.json_at("flights.1.gaps.0.days") == `{"from":"2027-07-01","to":"2027-07-01"}`
    expect report.json_at("flights.2.cleared") == "[]"
    expect report.int_at("flights.2.gaps.size") == 1
      and report.text_at("flights.2.gaps.0.asset") == "Voice"
    expect report.text_at("runs_out.last_day") == "2027-06-30"
    expect report.int_at("runs_out.licenses.0.license_id") == recording
    expect pat.get("/campaigns/99/check").status() == 404
  })
}

test "two campaigns can't each have the same first-use term" {
  with_server(() => {
    pat = add_member("pat", "producer")
    song = add_asset(pat, "Song")
    _ = add_license(pat, [song], months_from_first_use(6))
    winter =
      add_campaign(pat, [flight(add_cut(pat, add_ad(pat), [song]), "2027-12-01", "2027-12-31")])
    path = "/campaigns/{winter}/check"
    expect pat.get(path).json_at("is_cleared") == "true"

    spring =
      add_campaign(pat, [flight(add_cut(pat, add_ad(pat), [song]), "2027-04-01", "2027-04-30")])
    expect pat.get(path).json_at("is_cleared") == "false"
    expect pat.get(path).text_at("clocks.0.day") == "2027-04-01"
    expect pat.get(path).text_at("runs_out.last_day") == "2027-09-30"

    expect pat.delete("/campaigns/{spring}").status() == 204
    expect pat.get(path).json_at("is_cleared") == "true"
  })
}

test "an alternate is offered for a flight that isn't cleared, and clears it" {
  with_server(() => {
    pat = add_member("pat", "producer")
    (hit, jingle, ad) = (add_asset(pat, "Hit"), add_asset(pat, "Jingle"), add_ad(pat))
    _ = add_license(pat, [hit], fixed("2027-01-01", "2027-06-30"))
    unused = add_license(pat, [jingle], months_from_first_use(3))
    (with_hit, with_jingle) = (add_cut(pat, ad, [hit]), add_cut(pat, ad, [jingle]))
    _ = add_cut(pat, ad, [jingle], [studio.add_scene(pat, [hit])])
    _ = add_cut(pat, add_ad(pat), [jingle])
    campaign = add_campaign(pat, [
      flight(with_hit, "2027-06-01", "2027-08-31"),
      flight(with_hit, "2027-06-01", "2027-09-01"),
    ])

    report = pat.get("/campaigns/{campaign}/check")
    expect report.int_at("flights.0.alternates.size") == 1
    expect report.int_at("flights.0.alternates.0.cut_id") == with_jingle
    expect report.int_at("flights.0.alternates.0.starts_clocks.0.license_id") == unused
    expect report.json_at("flights.1.alternates") == "[]"

    swapped = studio.campaign_body([flight(with_jingle, "2027-06-01", "2027-08-31")])
    expect pat.put("/campaigns/{campaign}", swapped).status() == 204
    expect pat.get("/campaigns/{campaign}/check").json_at("is_cleared") == "true"
  })
}
