import keys
import server/scenarios
import ./studio {
  add_ad, add_airing, add_asset, add_cut, add_license, add_member, add_scene, fixed,
  months_from_first_use, with_server,
}

with scenarios
with Keys, KeyChecks = studio.fake_keys()

test "an ingredient deep in a reused scene limits where and when a cut is shown" {
  with_server(() => {
    pat = add_member("pat", "producer")
    (song, font) = (add_asset(pat, "Song"), add_asset(pat, "Font", "lettering"))
    logo = add_scene(pat, [font])
    cut = add_cut(pat, add_ad(pat), [song], [add_scene(pat, [], [logo]), logo])
    _ = add_license(
      pat,
      [song],
      `{"type":"perpetual","from":"2027-02-01"}`,
      ["worldwide"],
      ["tv", "online"],
    )
    expect pat.get("/cuts/{cut}/windows").json_at("usable") == "[]"

    lettering = add_license(pat, [font], fixed("2027-01-01", "2027-06-30"), ["US", "CA"])
    answer = pat.get("/cuts/{cut}/windows")
    expect answer.int_at("usable.size") == 1 and answer.int_at("ingredients.size") == 2
    expect answer.json_at("usable.0.territories") == `["CA","US"]`
    expect answer.json_at("usable.0.media") == `["tv"]`
    expect answer.json_at("usable.0.windows") == `[{"from":"2027-02-01","to":"2027-06-30"}]`
    expect answer.int_at("usable.0.runs_out.licenses.0.license_id") == lettering

    _ = add_license(pat, [font], `{"type":"perpetual","from":"2027-07-01"}`)
    in_us = pat.get("/cuts/{cut}/windows?territory=US&medium=tv")
    expect in_us.json_at("usable.0.windows") == `[{"from":"2027-02-01","to":null}]`
    expect in_us.json_at("usable.0.runs_out") == "null" and in_us.int_at("usable.size") == 1
    expect pat.get("/cuts/{cut}/windows?territory=UK").status() == 400
    expect pat.get("/cuts/{logo}/windows").status() == 404
  })
}

test "a first-use clock starts with the earliest airing of any cut that uses the license" {
  with_server(() => {
    pat = add_member("pat", "producer")
    (song, b_side, voice) =
      (add_asset(pat, "Song"), add_asset(pat, "B side"), add_asset(pat, "Voice", "voice"))
    _ = add_license(pat, [song, b_side], months_from_first_use(6))
    cut = add_cut(pat, add_ad(pat), [song])
    teaser = add_cut(pat, add_ad(pat), [], [add_scene(pat, [], [add_scene(pat, [b_side])])])
    path = "/cuts/{cut}/windows?on=2027-05-01"

    _ = add_airing(pat, add_cut(pat, add_ad(pat), [voice]), "2026-01-01")
    expect pat.get(path).text_at("usable.0.windows.0.to") == "2027-10-31"
    expect pat.get(path).text_at("clocks.0.by") == "supposition"
    expect pat.get("/cuts/{cut}/windows").text_at("clocks.0.day") == "2027-03-01"

    _ = studio.add_booked(pat, [studio.flight(teaser, "2027-04-01", "2027-04-02")])
    expect pat.get(path).text_at("usable.0.windows.0.to") == "2027-09-30"
    expect pat.get(path).text_at("clocks.0.by") == "plan"

    // The earliest is of another ad, in a territory that isn't licensed, and isn't entered first.
    _ = add_airing(pat, cut, "2027-02-20")
    earliest = add_airing(pat, teaser, "2027-01-10", "FR")
    _ = add_airing(pat, teaser, "2027-02-25")
    expect pat.get(path).json_at("usable.0.windows") == `[{"from":"2027-01-10","to":"2027-07-09"}]`
    expect pat.get(path).text_at("clocks.0.by") == "airing"

    expect pat.delete("/airings/{earliest}?is_correction=true").status() == 204
    expect pat.get(path).text_at("clocks.0.day") == "2027-02-20"
  })
}

test "a license that ends before a cut's first window isn't the one that runs out" {
  with_server(() => {
    pat = add_member("pat", "producer")
    (song, voice) = (add_asset(pat, "Song"), add_asset(pat, "Voice", "voice"))
    cut = add_cut(pat, add_ad(pat), [song, voice])
    _ = add_license(pat, [song], fixed("2027-01-01", "2027-03-31"))
    _ = add_license(pat, [song], fixed("2027-06-01", "2027-12-31"))
    recording = add_license(pat, [voice], fixed("2027-07-01", "2027-09-30"))

    for on in ["2026-12-01", "2027-03-01", "2027-05-01", "2027-06-15", "2027-08-01"] {
      answer = pat.get("/cuts/{cut}/windows?on={on}")
      expect answer.json_at("usable.0.windows") == `[{"from":"2027-07-01","to":"2027-09-30"}]`
      expect answer.text_at("usable.0.runs_out.last_day") == "2027-09-30"
      expect answer.int_at("usable.0.runs_out.licenses.0.license_id") == recording

      campaign = studio.add_booked(pat, [studio.flight(cut, on, "2027-12-31")])
      expect pat.get("/campaigns/{campaign}/check").json_at("runs_out")
        == answer.json_at("usable.0.runs_out")
    }
  })
}

test "an unaired cut is supposed to start on its first possible day" {
  with_server(() => {
    pat = add_member("pat", "producer")
    song = studio.add_licensed(pat, "Song", months_from_first_use(6))
    voice = studio.add_licensed(pat, "Voice", fixed("2090-01-01", "2090-12-31"))
    path = "/cuts/{add_cut(pat, add_ad(pat), [song, voice])}/windows"

    answer = pat.get(path)
    expect answer.json_at("usable.0.windows") == `[{"from":"2090-01-01","to":"2090-06-30"}]`
    expect answer.text_at("on") == "2090-01-01" and answer.text_at("clocks.0.day") == "2090-01-01"
    expect answer.text_at("clocks.0.by") == "supposition"
    expect answer.json_at("clocks.0.campaign_id") == "null"
    expect pat.get("{path}?on=2080-01-01").json_at("usable") == "[]"

    no_clock = pat.get("/cuts/{add_cut(pat, add_ad(pat), [voice])}/windows")
    expect no_clock.text_at("on") == "2027-03-01"
    expect no_clock.json_at("usable.0.windows") == `[{"from":"2090-01-01","to":"2090-12-31"}]`
  })
}

test "the first possible day is that of the markets that are asked about" {
  with_server(() => {
    pat = add_member("pat", "producer")
    song = studio.add_licensed(pat, "Song", months_from_first_use(6))
    voice = add_asset(pat, "Voice", "voice")
    _ = add_license(pat, [voice], fixed("2090-01-01", "2090-12-31"), ["US"])
    _ = add_license(pat, [voice], fixed("2090-09-01", "2091-12-31"), ["GB"])
    path = "/cuts/{add_cut(pat, add_ad(pat), [song, voice])}/windows"

    anywhere = pat.get(path)
    expect anywhere.text_at("on") == "2090-01-01" and anywhere.int_at("usable.size") == 1
    expect anywhere.json_at("usable.0.territories") == `["US"]`

    in_gb = pat.get("{path}?territory=GB")
    expect in_gb.text_at("on") == "2090-09-01"
    expect in_gb.json_at("usable.0.windows") == `[{"from":"2090-09-01","to":"2091-02-28"}]`

    for query in ["territory=DE", "medium=radio"] {
      unlicensed = pat.get("{path}?{query}")
      expect unlicensed.text_at("on") == "2027-03-01" and unlicensed.json_at("usable") == "[]"
    }
  })
}

test "another cut's plan can start the clock before the first possible day" {
  with_server(() => {
    pat = add_member("pat", "producer")
    song = studio.add_licensed(pat, "Song", months_from_first_use(6))
    voice = studio.add_licensed(pat, "Voice", fixed("2090-01-01", "2090-12-31"))
    path = "/cuts/{add_cut(pat, add_ad(pat), [song, voice])}/windows"
    other = add_cut(pat, add_ad(pat), [song])
    campaign = studio.add_booked(pat, [studio.flight(other, "2089-10-01", "2089-10-31")])

    answer = pat.get(path)
    expect answer.text_at("on") == "2090-01-01"
    expect answer.json_at("usable.0.windows") == `[{"from":"2090-01-01","to":"2090-03-31"}]`
    expect answer.text_at("clocks.0.day") == "2089-10-01"
      and answer.text_at("clocks.0.by") == "plan"
    expect answer.int_at("clocks.0.campaign_id") == campaign

    moved = studio.campaign_body([studio.flight(other, "2089-01-01", "2089-01-31")])
    expect pat.put("/campaigns/{campaign}", moved).status() == 204
    too_late = pat.get(path)
    expect too_late.text_at("on") == "2027-03-01" and too_late.json_at("usable") == "[]"
  })
}
