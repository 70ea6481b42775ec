import keys
import tasks
import server/scenarios
import ./studio {
  add_ad, add_asset, add_campaign, add_cut, add_licensed, add_member, add_scene, campaign_body,
  cut_body, flight, with_server,
}

with scenarios
with Keys, KeyChecks = studio.fake_keys()

test "a song can't be taken out of a cut that has flown, except by a producer's correction" {
  with_server(() => {
    (pat, dee) = (add_member("pat", "producer"), add_member("dee", "designer"))
    song = add_licensed(pat, "Song", studio.months_from_first_use(6))
    logo = add_licensed(pat, "Logo", `{"type":"perpetual","from":"2000-01-01"}`)
    inner = add_scene(dee, [song])
    outer = add_scene(dee, [], [inner])
    (hero, short) = (add_cut(dee, add_ad(dee), [logo], [outer]), add_cut(dee, add_ad(dee), [song]))
    _ = add_campaign(pat, [flight(hero, "2026-01-01", "2026-03-31")])
    later = add_campaign(pat, [flight(short, "2090-01-01", "2090-03-31")])

    swapped = studio.contents([logo]).finish()
    for member in [dee, pat] {
      for (path, body) in [("/cuts/{hero}", cut_body([logo])), ("/scenes/{inner}", swapped)] {
        refusal = member.put(path, body)
        expect refusal.status() == 409 and refusal.text_at("code") == "has_aired"
      }
    }

    renamed = cut_body([logo], [outer]).replace("Untitled", "Hero")
    expect dee.put("/cuts/{hero}", renamed).status() == 204
    before = pat.get("/campaigns/{later}/check")
    expect before.json_at("is_cleared") == "false"
    expect before.text_at("runs_out.last_day") == "2026-06-30"

    expect dee.put("/scenes/{inner}?is_correction=true", swapped).status() == 403
    expect pat.put("/scenes/{inner}?is_correction=true", swapped).status() == 204
    after = pat.get("/campaigns/{later}/check")
    expect after.json_at("is_cleared") == "true"
    expect after.text_at("runs_out.last_day") == "2090-06-30"
  })
}

test "a flight that starts today locks its cut, until it's moved or deleted" {
  with_server(() => {
    (pat, dee) = (add_member("pat", "producer"), add_member("dee", "designer"))
    cut = add_cut(dee, add_ad(dee), [add_asset(dee, "Song")])
    campaign = add_campaign(pat, [flight(cut, "2027-03-01", "2027-03-31")])
    changed = cut_body([add_asset(dee, "Jingle")])
    expect dee.put("/cuts/{cut}", changed).status() == 409

    correction = "/campaigns/{campaign}?is_correction=true"
    lifted = if each(true, false) {
      pat.put(correction, campaign_body([flight(cut, "2027-03-04", "2027-03-31")]))
    } else {
      pat.delete(correction)
    }

    expect lifted.status() == 204
    expect dee.put("/cuts/{cut}", changed).status() == 204
  })
}

// The clock starts at 09:00 UTC, and March 2 first begins an hour later, in Kiribati.
test "a flight has begun exactly when an airing could be recorded for its first day" {
  with_server(() => {
    (pat, dee) = (add_member("pat", "producer"), add_member("dee", "designer"))
    cut = add_cut(dee, add_ad(dee), [add_asset(dee, "Song")])
    _ = add_campaign(pat, [flight(cut, "2027-03-02", "2027-03-03")])
    passed = each(59m, 61m, 16h, 100h)
    scenarios.move_clock(passed)

    changed = dee.put("/cuts/{cut}", cut_body([add_asset(dee, "Jingle")]))
    recorded = pat.post("/airings", studio.airing_body(cut, "2027-03-02"))
    expect (changed.status(), recorded.status())
      == if passed < 1h { (204, 400) } else { (409, 201) }
  })
}

test "a change that's under way isn't saved after a flight or an airing has locked the cut" {
  set_time_limit(5m)
  with_server(() => {
    (pat, dee) = (add_member("pat", "producer"), add_member("dee", "designer"))
    (song, jingle) = (add_asset(dee, "Song"), add_asset(dee, "Jingle"))
    scene = add_scene(dee, [song])
    cut = add_cut(dee, add_ad(dee), [song], [add_scene(dee, [], [scene])])
    (edited, contents) = each(
      ("/scenes/{scene}", studio.contents([jingle]).finish()),
      ("/cuts/{cut}", cut_body([jingle])),
    )
    begun = [flight(cut, "2027-03-01", "2027-03-31")]
    draft = studio.add_draft(pat, begun)
    booked = add_campaign(pat, [flight(cut, "2027-04-01", "2027-04-30")])
    locked_by = each("booking", "moving", "airing")

    replies = simulate(only: [], () => {
      tasks.map_index(2, at => {
        if at == 0 { return dee.put(edited, contents) }
        match locked_by {
          "booking" => expect studio.book(pat, draft).status() == 204
          "moving" => expect pat.put("/campaigns/{booked}", campaign_body(begun)).status() == 204
          else => _ = studio.add_airing(pat, cut, "2027-03-01")
        }

        pat.get(edited)
      })
    })

    (changed, once_locked) = (replies[0], replies[1])
    expect pat.get(edited).body == once_locked.body
    expect [(204, jingle), (409, song)].has((changed.status(), once_locked.int_at("asset_ids.0")))
  })
}
