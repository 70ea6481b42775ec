import keys
import tasks
import server/scenarios
import ./songs { add_song }
import ./studio { add_asset, add_member, campaign_body, flight, with_server }

with scenarios
with Keys, KeyChecks = studio.fake_keys()

test "only a producer plans, changes and deletes a campaign" {
  with_server(() => {
    (pat, dee) = (add_member("pat", "producer"), add_member("dee", "designer"))
    cut = studio.add_cut(dee, studio.add_ad(dee), [add_asset(dee, "Song")])
    (may, june) = (flight(cut, "2027-05-01", "2027-05-31"), flight(cut, "2027-06-01", "2027-06-01"))
    id = studio.add_booked(pat, [copy may])
    body = campaign_body([copy june, copy may])

    expect dee.post("/campaigns", body).status() == 403
    expect dee.put("/campaigns/{id}", body).status() == 403
    expect dee.delete("/campaigns/{id}").status() == 403
    expect dee.delete("/cuts/{cut}").status() == 409

    expect pat.put("/campaigns/{id}", body).status() == 204
    expect dee.get("/campaigns/{id}").json_at("flights") == "[{june},{may}]"
    expect pat.delete("/campaigns/{id}").status() == 204
    expect dee.get("/campaigns").int_at("items.size") == 0
    expect pat.put("/campaigns/{id}", body).status() == 404
  })
}

test "a campaign needs flights, of real cuts, that don't end before they start" {
  with_server(() => {
    pat = add_member("pat", "producer")
    cut = studio.add_cut(pat, studio.add_ad(pat), [add_asset(pat, "Song")])
    for body in [
      campaign_body([]),
      campaign_body([flight(99, "2027-05-01", "2027-05-31")]),
      campaign_body([flight(cut, "2027-05-02", "2027-05-01")]),
      campaign_body([flight(cut, "2027-05-01", "2027-05-31", "worldwide")]),
    ] {
      expect pat.post("/campaigns", body).status() == 400
    }
  })
}

test "when two producers change a campaign at once, their flights aren't mixed" {
  with_server(() => {
    producers = [add_member("pat", "producer"), add_member("quinn", "producer")]
    cut = studio.add_cut(producers[0], studio.add_ad(producers[0]), [
      add_asset(producers[0], "Song"),
    ])
    plans = [
      List.filled(2, flight(cut, "2027-05-01", "2027-05-31")),
      List.filled(3, flight(cut, "2027-06-01", "2027-06-30")),
    ]
    path = "/campaigns/{studio.add_booked(producers[0], plans[0])}"
    expect tasks.map_index(2, at => producers[at].put(path, campaign_body(plans[at])).status())
      == [204, 204]

    saved = producers[0].get(path).json_at("flights")
    expect plans.any(plan => saved == "[{plan.join(",")}]")
  })
}

test "a flight that has begun can be shortened with no correction" {
  with_server(() => {
    pat = add_member("pat", "producer")
    song = add_song(pat)
    id = studio.add_booked(pat, [flight(song.hero, "2025-01-01", "2025-12-31")])
    expect studio.check(pat, id).json_at("quote.total") == "1200.00"

    one_day = campaign_body([flight(song.hero, "2025-01-01", "2025-01-01")])
    expect pat.put("/campaigns/{id}", one_day).status() == 204
    report = studio.check(pat, id)
    expect report.json_at("is_cleared") == "true" and report.json_at("quote.total") == "0.00"
    expect report.text_at("runs_out.last_day") == "2025-06-30"
  })
}
