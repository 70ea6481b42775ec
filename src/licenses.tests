import keys
import server/scenarios
import ./studio { add_asset, add_member, fixed, license_body, months_from_first_use, with_server }

with scenarios
with Keys, KeyChecks = studio.fake_keys()

test "a producer enters, corrects and deletes a license" {
  with_server(() => {
    pat = add_member("pat", "producer")
    (song, clip) = (add_asset(pat, "Song"), add_asset(pat, "Clip", "footage"))
    id = studio.add_license(pat, [song, clip], fixed("2027-01-01", "2027-06-30"))
    expect pat.get("/licenses/{id}").text_at("term.to") == "2027-06-30"
    expect pat.get("/licenses?asset_id={song}").int_at("items.size") == 1

    corrected = license_body([clip], months_from_first_use(6), ["worldwide"], ["cinema", "tv"])
    expect pat.put("/licenses/{id}", corrected).status() == 204
    shown = pat.get("/licenses/{id}")
    expect shown.text_at("term.type") == "first_use" and shown.json_at("media") == `["cinema","tv"]`
    expect shown.json_at("territories") == `["worldwide"]`
    expect pat.get("/licenses?asset_id={song}").int_at("items.size") == 0

    expect pat.delete("/licenses/{id}").status() == 204
    expect pat.put("/licenses/{id}", corrected).status() == 404
  })
}

test "a license that makes no sense is refused" {
  with_server(() => {
    pat = add_member("pat", "producer")
    (song, term) = (add_asset(pat, "Song"), months_from_first_use(6))
    for body in [
      license_body([], term),
      license_body([99], term),
      license_body([song], term, ["UK"]),
      license_body([song], term, []),
      license_body([song], term, ["US"], ["blimp"]),
      license_body([song], term, ["US"], []),
      license_body([song], fixed("2027-02-02", "2027-02-01")),
      license_body([song], fixed("2027-02-02", "2027-02-30")),
    ] {
      expect pat.post("/licenses", body).status() == 400
    }

    expect pat.get("/licenses").int_at("items.size") == 0
  })
}

test "a designer can read a license, but can't change one" {
  with_server(() => {
    (pat, dee) = (add_member("pat", "producer"), add_member("dee", "designer"))
    body = license_body([add_asset(dee, "Song")], months_from_first_use(6))
    id = studio.added(pat.post("/licenses", body))
    expect dee.get("/licenses/{id}").status() == 200
    expect dee.post("/licenses", body).status() == 403
    expect dee.put("/licenses/{id}", body).status() == 403
    expect dee.delete("/licenses/{id}").status() == 403
  })
}
