import keys
import server/scenarios
import ./studio { add_asset, add_member, months_from_first_use, renewal_body, with_server }

with scenarios
with Keys, KeyChecks = studio.fake_keys()

test "only a producer lists, buys and deletes a renewal" {
  with_server(() => {
    (pat, dee) = (add_member("pat", "producer"), add_member("dee", "designer"))
    license = studio.add_license(pat, [add_asset(pat, "Song")], months_from_first_use(6))
    (path, term) = ("/licenses/{license}/renewals", months_from_first_use(6, after: 6))
    id = studio.add_renewal(pat, license, term, "1200.50")

    expect dee.post(path, renewal_body(term, "1")).status() == 403
    expect dee.post("/renewals/{id}/purchase", "").status() == 403
    expect dee.delete("/renewals/{id}").status() == 403
    expect dee.get(path).json_at("items.0.price") == "1200.50"
    expect dee.get(path).json_at("items.0.is_bought") == "false"

    expect pat.post("/renewals/{id}/purchase", "").status() == 204
    expect dee.get(path).json_at("items.0.is_bought") == "true"
    expect pat.delete("/renewals/{id}").status() == 204
    expect dee.get(path).int_at("items.size") == 0
  })
}

test "a renewal needs a license, and a price in whole cents" {
  with_server(() => {
    pat = add_member("pat", "producer")
    term = months_from_first_use(6)
    license = studio.add_license(pat, [add_asset(pat, "Song")], term)
    expect pat.post("/licenses/99/renewals", renewal_body(term, "1")).status() == 404
    for price in ["-1", "0.001", "1000000000.01"] {
      expect pat.post("/licenses/{license}/renewals", renewal_body(term, price)).status() == 400
    }
  })
}
