import keys
import server/access_test { Customer }
import server/scenarios { anonymous }
import server/test_db
import ./studio { add_member, admin, with_server }

with scenarios
with Keys, KeyChecks = studio.fake_keys()

test "only an admin hands out tokens, and a new token ends the last one" {
  with_server(() => {
    pat = add_member("pat", "producer")
    song = `{"name":"Song","kind":"music"}`
    expect pat.post("/assets", song).status() == 201
    expect anonymous().post("/assets", song).status() == 401
    expect pat.post("/accounts/2/token", "").status() == 403
    expect admin().post("/accounts/2/token", "").status() == 201
    expect pat.post("/assets", song).status() == 401
  })
}

test "the first admin's token can't be replaced by a route, since it's a setting" {
  with_server(() => {
    refusal = admin().post("/accounts/1/token", "")
    expect refusal.status() == 409 and refusal.text_at("code") == "token_is_a_setting"
    expect admin().get("/ads").status() == 200
  })
}

test "a token that's stored for the first admin signs nobody in" {
  with_server(() => {
    ada = add_member("ada", "admin")
    with db.Pool = db.new_pool(), db.Db = test_db.of_scene() {
      db.transaction(tx => {
        tx.execute("delete from account where id = 1")
        tx.execute("update account set id = 1 where id = 2")
      })
    }

    expect ada.get("/ads").status() == 401
  })
}

test "any account's token stops working exactly when it's given another" {
  with_server(() => {
    holders = [admin()][..] + Role.all.map(role => add_member("new {role.name}", role.name))
    at = each(0..holders.size)
    is_replaced = admin().post("/accounts/{at + 1}/token", "").status() == 201
    for other, holder in holders {
      expect holder.get("/ads").status() == if is_replaced and other == at { 401 } else { 200 }
    }
  })
}

test "nobody but an admin adds an account, or gets a token for one" {
  with_server(() => {
    _ = add_member("ada", "admin")
    caller = add_member("sam", each("designer", "producer"))
    before = test_db.rows("select account::text from account order by id")
    expect caller.post("/accounts", `{"name":"sam","role":"admin"}`).status() == 403
    for id in 1..=3 {
      expect caller.post("/accounts/{id}/token", "").status() == 403
    }

    expect test_db.rows("select account::text from account order by id") == before
  })
}

test "while the database is down, nobody is told that a token is wrong or a cut is missing" {
  with_server(() => {
    pat = add_member("pat", "producer")
    cut = studio.add_cut(pat, studio.add_ad(pat), [studio.add_asset(pat, "Song")])
    caller = if each(true, false) { pat } else { admin() }

    scenarios.set_peer("sql", :down)
    expect caller.get("/cuts/{cut}/windows").status() == 503
    scenarios.set_peer("sql", :ok)
    scenarios.wait(10s)
    expect caller.get("/cuts/{cut}/windows").status() == 200
  })
}

fn set_up_team(name: Str) -> Customer {
  (pat, dee) = (add_member("{name} pat", "producer"), add_member("{name} dee", "designer"))
  (song, term) = (studio.add_asset(dee, name), studio.months_from_first_use(6))
  (scene, ad) = (studio.add_scene(dee, [song]), studio.add_ad(dee))
  (aired, draft) = (studio.add_cut(dee, ad, [], [scene]), studio.add_cut(dee, ad, [song]))
  expect dee.put("/cuts/{draft}", studio.cut_body([song], [scene])).status() == 204
  parts = [scene, studio.add_scene(dee, [song])]
  unaired = studio.add_scene(dee, [song])
  reworked =
    studio.contents([song, studio.add_asset(dee, "{name} font", "lettering")], parts).finish()
  expect dee.put("/scenes/{unaired}", reworked).status() == 204
  expect dee.delete("/cuts/{draft}").status() == 204

  license = studio.add_license(pat, [song], term, ["US", "CA"], ["tv", "online"])
  corrected = studio.license_body([song], term, ["US", "GB"], ["tv", "cinema"])
  expect pat.put("/licenses/{license}", corrected).status() == 204
  _ = studio.add_renewal(pat, license, term, "5")
  _ = studio.add_airing(pat, aired, "2027-02-01")
  mistake = studio.add_airing(pat, aired, "2027-02-02")
  expect pat.delete("/airings/{mistake}?is_correction=true").status() == 204
  _ = studio.add_booked(pat, [studio.flight(aired, "2027-05-01", "2027-05-31")])
  _ = studio.add_draft(pat, [studio.flight(aired, "2027-06-01", "2027-06-30")])

  Customer {
    people: [pat, dee],
    never_changes: [
      ([dee], "select * from license"),
      ([dee], "select * from license_asset"),
      ([dee], "select * from renewal"),
      ([dee], "select * from airing"),
      ([dee], "select * from campaign"),
      ([dee], "select * from flight"),
      ([dee], "select * from timeline_asset where timeline_id in ({aired}, {scene})"),
      ([dee], "select * from timeline_scene where timeline_id in ({aired}, {scene})"),
    ],
    refused: [(pat, "POST /accounts/*"), (dee, "POST /accounts/*")],
  }
}

// This finds each route by itself, including any that's added later.
test "no route lets a designer change the rights, or a stranger in" {
  set_time_limit(5m)
  access_test.run(with_server, set_up_team, [:shared("/*")], read_rows: test_db.rows)
}
