import keys
import server/scenarios { anonymous }
import ./studio { add_member, admin, with_server }

with scenarios
with Keys, KeyChecks = studio.fake_keys()

test "only an admin hands out tokens, and a new token ends the last one" {
  with_server(() => {
    pat = add_member("pat", "producer")
    song = `{"name":"Song","kind":"music"}`
    expect pat.post("/assets", song).status() == 201
    expect anonymous().post("/assets", song).status() == 401
    expect pat.post("/accounts/2/token", "").status() == 403
    expect admin().post("/accounts/2/token", "").status() == 201
    expect pat.post("/assets", song).status() == 401
  })
}
