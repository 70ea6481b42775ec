// Helpers for the tests that run the real server beside an empty database, on a simulated network
// and clock. The clock starts on 2027-03-01.
import json
import keys { FakeKeys }
import server/db { Schema }
import server/scenarios { Reply, TestClient, as_user }
import server/test_db
import ./database
import ./main

const admin_token: Str = "the admin's token for tests"

// The test database accepts any client, so its password is empty.
pub fn fake_keys() -> FakeKeys {
  FakeKeys.with_keys([("DATABASE_URL", "".bytes), ("ADMIN_TOKEN", admin_token.bytes)])
}

pub fn with_server(scene: fn()) { test_db.run(main.main, database.Migrations.steps, scene) }

fn with_token(name: Str, token: Str) -> TestClient {
  as_user(name).with_header("authorization", "Bearer {token}")
}

pub fn admin() -> TestClient { with_token("admin", admin_token) }

pub fn add_member(name: Str, role: Str) -> TestClient {
  id = added(admin().post("/accounts", json.object().put("name", name).put("role", role).finish()))
  with_token(name, admin().post("/accounts/{id}/token", "").text_at("token"))
}

pub fn added(reply: Reply) -> Int {
  expect reply.status() == 201
  reply.int_at("id")
}

pub fn add_asset(client: TestClient, name: Str, kind: Str = "music") -> Int {
  added(client.post("/assets", json.object().put("name", name).put("kind", kind).finish()))
}

// The body of a scene or a cut.
pub fn contents(asset_ids: [Int], scene_ids: [Int] = []) -> json.Writer {
  json.object().put("name", "Untitled").put("asset_ids", asset_ids).put("scene_ids", scene_ids)
}

pub fn add_scene(client: TestClient, asset_ids: [Int], scene_ids: [Int] = []) -> Int {
  added(client.post("/scenes", contents(asset_ids, scene_ids).finish()))
}

pub fn add_ad(client: TestClient) -> Int { added(client.post("/ads", `{"name":"Spring"}`)) }

pub fn cut_body(asset_ids: [Int], scene_ids: [Int] = []) -> Text {
  contents(asset_ids, scene_ids).put("seconds", 30).finish()
}

pub fn add_cut(client: TestClient, ad_id: Int, asset_ids: [Int], scene_ids: [Int] = []) -> Int {
  added(client.post("/ads/{ad_id}/cuts", cut_body(asset_ids, scene_ids)))
}
