// Helpers for the tests that run the real server beside an empty database, on a simulated network
// and clock. The clock starts on 2027-03-01.
import json
import keys { FakeKeys }
import server/db { Schema }
import server/scenarios { Reply, TestClient, as_user }
import server/test_db
import ./database
import ./main

const admin_token: Str = "the admin's token for tests"

// The test database accepts any client, so its password is empty.
pub fn fake_keys() -> FakeKeys {
  FakeKeys.with_keys([("DATABASE_URL", "".bytes), ("ADMIN_TOKEN", admin_token.bytes)])
}

pub fn with_server(scene: fn()) { test_db.run(main.main, database.Migrations.steps, scene) }

fn with_token(name: Str, token: Str) -> TestClient {
  as_user(name).with_header("authorization", "Bearer {token}")
}

pub fn admin() -> TestClient { with_token("admin", admin_token) }

pub fn add_member(name: Str, role: Str) -> TestClient {
  id = added(admin().post("/accounts", json.object().put("name", name).put("role", role).finish()))
  with_token(name, admin().post("/accounts/{id}/token", "").text_at("token"))
}

pub fn added(reply: Reply) -> Int {
  expect reply.status() == 201
  reply.int_at("id")
}

pub fn is_refused(reply: Reply, code: Str) -> Bool {
  reply.status() == 409 and reply.text_at("code") == code
}

pub fn add_asset(client: TestClient, name: Str, kind: Str = "music") -> Int {
  added(client.post("/assets", json.object().put("name", name).put("kind", kind).finish()))
}

// The body of a scene or a cut.
pub fn contents(asset_ids: [Int], scene_ids: [Int] = []) -> json.Writer {
  json.object().put("name", "Untitled").put("asset_ids", asset_ids).put("scene_ids", scene_ids)
}

pub fn add_scene(client: TestClient, asset_ids: [Int], scene_ids: [Int] = []) -> Int {
  added(client.post("/scenes", contents(asset_ids, scene_ids).finish()))
}

pub fn add_ad(client: TestClient) -> Int { added(client.post("/ads", `{"name":"Spring"}`)) }

pub fn cut_body(asset_ids: [Int], scene_ids: [Int] = []) -> Text {
  contents(asset_ids, scene_ids).put("seconds", 30).finish()
}

pub fn add_cut(client: TestClient, ad_id: Int, asset_ids: [Int], scene_ids: [Int] = []) -> Int {
  added(client.post("/ads/{ad_id}/cuts", cut_body(asset_ids, scene_ids)))
}

pub fn fixed(from: Str, to: Str) -> Text {
  json.object().put("type", "fixed").put("from", from).put("to", to).finish()
}

pub fn months_from_first_use(length: Int, after: Int = 0) -> Text {
  json.object()
    .put("type", "first_use")
    .put("length", length)
    .put("unit", "months")
    .put("after", after)
    .finish()
}

pub fn license_body(
  asset_ids: [Int],
  term: Str,
  territories: [Str] = ["US"],
  media: [Str] = ["tv"],
) -> Text {
  json.object()
    .put("name", "License")
    .put("asset_ids", asset_ids)
    .put("territories", territories)
    .put("media", media)
    .raw("term", term)
    .finish()
}

pub fn add_license(
  client: TestClient,
  asset_ids: [Int],
  term: Str,
  territories: [Str] = ["US"],
  media: [Str] = ["tv"],
) -> Int {
  added(client.post("/licenses", license_body(asset_ids, term, territories, media)))
}

// Adds an asset, and a license for it on television everywhere.
pub fn add_licensed(client: TestClient, name: Str, term: Str) -> Int {
  asset_id = add_asset(client, name)
  _ = add_license(client, [asset_id], term, ["worldwide"])
  asset_id
}

// It's licensed for ever, so it never limits a cut.
pub fn add_logo(client: TestClient) -> Int {
  add_licensed(client, "Logo", `{"type":"perpetual","from":"2000-01-01"}`)
}

pub fn renewal_body(term: Str, price: Str, buy_by: Str? = none) -> Text {
  body = json.object().raw("term", term).raw("price", price)
  if buy_by is some(day) { body.put("buy_by", day).finish() } else { body.finish() }
}

pub fn add_renewal(
  client: TestClient,
  license_id: Int,
  term: Str,
  price: Str,
  buy_by: Str? = none,
) -> Int {
  added(client.post("/licenses/{license_id}/renewals", renewal_body(term, price, buy_by)))
}

pub fn renewals(client: TestClient, license_id: Int) -> Reply {
  client.get("/licenses/{license_id}/renewals")
}

// Says whether each of a license's renewals is bought.
pub fn bought(client: TestClient, license_id: Int) -> List<Bool> {
  page = json.parse(renewals(client, license_id).body)
  page.at("items").items().map(item => item.at("is_bought").bool())
}

pub fn buy(client: TestClient, renewal_id: Int) -> Reply {
  client.post("/renewals/{renewal_id}/purchase", "")
}

pub fn airing_body(cut_id: Int, day: Str, territory: Str = "US") -> Text {
  json.object()
    .put("cut_id", cut_id)
    .put("territory", territory)
    .put("medium", "tv")
    .put("day", day)
    .finish()
}

pub fn add_airing(client: TestClient, cut_id: Int, day: Str, territory: Str = "US") -> Int {
  added(client.post("/airings", airing_body(cut_id, day, territory)))
}

pub fn flight(cut_id: Int, from: Str, to: Str, territory: Str = "US", medium: Str = "tv") -> Text {
  json.object()
    .put("cut_id", cut_id)
    .put("territory", territory)
    .put("medium", medium)
    .put("from", from)
    .put("to", to)
    .finish()
}

pub fn campaign_body(flights: [Text]) -> Text {
  json.object().put("name", "Launch").raw_list("flights", flights).finish()
}

pub fn add_draft(client: TestClient, flights: [Text]) -> Int {
  added(client.post("/campaigns", campaign_body(flights)))
}

pub fn book(client: TestClient, campaign_id: Int, renewal_ids: [Int] = []) -> Reply {
  body = json.object().put("renewal_ids", renewal_ids).finish()
  client.post("/campaigns/{campaign_id}/booking", body)
}

// Adds a draft, and books it.
pub fn add_booked(client: TestClient, flights: [Text]) -> Int {
  id = add_draft(client, flights)
  expect book(client, id).status() == 204
  id
}

// Lists the campaigns, by id and status.
pub fn statuses(client: TestClient, query: Str = "") -> List<(Int, Text)> {
  page = json.parse(client.get("/campaigns?{query}").body)
  page.at("items").items().map(item => (item.at("id").int(), item.at("status").text()))
}

pub fn check(client: TestClient, campaign_id: Int) -> Reply {
  client.get("/campaigns/{campaign_id}/check")
}

pub fn break_json(campaign_id: Int, position: Int, from: Str, to: Str, is_renewable: Bool) -> Text {
  json.object()
    .put("campaign_id", campaign_id)
    .put("flight", position)
    .object("days", json.object().put("from", from).put("to", to))
    .put("is_renewable", is_renewable)
    .finish()
}
