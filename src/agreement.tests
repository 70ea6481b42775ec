// Enters and changes a random studio through the routes, and compares the server's answers with the
// model's.
import json
import keys
import random
import server/scenarios { Reply, TestClient }
import server/test_db
import ./generators { ChangeKind, random_change, random_recut }
import ./model { Break, Change, Expiry, Flight, License, Term, World, date, numbers }
import ./studio

with scenarios
with Keys, KeyChecks = studio.fake_keys()

fn term_json(term: Term) -> Text {
  match term {
    :fixed(first, last) => studio.fixed(date(first), date(last))
    :perpetual(first) => json.object().put("type", "perpetual").put("from", date(first)).finish()
    :first_use(countdown) => json.object()
      .put("type", "first_use")
      .put("unit", countdown.unit.name)
      .put("length", countdown.length)
      .put("after", countdown.after)
      .finish()
  }
}

// The server's ids, by the model's positions.
data Ids {
  assets: List<Int>,
  scenes: List<Int>,
  cuts: List<Int>,
  licenses: List<Int>,
  renewals: List<Int>,
  airings: List<Int>,
  campaigns: List<Int>,
}

fn pick(ids: [Int], positions: [Int]) -> List<Int> { positions.map(at => ids[at]) }

fn license_json(asset_ids: [Int], license: License) -> Text {
  studio.license_body(
    pick(asset_ids, license.assets),
    term_json(license.term),
    license.territories.map(name => name[..]),
    license.media.map(name => name[..]),
  )
}

fn campaign_json(cut_ids: [Int], flights: [Flight]) -> Text {
  studio.campaign_body(flights.map(each => {
    studio.flight(cut_ids[each.cut], date(each.first), date(each.last), each.territory, each.medium)
  }))
}

const scene_starts = 40
expect date(scene_starts) == "2027-03-01"

fn go_to_day(day: Int) { scenarios.move_clock(24h * (day - scene_starts)) }

fn enter(pat: TestClient, world: World) -> Ids {
  assets = numbers(model.asset_count).map(_ => studio.add_asset(pat, "Asset"))
  var scenes = List<Int>()
  for scene in world.scenes {
    scenes.push(studio.add_scene(pat, pick(assets, scene.assets), pick(scenes, scene.scenes)))
  }

  ads = [studio.add_ad(pat), studio.add_ad(pat)]
  cuts = world.cuts.map(cut => {
    studio.add_cut(
      pat,
      ads[cut.ad],
      pick(assets, cut.timeline.assets),
      pick(scenes, cut.timeline.scenes),
    )
  })

  // Until there are licenses, no booking can cost another a day.
  campaigns = world.campaigns.map(campaign => {
    id = studio.added(pat.post("/campaigns", campaign_json(cuts, campaign.flights)))
    if campaign.is_booked { expect studio.book(pat, id).status() == 204 }
    id
  })

  licenses =
    world.licenses.map(each => studio.added(pat.post("/licenses", license_json(assets, each))))
  renewals = world.renewals.map(renewal => {
    id = studio.add_renewal(
      pat,
      licenses[renewal.license],
      term_json(renewal.term),
      "{renewal.price}",
      renewal.buy_by.map(date),
    )
    if renewal.is_bought {
      expect pat.post("/renewals/{id}/purchase?is_correction=true", "").status() == 204
    }

    id
  })

  airings = world.airings.map(each => studio.add_airing(pat, cuts[each.cut], date(each.day)))
  Ids { assets, scenes, cuts, licenses, renewals, airings, campaigns }
}

fn delete(
  caller: TestClient,
  kind: Str,
  edit ids: List<Int>,
  at: Int,
  is_correction: Bool,
) -> Reply {
  reply = caller.delete("/{kind}/{ids[at]}?is_correction={is_correction}")
  if reply.status() == 204 { ids.remove(at) }
  reply
}

// It keeps the ids in step with the change, if the server makes it.
fn send(caller: TestClient, world: World, edit ids: Ids, change: Change) -> Reply {
  match change {
    :edit_scene(new) => {
      body = studio.contents(
        pick(ids.assets, new.timeline.assets),
        pick(ids.scenes, new.timeline.scenes),
      )
      caller.put("/scenes/{ids.scenes[new.at]}?is_correction={new.is_correction}", body.finish())
    }
    :edit_cut(new) => {
      body = studio.cut_body(
        pick(ids.assets, new.timeline.assets),
        pick(ids.scenes, new.timeline.scenes),
      )
      caller.put("/cuts/{ids.cuts[new.at]}?is_correction={new.is_correction}", body)
    }
    :replace_license(at, license, is_correction) => {
      body = license_json(ids.assets, license)
      caller.put("/licenses/{ids.licenses[at]}?is_correction={is_correction}", body)
    }
    :delete_license(at, is_correction) => {
      reply = delete(caller, "licenses", edit ids.licenses, at, is_correction)
      kept = numbers(world.renewals.size).filter(each => world.renewals[each].license != at)
      if reply.status() == 204 { ids.renewals = pick(ids.renewals, kept) }
      reply
    }
    :buy_renewal(at, is_correction) =>
      caller.post("/renewals/{ids.renewals[at]}/purchase?is_correction={is_correction}", "")
    :delete_renewal(at, is_correction) =>
      delete(caller, "renewals", edit ids.renewals, at, is_correction)
    :add_airing(airing) => {
      reply = caller.post("/airings", studio.airing_body(ids.cuts[airing.cut], date(airing.day)))
      ids.airings.push(studio.added(reply))
      reply
    }
    :delete_airing(at, is_correction) =>
      delete(caller, "airings", edit ids.airings, at, is_correction)
    :replace_campaign(at, flights, is_correction) => {
      body = campaign_json(ids.cuts, flights)
      caller.put("/campaigns/{ids.campaigns[at]}?is_correction={is_correction}", body)
    }
    :delete_campaign(at, is_correction) =>
      delete(caller, "campaigns", edit ids.campaigns, at, is_correction)
    :book(at, renewals) => studio.book(caller, ids.campaigns[at], pick(ids.renewals, renewals))
    :release(at, is_correction) =>
      caller.delete("/campaigns/{ids.campaigns[at]}/booking?is_correction={is_correction}")
  }
}

// The model of a studio that the server has too.
data Mirror { world: World, ids: Ids }

// Starts the server on the world's day, and has a producer enter it.
fn with_mirror(world: World, scene: fn(TestClient, edit Mirror)) {
  studio.with_server(() => {
    go_to_day(world.today)
    pat = studio.add_member("pat", "producer")
    var mirror = Mirror { world, ids: enter(pat, world) }
    scene(pat, edit mirror)
  })
}

fn Mirror.change_both(edit self, caller: TestClient, change: Change) {
  reply = send(caller, @world, edit @ids, change)
  if @world.refusal(change) is some(code) {
    expect reply.status() == 409 and reply.text_at("code") == code
  } else {
    expect reply.status() == if change is :add_airing(_) { 201 } else { 204 }
    @world.apply(change)
  }
}

fn sorted_ids(list: json.Node) -> List<Int> { list.items().map(each => each.int()).sorted() }

fn days_in(periods: [json.Node]) -> List<Int> {
  dates = periods.map(period => (period.at("from").text(), period.at("to").opt_text() else "9999"))
  numbers(model.horizon).filter(day => dates.any(((from, to)) => from <= date(day) <= to))
}

fn compare_expiry(ids: Ids, expected: Expiry?, shown: json.Node) {
  expect shown.has_value() == (expected is not none)
  found = expected else return
  named = shown.at("licenses")
    .items()
    .map(each => (each.at("license_id").int(), each.at("asset_id").int()))
  endings =
    Set.of(found.endings.map(((license, asset)) => (ids.licenses[license], ids.assets[asset])))
  expect shown.at("last_day").text() == date(found.last)
  expect named.sorted() == endings.keys().sorted()
}

fn compare_clocks(world: World, ids: Ids, flights: [Flight], shown: json.Node) {
  clocked = Set.of(flights.flat_map(flight => world.clocked(flight.cut)))
  expected = clocked.map(license => {
    start = world.clock(license, flights) else panic("one of these flights uses it")
    campaign_id = json.encode(start.campaign.map(at => ids.campaigns[at]))
    (ids.licenses[license], date(start.day), copy start.by, campaign_id)
  })

  clocks = shown.items().map(each => {
    (
      each.at("license_id").int(),
      each.at("day").text(),
      each.at("by").text(),
      each.at("campaign_id").json(),
    )
  })

  expect clocks.sorted() == expected.sorted()
}

fn compare_gaps(world: World, ids: Ids, flight: Flight, shown: json.Node) {
  for asset in numbers(model.asset_count) {
    gaps = shown.items().filter(gap => gap.at("asset_id").int() == ids.assets[asset])
    is_used = world.ingredients(flight.cut).has(asset)
    expect days_in(gaps.map(gap => gap.at("days")))
      == flight.days().filter(day => is_used and not world.is_licensed(asset, flight, day))

    for gap in gaps {
      expect gap.at("is_renewable").bool() == days_in([gap.at("days")])
        .all(day => world.is_licensed(asset, flight, day, world.every_renewal()))
    }
  }
}

fn compare_alternates(world: World, ids: Ids, flight: Flight, shown: json.Node) {
  cuts = if world.is_cleared(flight) { List<Int>() } else { world.alternates(flight) }
  expect shown.items().map(each => each.at("cut_id").int()) == pick(ids.cuts, cuts)
  for at, cut in cuts {
    expect sorted_ids(shown.item(at).at("starts_clocks"))
      == pick(ids.licenses, world.clocks_moved_by(Flight { ..flight, cut }))
  }
}

fn compare_flight(world: World, ids: Ids, flight: Flight, report: json.Node) {
  expect report.at("is_cleared").bool() == world.is_cleared(flight)
  expect report.at("is_cleared_by_quote").bool() == world.is_cleared(flight, world.every_renewal())
  expect days_in(report.at("cleared").items().list())
    == flight.days().filter(day => world.can_show(flight, day))
  compare_gaps(world, ids, flight, report.at("gaps"))
  compare_alternates(world, ids, flight, report.at("alternates"))

  (expected, shown) = (world.runs_out(flight), report.at("runs_out"))
  expect shown.has_value() == (expected is not none)
  if expected is some(found) {
    blamed = Set.of(found.endings.map(((license, _)) => ids.licenses[license]))
    expect shown.at("last_day").text() == date(found.last)
    expect sorted_ids(shown.at("license_ids")) == blamed.keys().sorted()
  }
}

fn compare_breaks(world: World, ids: Ids, breaks: [Break], shown: json.Node) {
  expected = breaks.map(run => {
    (id, is_renewable) = (ids.campaigns[run.campaign], world.saves(run, world.every_renewal()))
    studio.break_json(id, run.flight, date(run.first), date(run.last), is_renewable)
  })

  expect shown.items().map(each => each.json()) == expected
}

// Several sets of renewals may tie for the cheapest, so this checks the one that was quoted.
fn compare_quote(world: World, ids: Ids, flights: [Flight], breaks: [Break], quote: json.Node) {
  var bought = List<Int>(), total = 0
  for line in quote.at("renewals").items() {
    at = ids.renewals.find(line.at("renewal_id").int()) else panic("that renewal isn't listed")
    renewal = world.renewals[at]
    expect not renewal.is_bought and not bought.has(at)
    expect line.at("license_id").int() == ids.licenses[renewal.license]
    expect line.at("price").float() == F64(renewal.price)
    expect line.at("buy_by").json() == json.encode(renewal.buy_by.map(date))
    expect not world.is_too_late(at)
    bought.push(at)
    total += renewal.price
  }

  expect flights.all(
    each => world.is_cleared(each, bought) == world.is_cleared(each, world.every_renewal())
  )
  expect breaks.all(run => world.saves(run, bought) == world.saves(run, world.every_renewal()))
  expect quote.at("total").float() == F64(total)
  expect total == world.least_cost(flights, breaks) and quote.at("is_cheapest").bool()
}

fn compare_campaign(before: World, ids: Ids, campaign: Int, report: json.Node) {
  world = before.with_booked(campaign)
  (flights, breaks) = (world.campaigns[campaign].flights, before.breaks(campaign, world))
  for at, flight in flights {
    compare_flight(world, ids, flight, report.at("flights").item(at))
  }

  expect report.at("is_cleared").bool() == flights.all(each => world.is_cleared(each))
  expect report.at("is_cleared_by_quote").bool()
    == flights.all(each => world.is_cleared(each, world.every_renewal()))
  compare_breaks(world, ids, breaks, report.at("breaks"))
  compare_quote(world, ids, flights, breaks, report.at("quote"))
  compare_expiry(ids, world.campaign_runs_out(flights), report.at("runs_out"))
  compare_clocks(world, ids, flights, report.at("clocks"))
}

// Asks about every market, supposing that the flight's cut airs on its first day.
fn compare_windows(pat: TestClient, world: World, ids: Ids, supposed: Flight) {
  answer =
    json.parse(pat.get("/cuts/{ids.cuts[supposed.cut]}/windows?on={date(supposed.first)}").body)
  compare_clocks(world, ids, [supposed], answer.at("clocks"))
  expect answer.at("ingredients").items().map(each => each.at("asset_id").int())
    == pick(ids.assets, world.ingredients(supposed.cut))

  // No license names JP, so only a worldwide one reaches it.
  for territory in ["US", "FR", "JP"] {
    for medium in ["tv", "cinema"] {
      compare_market(world, ids, Flight { ..supposed, territory, medium }, answer.at("usable"))
    }
  }
}

fn compare_market(world: World, ids: Ids, flight: Flight, usable: json.Node) {
  here = usable.items().filter(region => {
    region.at("territories").items().any(each => each.text() == flight.territory)
      and region.at("media").items().any(each => each.text() == flight.medium)
  })

  cleared = numbers(model.horizon).filter(day => world.can_show(flight, day))
  expect here.size == if cleared.is_empty() { 0 } else { 1 }
  for region in here {
    expect days_in(region.at("windows").items().list()) == cleared
    compare_expiry(ids, world.runs_out(flight), region.at("runs_out"))
  }
}

fn check_first_campaign(pat: TestClient, ids: Ids) -> json.Doc {
  json.parse(pat.get("/campaigns/{ids.campaigns[0]}/check").body)
}

fn compare(pat: TestClient, mirror: Mirror, cut: Int) {
  Mirror { world, ids } = mirror
  compare_campaign(world, ids, 0, check_first_campaign(pat, ids).root())

  // This one hasn't been planned, so it may start a clock sooner.
  compare_windows(pat, world, ids, Flight { ..world.campaigns[0].flights[0], cut, first: 4 })
}

fn quoted_ids(report: json.Doc) -> List<Int> {
  report.at("quote").at("renewals").items().map(line => line.at("renewal_id").int())
}

fn expect_quote_to_clear(pat: TestClient, ids: Ids) {
  before = check_first_campaign(pat, ids)
  for id in quoted_ids(before) {
    expect pat.post("/renewals/{id}/purchase", "").status() == 204
  }

  expect_promises_kept(before, check_first_campaign(pat, ids))
}

fn expect_promises_kept(before: json.Doc, after: json.Doc) {
  // Buying without booking may give other campaigns more days, which a draft then has to save.
  expect quoted_ids(after).is_empty()
    == after.at("breaks").items().all(run => not run.at("is_renewable").bool())
  expect after.at("flights").items().map(each => each.at("is_cleared").bool())
    == before.at("flights").items().map(each => each.at("is_cleared_by_quote").bool())
}

test "the server agrees with a model that goes one day at a time" (seed: u64) {
  set_time_limit(5m)
  var rng = random.new(seed)
  with_mirror(generators.random_world(edit rng), (pat, mirror) => {
    compare(pat, mirror, cut: mirror.world.cuts.size - 1)

    // Every run has each kind of change, so that a quick one does too.
    var kinds = copy ChangeKind.all
    rng.shuffle(edit kinds)
    for half in kinds.chunks(kinds.size / 2) {
      for kind in half {
        is_correction = rng.below(2) == 0
        change = random_change(edit rng, mirror.world, kind, is_correction) else continue
        mirror.change_both(pat, change)
      }

      compare(pat, mirror, rng.below(mirror.world.cuts.size))
    }

    expect_quote_to_clear(pat, mirror.ids)
  })
}

test "drafts are priced, and bookings refused, as the model says" (seed: u64) {
  set_time_limit(5m)
  var rng = random.new(seed)
  with_mirror(generators.random_crowded_world(edit rng), (pat, mirror) => {
    report = check_first_campaign(pat, mirror.ids)
    compare_campaign(mirror.world, mirror.ids, 0, report.root())

    quoted = numbers(mirror.ids.renewals.size)
      .filter(at => quoted_ids(report).has(mirror.ids.renewals[at]))
    mirror.change_both(pat, :book(0, quoted.filter(_ => rng.below(2) == 0)))
    mirror.change_both(pat, :book(0, quoted))
    is_booked = mirror.world.campaigns[0].is_booked
    expect is_booked == report.at("breaks").items().all(run => run.at("is_renewable").bool())
    if is_booked {
      expect_promises_kept(report, check_first_campaign(pat, mirror.ids))
    }

    for _ in 0..4 {
      is_correction = rng.below(2) == 0
      change = random_change(edit rng, mirror.world, :replace_campaign, is_correction)
        else panic("there are campaigns")
      mirror.change_both(pat, change)
      mirror.change_both(pat, random_recut(edit rng, mirror.world))
    }
  })
}

test "exactly the purchases that the model says are late are refused" (seed: u64) {
  set_time_limit(5m)
  var rng = random.new(seed)
  with_mirror(generators.random_world(edit rng), (pat, mirror) => {
    for pair in numbers(mirror.world.renewals.size).chunks(2) {
      mirror.change_both(pat, :buy_renewal(pair[0], rng.below(2) == 0))
      mirror.change_both(pat, :book(0, pair))
      scenarios.move_clock(24h)
      mirror.world.today += 1
    }

    saved = test_db.rows("select is_bought::text from renewal order by id")
    expect saved.map(row => row[0] == "true")
      == mirror.world.renewals.map(renewal => renewal.is_bought)
  })
}

test "without a day, the server supposes the one that the model does" (seed: u64) {
  set_time_limit(5m)
  var rng = random.new(seed)
  with_mirror(generators.random_young_world(edit rng), (pat, mirror) => {
    // The model takes long to find that a cut has no possible day, so this only tries two.
    for cut in 0..2 {
      path = "/cuts/{mirror.ids.cuts[cut]}/windows?territory=US&medium=tv"
      (reply, on) = (pat.get(path), date(mirror.world.day_to_suppose(cut, "US", "tv")))
      expect reply.text_at("on") == on
      expect reply.body == pat.get("{path}&on={on}").body
    }
  })
}

test "exactly the cuts and scenes that the model locks can't be changed" (seed: u64) {
  set_time_limit(5m)
  var rng = random.new(seed)
  with_mirror(generators.random_world(edit rng), (_, mirror) => {
    dee = studio.add_member("dee", "designer")
    for at in numbers(mirror.world.scenes.size) {
      mirror.change_both(dee, :edit_scene(plain_edit(at)))
    }

    for at in numbers(mirror.world.cuts.size) { mirror.change_both(dee, :edit_cut(plain_edit(at))) }
  })
}

// No random timeline lists every asset, so this always changes it.
fn plain_edit(at: Int) -> model.Edit {
  timeline = model.Timeline { assets: numbers(model.asset_count), scenes: [] }
  model.Edit { at, timeline, is_correction: false }
}

// ## Harm
// These don't ask the model what should be refused, so they don't share its mistakes.

fn Mirror.attempt(edit self, caller: TestClient, change: Change) {
  status = send(caller, @world, edit @ids, change).status()
  expect [201, 204, 409].has(status)
  if status != 409 { @world.apply(change) }
}

fn history() -> Set<List<Text?>> {
  Set.of(test_db.rows("""
    select airing::text from airing union all select renewal::text from renewal where is_bought
    """))
}

fn licensed_assets(pat: TestClient) -> Map<Int, List<Int>> {
  page = json.parse(pat.get("/licenses").body)
  Map.of_pairs(
    page.at("items").items().map(each => (each.at("id").int(), sorted_ids(each.at("asset_ids"))))
  )
}

test "without a correction, no change erases what has happened" (seed: u64) {
  set_time_limit(5m)
  var rng = random.new(seed)
  var world = generators.random_world(edit rng)
  for edit renewal in world.renewals { renewal.is_bought = rng.below(2) == 0 }
  with_mirror(world, (pat, mirror) => {
    var kinds = copy ChangeKind.all
    rng.shuffle(edit kinds)
    for kind in kinds {
      change = random_change(edit rng, mirror.world, kind, is_correction: false) else continue
      aired = pick(
        mirror.ids.assets,
        numbers(model.asset_count).filter(asset => mirror.world.has_aired(asset)),
      )
      (happened, licensed) = (history(), licensed_assets(pat))
      mirror.attempt(pat, change)

      expect history().has_all(happened)
      for id, now in licensed_assets(pat) {
        before = licensed.get(id) else panic("no change adds a license")
        expect before.all(asset => now.has(asset) or not aired.has(asset))
      }
    }
  })
}

// Returns the cleared days of each booked flight.
fn booked_days(pat: TestClient, mirror: Mirror) -> List<Set<Int>> {
  Mirror { world, ids } = mirror
  numbers(world.campaigns.size).filter(at => world.campaigns[at].is_booked).flat_map(at => {
    report = json.parse(pat.get("/campaigns/{ids.campaigns[at]}/check").body)
    report.at("flights").items().map(flight => Set.of(days_in(flight.at("cleared").items().list())))
  })
}

test "no designer's edit takes a day from a booked flight" (seed: u64) {
  set_time_limit(5m)
  var rng = random.new(seed)
  with_mirror(generators.random_crowded_world(edit rng), (_, mirror) => {
    dee = studio.add_member("dee", "designer")
    var had = booked_days(dee, mirror)
    for _ in 0..6 {
      mirror.attempt(dee, random_recut(edit rng, mirror.world))
      has = booked_days(dee, mirror)
      for at, days in has { expect days.has_all(had[at]) }
      had = has
    }
  })
}
