// Enters a random studio through the routes, and compares the server's answers with the model's.
import json
import keys
import server/scenarios { TestClient }
import ./model { Expiry, Flight, Term, World, date, numbers }
import ./studio

with scenarios
with Keys, KeyChecks = studio.fake_keys()

fn term_json(term: Term) -> Text {
  match term {
    :fixed(first, last) => studio.fixed(date(first), date(last))
    :perpetual(first) => json.object().put("type", "perpetual").put("from", date(first)).finish()
    :first_use(countdown) => json.object()
      .put("type", "first_use")
      .put("unit", countdown.unit.name)
      .put("length", countdown.length)
      .put("after", countdown.after)
      .finish()
  }
}

// The server's ids, by the model's positions.
data Ids {
  assets: List<Int>,
  cuts: List<Int>,
  licenses: List<Int>,
  renewals: List<Int>,
  campaign: Int,
}

fn pick(ids: [Int], positions: [Int]) -> List<Int> { positions.map(at => ids[at]) }

// The last flight is in a campaign of its own, so it only starts clocks.
fn enter(pat: TestClient, world: World) -> Ids {
  assets = numbers(model.asset_count).map(_ => studio.add_asset(pat, "Asset"))
  var scenes = List<Int>()
  for scene in world.scenes {
    scenes.push(studio.add_scene(pat, pick(assets, scene.assets), pick(scenes, scene.scenes)))
  }

  ads = [studio.add_ad(pat), studio.add_ad(pat)]
  cuts = world.cuts.map(cut => {
    studio.add_cut(
      pat,
      ads[cut.ad],
      pick(assets, cut.timeline.assets),
      pick(scenes, cut.timeline.scenes),
    )
  })

  licenses = world.licenses.map(each => {
    studio.add_license(
      pat,
      pick(assets, each.assets),
      term_json(each.term),
      each.territories.map(name => name[..]),
      each.media.map(name => name[..]),
    )
  })

  renewals = world.renewals.map(renewal => {
    id = studio.add_renewal(
      pat,
      licenses[renewal.license],
      term_json(renewal.term),
      "{renewal.price}",
    )
    if renewal.is_bought {
      expect pat.post("/renewals/{id}/purchase", "").status() == 204
    }

    id
  })

  for airing in world.airings {
    _ = studio.add_airing(pat, cuts[airing.cut], date(airing.day))
  }

  flights = world.flights.map(each => {
    studio.flight(cuts[each.cut], date(each.first), date(each.last), each.territory, each.medium)
  })

  _ = studio.add_campaign(pat, flights.last_items(1))
  Ids {
    assets,
    cuts,
    licenses,
    renewals,
    campaign: studio.add_campaign(pat, flights[..flights.size - 1]),
  }
}

fn sorted_ids(list: json.Node) -> List<Int> { list.items().map(each => each.int()).sorted() }

fn days_in(periods: [json.Node]) -> List<Int> {
  dates = periods.map(period => (period.at("from").text(), period.at("to").opt_text() else "9999"))
  numbers(model.horizon).filter(day => dates.any(((from, to)) => from <= date(day) <= to))
}

fn compare_expiry(ids: Ids, expected: Expiry?, shown: json.Node) {
  expect shown.has_value() == (expected is not none)
  found = expected else return
  named = shown.at("licenses")
    .items()
    .map(each => (each.at("license_id").int(), each.at("asset_id").int()))
  endings =
    Set.of(found.endings.map(((license, asset)) => (ids.licenses[license], ids.assets[asset])))
  expect shown.at("last_day").text() == date(found.last)
  expect named.sorted() == endings.keys().sorted()
}

fn compare_clocks(world: World, ids: Ids, flights: [Flight], shown: json.Node) {
  clocked = Set.of(flights.flat_map(flight => world.clocked(flight.cut)))
  expected = clocked.map(license => {
    start = world.clock(license, flights) else panic("one of these flights uses it")
    (ids.licenses[license], date(start.day), copy start.by)
  })

  clocks = shown.items()
    .map(each => (each.at("license_id").int(), each.at("day").text(), each.at("by").text()))
  expect clocks.sorted() == expected.sorted()
}

fn compare_gaps(world: World, ids: Ids, flight: Flight, shown: json.Node) {
  for asset in numbers(model.asset_count) {
    gaps = shown.items().filter(gap => gap.at("asset_id").int() == ids.assets[asset])
    is_used = world.ingredients(flight.cut).has(asset)
    expect days_in(gaps.map(gap => gap.at("days")))
      == flight.days().filter(day => is_used and not world.is_licensed(asset, flight, day))

    for gap in gaps {
      expect gap.at("is_renewable").bool()
        == days_in([gap.at("days")]).all(day => world.is_licensed(asset, flight, day, bought: -1))
    }
  }
}

fn compare_alternates(world: World, ids: Ids, flight: Flight, shown: json.Node) {
  cuts = if world.is_cleared(flight) { List<Int>() } else { world.alternates(flight) }
  expect shown.items().map(each => each.at("cut_id").int()) == pick(ids.cuts, cuts)
  for at, cut in cuts {
    expect sorted_ids(shown.item(at).at("starts_clocks"))
      == pick(ids.licenses, world.clocks_moved_by(Flight { ..flight, cut }))
  }
}

fn compare_flight(world: World, ids: Ids, flight: Flight, report: json.Node) {
  expect report.at("is_cleared").bool() == world.is_cleared(flight)
  expect report.at("is_cleared_by_quote").bool() == world.is_cleared(flight, bought: -1)
  expect days_in(report.at("cleared").items().list())
    == flight.days().filter(day => world.can_show(flight, day))
  compare_gaps(world, ids, flight, report.at("gaps"))
  compare_alternates(world, ids, flight, report.at("alternates"))

  (expected, shown) = (world.runs_out(flight), report.at("runs_out"))
  expect shown.has_value() == (expected is not none)
  if expected is some(found) {
    blamed = Set.of(found.endings.map(((license, _)) => ids.licenses[license]))
    expect shown.at("last_day").text() == date(found.last)
    expect sorted_ids(shown.at("license_ids")) == blamed.keys().sorted()
  }
}

// Several sets of renewals may tie for the cheapest, so this checks the one that was quoted.
fn compare_quote(world: World, ids: Ids, flights: [Flight], quote: json.Node) {
  var bought = 0, total = 0
  for line in quote.at("renewals").items() {
    at = ids.renewals.find(line.at("renewal_id").int()) else panic("that renewal isn't listed")
    renewal = world.renewals[at]
    expect not renewal.is_bought and (bought >> at) & 1 == 0
    expect line.at("license_id").int() == ids.licenses[renewal.license]
    expect line.at("price").float() == F64(renewal.price)
    bought += 1 << at
    total += renewal.price
  }

  expect flights.all(each => world.is_cleared(each, bought) == world.is_cleared(each, bought: -1))
  expect quote.at("total").float() == F64(total)
  expect total == world.least_cost(flights) and quote.at("is_cheapest").bool()
}

fn compare_campaign(world: World, ids: Ids, flights: [Flight], report: json.Node) {
  for at, flight in flights {
    compare_flight(world, ids, flight, report.at("flights").item(at))
  }

  expect report.at("is_cleared").bool() == flights.all(each => world.is_cleared(each))
  expect report.at("is_cleared_by_quote").bool()
    == flights.all(each => world.is_cleared(each, bought: -1))
  compare_quote(world, ids, flights, report.at("quote"))
  compare_expiry(ids, world.campaign_runs_out(flights), report.at("runs_out"))
  compare_clocks(world, ids, flights, report.at("clocks"))
}

// Asks about every market, supposing that the flight's cut airs on its first day.
fn compare_windows(pat: TestClient, world: World, ids: Ids, supposed: Flight) {
  answer =
    json.parse(pat.get("/cuts/{ids.cuts[supposed.cut]}/windows?on={date(supposed.first)}").body)
  compare_clocks(world, ids, [supposed], answer.at("clocks"))
  expect answer.at("ingredients").items().map(each => each.at("asset_id").int())
    == pick(ids.assets, world.ingredients(supposed.cut))

  // No license names JP, so only a worldwide one reaches it.
  for territory in ["US", "FR", "JP"] {
    for medium in ["tv", "cinema"] {
      compare_market(world, ids, Flight { ..supposed, territory, medium }, answer.at("usable"))
    }
  }
}

fn compare_market(world: World, ids: Ids, flight: Flight, usable: json.Node) {
  here = usable.items().filter(region => {
    region.at("territories").items().any(each => each.text() == flight.territory)
      and region.at("media").items().any(each => each.text() == flight.medium)
  })

  cleared = numbers(model.horizon).filter(day => world.can_show(flight, day))
  expect here.size == if cleared.is_empty() { 0 } else { 1 }
  for region in here {
    expect days_in(region.at("windows").items().list()) == cleared
    compare_expiry(ids, world.runs_out(flight), region.at("runs_out"))
  }
}

test "the server agrees with a model that goes one day at a time" (seed: u64) {
  set_time_limit(5m)
  world = model.random_world(seed)
  studio.with_server(() => {
    pat = studio.add_member("pat", "producer")
    ids = enter(pat, world)
    checked = world.flights[..world.flights.size - 1]
    report = json.parse(pat.get("/campaigns/{ids.campaign}/check").body)
    compare_campaign(world, ids, checked, report.root())

    // This one hasn't been planned, so it may start a clock sooner.
    compare_windows(pat, world, ids, Flight { ..checked[0], cut: 4, first: 4 })
  })
}
