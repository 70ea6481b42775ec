// Enters a random studio through the routes, and compares the server's answers with the model's.
import json
import keys
import server/scenarios { TestClient }
import ./model { Flight, Term, World, date, numbers }
import ./studio

with scenarios
with Keys, KeyChecks = studio.fake_keys()

fn term_json(term: Term) -> Text {
  match term {
    :fixed(first, last) => studio.fixed(date(first), date(last))
    :perpetual(first) => json.object().put("type", "perpetual").put("from", date(first)).finish()
    :first_use(countdown) => json.object()
      .put("type", "first_use")
      .put("unit", countdown.unit.name)
      .put("length", countdown.length)
      .put("after", countdown.after)
      .finish()
  }
}

// The server's ids, by the model's positions.
data Ids { assets: List<Int>, cuts: List<Int>, licenses: List<Int>, campaign: Int }

fn pick(ids: [Int], positions: [Int]) -> List<Int> { positions.map(at => ids[at]) }

// The last flight is in a campaign of its own, so it only starts clocks.
fn enter(pat: TestClient, world: World) -> Ids {
  assets = numbers(model.asset_count).map(_ => studio.add_asset(pat, "Asset"))
  var scenes = List<Int>()
  for scene in world.scenes {
    scenes.push(studio.add_scene(pat, pick(assets, scene.assets), pick(scenes, scene.scenes)))
  }

  ads = [studio.add_ad(pat), studio.add_ad(pat)]
  cuts = world.cuts.map(cut => {
    studio.add_cut(
      pat,
      ads[cut.ad],
      pick(assets, cut.timeline.assets),
      pick(scenes, cut.timeline.scenes),
    )
  })

  licenses = world.licenses.map(each => {
    studio.add_license(
      pat,
      pick(assets, each.assets),
      term_json(each.term),
      each.territories.map(name => name[..]),
      each.media.map(name => name[..]),
    )
  })

  for renewal in world.renewals {
    id = studio.add_renewal(
      pat,
      licenses[renewal.license],
      term_json(renewal.term),
      "{renewal.price}",
    )
    if renewal.is_bought {
      expect pat.post("/renewals/{id}/purchase", "").status() == 204
    }
  }

  for airing in world.airings {
    _ = studio.add_airing(pat, cuts[airing.cut], date(airing.day))
  }

  flights = world.flights.map(each => {
    studio.flight(cuts[each.cut], date(each.first), date(each.last), each.territory, each.medium)
  })

  _ = studio.add_campaign(pat, flights.last_items(1))
  Ids { assets, cuts, licenses, campaign: studio.add_campaign(pat, flights[..flights.size - 1]) }
}

fn days_in(periods: [json.Node]) -> List<Int> {
  dates = periods.map(period => (period.at("from").text(), period.at("to").opt_text() else "9999"))
  numbers(model.horizon).filter(day => dates.any(((from, to)) => from <= date(day) <= to))
}

fn compare_flight(world: World, ids: Ids, flight: Flight, report: json.Node) {
  is_cleared = world.is_cleared(flight)
  expect report.at("is_cleared").bool() == is_cleared
  expect report.at("is_cleared_by_quote").bool() == world.is_cleared(flight, bought: -1)
  expect days_in(report.at("cleared").items().list())
    == flight.days().filter(day => world.can_show(flight, day))
  expect report.at("alternates").items().map(each => each.at("cut_id").int())
    == if is_cleared { [] } else { pick(ids.cuts, world.alternates(flight)) }

  for asset in world.ingredients(flight.cut) {
    gaps = report.at("gaps").items().filter(gap => gap.at("asset_id").int() == ids.assets[asset])
    expect days_in(gaps.map(gap => gap.at("days")))
      == flight.days().filter(day => not world.is_licensed(asset, flight, day))
  }

  if world.can_show(flight, flight.first) {
    expected = world.runs_out(flight)
    expect report.at("runs_out").has_value() == (expected is not none)
    (last, blamed) = expected else return
    named = report.at("runs_out").at("license_ids").items().map(each => each.int())
    expect report.at("runs_out").at("last_day").text() == date(last)
    expect Set.of(named) == Set.of(pick(ids.licenses, blamed.keys()))
  }
}

fn compare_windows(pat: TestClient, world: World, ids: Ids, flight: Flight) {
  answer = json.parse(pat.get("/cuts/{ids.cuts[flight.cut]}/windows?on={date(flight.first)}").body)
  here = answer.at("usable").items().filter(region => {
    region.at("territories").items().any(each => each.text() == flight.territory)
      and region.at("media").items().any(each => each.text() == flight.medium)
  })

  expect days_in(here.flat_map(region => region.at("windows").items().list()))
    == numbers(model.horizon).filter(day => world.can_show(flight, day))
}

test "the server agrees with a model that goes one day at a time" (seed: u64) {
  set_time_limit(5m)
  world = model.random_world(seed)
  studio.with_server(() => {
    pat = studio.add_member("pat", "producer")
    ids = enter(pat, world)
    checked = world.flights[..world.flights.size - 1]
    report = json.parse(pat.get("/campaigns/{ids.campaign}/check").body)
    for at, flight in checked {
      compare_flight(world, ids, flight, report.at("flights").item(at))
    }

    expect report.at("quote").at("total").float() == F64(world.least_cost(checked))

    // This one hasn't been planned, so it may start a clock sooner.
    compare_windows(pat, world, ids, Flight { ..checked[0], cut: 4, first: 4 })
  })
}
