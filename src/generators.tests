// Draws random studios for the model, and random changes to them.
import random
import ./model {
  Airing, Campaign, Change, Countdown, Cut, Edit, Flight, License, Renewal, Term, Timeline, World,
  asset_count, numbers,
}

// ## Studios

const scene_count = 3
const cut_count = 5
const license_count = 7
const highest_price = 8

// This leaves the last cut in an ad of its own.
const cuts_per_ad = cut_count - 1

// The model tries every set of renewals, so there can't be many.
const renewal_count = 6

fn some_of(edit rng: random.Rng, count: Size, most: Int) -> List<Int> {
  var all = numbers(count)
  rng.shuffle(edit all)
  copy all.first_items(1 + rng.below(most))
}

// It may list any of the first `reusable` scenes.
fn random_timeline(edit rng: random.Rng, reusable: Size) -> Timeline {
  scenes = if rng.below(3) == 0 { List<Int>() } else { some_of(edit rng, reusable, 2) }
  needs_asset = scenes.is_empty() or rng.below(2) == 0
  Timeline { assets: if needs_asset { some_of(edit rng, asset_count, 1) } else { [] }, scenes }
}

// A renewal begins at about the time that a license ends, so some overlap and some leave a gap.
fn random_term(edit rng: random.Rng, is_renewal: Bool) -> Term {
  delay = rng.below(3) + if is_renewal { 6 + rng.below(6) } else { 0 }
  length = 6 + rng.below(12)
  match rng.below(8) {
    0 => :perpetual(delay)
    1 | 2 => :first_use(Countdown {
      unit: :months,
      after: if is_renewal { rng.below(2) } else { 0 },
      length: 1,
    })
    3 => :first_use(Countdown { unit: :weeks, after: delay / 6, length: length / 6 })
    4 => :first_use(Countdown { unit: :days, after: delay, length })
    else => :fixed(delay, delay + length - 1)
  }
}

// Most licenses and flights are for the same market, so that they meet.
fn mostly(edit rng: random.Rng, usual: Str, other: Str) -> Text {
  if rng.below(8) == 0 { other } else { usual }
}

fn random_license(edit rng: random.Rng) -> License {
  var territories: List<Text> = [
    mostly(edit rng, if rng.below(2) == 0 { "US" } else { "worldwide" }, "CA"),
  ]
  var media: List<Text> = [mostly(edit rng, "tv", "radio")]
  if rng.below(2) == 0 { territories.insert(rng.below(2), "FR") }
  if rng.below(2) == 0 { media.insert(rng.below(2), "cinema") }

  assets = some_of(edit rng, asset_count, 2)
  License { assets, territories, media, term: random_term(edit rng, is_renewal: false) }
}

// A few are late enough to meet the end of a month's term.
fn random_flight(edit rng: random.Rng) -> Flight {
  (territory, medium) = (mostly(edit rng, "US", "FR"), mostly(edit rng, "tv", "cinema"))
  first = 2 + rng.below(14) + if rng.below(5) == 0 { 24 } else { 0 }
  Flight { cut: rng.below(cut_count), territory, medium, first, last: first + rng.below(10) }
}

fn random_airing(edit rng: random.Rng, today: Int) -> Airing {
  Airing { cut: rng.below(cut_count), day: rng.below(today + 1) }
}

fn random_buy_by(edit rng: random.Rng, today: Int) -> Int? {
  if rng.below(2) == 0 { none } else { today - 1 + rng.below(3) }
}

pub fn random_world(edit rng: random.Rng) -> World {
  var world = World { today: rng.below(12) }
  for count in 0..scene_count { world.scenes.push(random_timeline(edit rng, count)) }
  for at in 0..cut_count {
    world.cuts.push(Cut { ad: at / cuts_per_ad, timeline: random_timeline(edit rng, scene_count) })
  }

  for _ in 0..license_count { world.licenses.push(random_license(edit rng)) }

  for _ in 0..renewal_count {
    (license, price, is_bought) =
      (rng.below(license_count), rng.below(highest_price + 1), rng.below(6) == 0)
    world.renewals.push(Renewal {
      license,
      term: random_term(edit rng, is_renewal: true),
      price,
      is_bought,
      buy_by: random_buy_by(edit rng, world.today),
    })
  }

  for _ in 0..rng.below(3) { world.airings.push(random_airing(edit rng, world.today)) }
  for flight_count in [4, 1, 1] {
    flights = List.filled_by(flight_count, _ => random_flight(edit rng))
    world.campaigns.push(Campaign { flights, is_booked: rng.below(3) != 0 })
  }

  world
}

// Nothing has aired yet, and many licenses and flights are still to begin.
pub fn random_young_world(edit rng: random.Rng) -> World {
  today = rng.below(3)
  World { ..random_world(edit rng), today, airings: [] }
}

// Every asset has a short clock and nothing has aired, so an earlier flight often costs others
// days. The first campaign is a draft, and the rest are booked.
pub fn random_crowded_world(edit rng: random.Rng) -> World {
  var world = World { ..random_young_world(edit rng), licenses: [], renewals: [], campaigns: [] }
  for asset in 0..asset_count {
    term: Term =
      :first_use(Countdown { unit: :days, after: rng.below(2), length: 8 + rng.below(8) })
    world.licenses.push(License {
      assets: [asset],
      territories: ["worldwide"],
      media: ["tv"],
      term,
    })
  }

  for at in 0..renewal_count {
    (term, price) = (random_term(edit rng, is_renewal: true), rng.below(highest_price + 1))
    world.renewals.push(Renewal {
      license: at % asset_count,
      term,
      price,
      is_bought: false,
      buy_by: random_buy_by(edit rng, world.today),
    })
  }

  for at in 0..4 {
    flights = List.filled_by(2, _ => {
      (flight, delay) = (random_flight(edit rng), if at == 0 { 0 } else { 8 })
      Flight { ..flight, first: flight.first + delay, last: flight.last + delay }
    })

    world.campaigns.push(Campaign { flights, is_booked: at != 0 })
  }

  world
}

// ## Changes

// There's one for each case of `Change`.
pub type ChangeKind =
  | edit_scene
  | edit_cut
  | replace_license
  | delete_license
  | buy_renewal
  | delete_renewal
  | add_airing
  | delete_airing
  | replace_campaign
  | book
  | release
  | delete_campaign

fn position_in<T>(edit rng: random.Rng, items: [T]) -> Int? { rng.choice(numbers(items.size)) }

// It's none if there's nothing to make that kind of change to.
pub fn random_change(
  edit rng: random.Rng,
  world: World,
  kind: ChangeKind,
  is_correction: Bool,
) -> Change? {
  match kind {
    :edit_scene => {
      // It may list the scene itself, or a later one that contains it.
      at = rng.below(scene_count)
      timeline = random_timeline(edit rng, if rng.below(3) == 0 { scene_count } else { at })
      :edit_scene(Edit { at, timeline, is_correction })
    }
    :edit_cut => {
      at = rng.below(cut_count)
      :edit_cut(Edit { at, timeline: random_timeline(edit rng, scene_count), is_correction })
    }
    :replace_license => {
      at = try position_in(edit rng, world.licenses)
      :replace_license(at, random_license(edit rng), is_correction)
    }
    :delete_license => :delete_license(try position_in(edit rng, world.licenses), is_correction)
    :buy_renewal => :buy_renewal(try position_in(edit rng, world.renewals), is_correction)
    :delete_renewal => :delete_renewal(try position_in(edit rng, world.renewals), is_correction)
    :add_airing => :add_airing(random_airing(edit rng, world.today))
    :delete_airing => :delete_airing(try position_in(edit rng, world.airings), is_correction)
    :replace_campaign => {
      flights = List.filled_by(1 + rng.below(4), _ => random_flight(edit rng))
      :replace_campaign(try position_in(edit rng, world.campaigns), flights, is_correction)
    }
    :book => {
      renewals = numbers(world.renewals.size).filter(_ => rng.below(4) == 0)
      :book(try position_in(edit rng, world.campaigns), renewals)
    }
    :release => :release(try position_in(edit rng, world.campaigns), is_correction)
    :delete_campaign => :delete_campaign(try position_in(edit rng, world.campaigns), is_correction)
  }
}

// Changes what a scene or a cut contains, with no correction.
pub fn random_recut(edit rng: random.Rng, world: World) -> Change {
  kind: ChangeKind = if rng.below(2) == 0 { :edit_scene } else { :edit_cut }
  random_change(edit rng, world, kind, is_correction: false) else panic("there are scenes and cuts")
}
