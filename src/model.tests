// A slow model of the spec, which goes one day at a time and calls none of the program's code.
import random

pub data Timeline { assets: List<Int>, scenes: List<Int> }
pub data Cut { ad: Int, timeline: Timeline }
pub data Term { is_from_first_use: Bool, offset: Int, length: Int }
pub data License { assets: List<Int>, territory: Text, medium: Text, term: Term }
pub data Renewal { license: Int, term: Term, price: Int, is_bought: Bool }
pub data Airing { cut: Int, day: Int }
pub data Flight { cut: Int, territory: Text, medium: Text, first: Int, last: Int }

// Everything is known by its position in a list, and days count from 0.
pub data World {
  scenes: List<Timeline> = [],
  cuts: List<Cut> = [],
  licenses: List<License> = [],
  renewals: List<Renewal> = [],
  airings: List<Airing> = [],
  flights: List<Flight> = [],
}

pub const asset_count = 4

// Every term has ended by then.
pub const horizon = 60

pub fn numbers(count: Size) -> List<Int> { List.filled_by(count, at => Int(at)) }

fn World.contains(self, timeline: Timeline, asset: Int) -> Bool {
  timeline.assets.has(asset) or timeline.scenes.any(scene => @contains(@scenes[scene], asset))
}

pub fn World.ingredients(self, cut: Int) -> List<Int> {
  numbers(asset_count).filter(asset => @contains(@cuts[cut].timeline, asset))
}

// `bought` has a bit for each renewal that's supposed to be bought as well.
pub fn World.allows(self, license: Int, flight: Flight, day: Int, bought: Int = 0) -> Bool {
  held = @licenses[license]
  if held.medium != flight.medium or not ["worldwide", flight.territory[..]].has(held.territory) {
    return false
  }

  uses = @airings + (@flights + [flight]).map(each => Airing { cut: each.cut, day: each.first })
  clock = uses
      .filter(each => @ingredients(each.cut).any(asset => held.assets.has(asset)))
      .map(each => each.day)
      .min()
    else return false

  var terms: List<Term> = [held.term]
  for at, renewal in @renewals {
    if renewal.license == license and (renewal.is_bought or (bought >> at) & 1 == 1) {
      terms.push(renewal.term)
    }
  }

  terms.any(term => {
    begins = term.offset + if term.is_from_first_use { clock } else { 0 }
    begins <= day < begins + term.length
  })
}

pub fn World.is_licensed(self, asset: Int, flight: Flight, day: Int, bought: Int = 0) -> Bool {
  numbers(@licenses.size)
    .any(at => @licenses[at].assets.has(asset) and @allows(at, flight, day, bought))
}

pub fn World.can_show(self, flight: Flight, day: Int, bought: Int = 0) -> Bool {
  @ingredients(flight.cut).all(asset => @is_licensed(asset, flight, day, bought))
}

pub fn Flight.days(self) -> List<Int> { numbers(@last - @first + 1).map(at => @first + at) }

pub fn World.is_cleared(self, flight: Flight, bought: Int = 0) -> Bool {
  flight.days().all(day => @can_show(flight, day, bought))
}

pub fn World.alternates(self, flight: Flight) -> List<Int> {
  numbers(@cuts.size)
    .filter(cut => @cuts[cut].ad == @cuts[flight.cut].ad and @is_cleared(Flight { ..flight, cut }))
}

// For a flight that can start, returns the last day that it could run, and the licenses to blame.
pub fn World.runs_out(self, flight: Flight) -> (Int, Set<Int>) {
  var last = flight.first
  while @can_show(flight, last + 1) { last += 1 }
  lacking = @ingredients(flight.cut).filter(asset => not @is_licensed(asset, flight, last + 1))
  blamed = numbers(@licenses.size).filter(at => {
    @licenses[at].assets.any(asset => lacking.has(asset)) and @allows(at, flight, last)
  })

  (last, Set.of(blamed))
}

// Tries every set of renewals.
pub fn World.least_cost(self, flights: [Flight]) -> Int {
  subsets = 1 << @renewals.size
  renewable = flights.filter(flight => @is_cleared(flight, subsets - 1))
  enough = numbers(subsets).filter(bought => renewable.all(flight => @is_cleared(flight, bought)))
  costs = enough.map(
    bought => numbers(@renewals.size).sum(at => ((bought >> at) & 1) * @renewals[at].price)
  )
  costs.min() else panic("buying everything is enough")
}

fn some_of(edit rng: random.Rng, count: Size, most: Int) -> List<Int> {
  var all = numbers(count)
  rng.shuffle(edit all)
  copy all.first_items(1 + rng.below(most))
}

fn random_timeline(edit rng: random.Rng, scene_count: Size) -> Timeline {
  scenes = if rng.below(3) == 0 { List<Int>() } else { some_of(edit rng, scene_count, 2) }
  needs_asset = scenes.is_empty() or rng.below(2) == 0
  Timeline { assets: if needs_asset { some_of(edit rng, asset_count, 1) } else { [] }, scenes }
}

fn random_term(edit rng: random.Rng, earliest: Int) -> Term {
  Term {
    is_from_first_use: rng.below(2) == 0,
    offset: earliest + rng.below(3),
    length: 6 + rng.below(12),
  }
}

// Most licenses and flights are for the same market, so that they meet.
fn mostly(edit rng: random.Rng, usual: Str, other: Str) -> Text {
  if rng.below(8) == 0 { other } else { usual }
}

pub fn random_world(seed: u64) -> World {
  var rng = random.new(seed), world = World {}
  for count in 0..3 { world.scenes.push(random_timeline(edit rng, count)) }
  for at in 0..5 {
    world.cuts.push(Cut { ad: at / 4, timeline: random_timeline(edit rng, 3) })
  }

  for _ in 0..7 {
    world.licenses.push(License {
      assets: some_of(edit rng, asset_count, 2),
      territory: mostly(edit rng, if rng.below(2) == 0 { "US" } else { "worldwide" }, "FR"),
      medium: mostly(edit rng, "tv", "cinema"),
      term: random_term(edit rng, 0),
    })
  }

  for _ in 0..6 {
    (license, price, is_bought) = (rng.below(7), rng.below(9), rng.below(6) == 0)
    world.renewals.push(Renewal {
      license,
      term: random_term(edit rng, 6 + rng.below(6)),
      price,
      is_bought,
    })
  }

  for _ in 0..rng.below(3) {
    world.airings.push(Airing { cut: rng.below(5), day: rng.below(10) })
  }

  for _ in 0..5 {
    (territory, medium) = (mostly(edit rng, "US", "FR"), mostly(edit rng, "tv", "cinema"))
    first = 2 + rng.below(14)
    world.flights.push(Flight {
      cut: rng.below(5),
      territory,
      medium,
      first,
      last: first + rng.below(10),
    })
  }

  world
}
