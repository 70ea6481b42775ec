// A slow model of the spec, which goes one day at a time and calls none of the program's code.
import random

pub data Timeline { assets: List<Int>, scenes: List<Int> }
pub data Cut { ad: Int, timeline: Timeline }
pub type Unit = days | weeks | months
pub data Countdown { unit: Unit, after: Int, length: Int }
pub type Term = fixed(Int, Int) | perpetual(Int) | first_use(Countdown)
pub data License { assets: List<Int>, territories: List<Text>, media: List<Text>, term: Term }
pub data Renewal { license: Int, term: Term, price: Int, is_bought: Bool, buy_by: Int? }
pub data Airing { cut: Int, day: Int }
pub data Flight { cut: Int, territory: Text, medium: Text, first: Int, last: Int }
pub data Campaign { flights: List<Flight>, is_booked: Bool }

// Everything is known by its position in a list, and days count from 0.
pub data World {
  today: Int,
  scenes: List<Timeline> = [],
  cuts: List<Cut> = [],
  licenses: List<License> = [],
  renewals: List<Renewal> = [],
  airings: List<Airing> = [],
  campaigns: List<Campaign> = [],
}

pub const asset_count = 4

// Every term that has an end has ended before then.
pub const horizon = 110

// Day 0 is January 20, so that some months end in a short February.
const days_before_day_0 = 19
const month_lengths = [31, 28, 31, 30, 31, 30, 31]

// Returns the month and the day of the month, both counted from 0.
fn month_and_day(day: Int) -> (Int, Int) {
  var month = 0, left = day + days_before_day_0
  while left >= month_lengths[month] {
    left -= month_lengths[month]
    month += 1
  }

  (month, left)
}

pub fn date(day: Int) -> Text {
  (month, of_month) = month_and_day(day)
  "2027-{(month + 1).zero_pad(2)}-{(of_month + 1).zero_pad(2)}"
}

fn later(day: Int, count: Int, unit: Unit) -> Int {
  match unit {
    :days => day + count
    :weeks => day + 7 * count
    :months => {
      (month, of_month) = month_and_day(day)
      first_of_month = month_lengths[..month + count].sum() - days_before_day_0
      first_of_month + min(of_month, month_lengths[month + count] - 1)
    }
  }
}

expect date(11) == "2027-01-31" and date(later(11, 1, :months)) == "2027-02-28"

fn Term.has(self, day: Int, clock: Int) -> Bool {
  match self {
    :fixed(first, last) => first <= day <= last
    :perpetual(first) => first <= day
    :first_use(Countdown { unit, after, length }) =>
      later(clock, after, unit) <= day < later(clock, after + length, unit)
  }
}

pub fn numbers(count: Size) -> List<Int> { List.filled_by(count, at => Int(at)) }

fn World.contains(self, timeline: Timeline, asset: Int) -> Bool {
  timeline.assets.has(asset) or timeline.scenes.any(scene => @contains(@scenes[scene], asset))
}

pub fn World.ingredients(self, cut: Int) -> List<Int> {
  numbers(asset_count).filter(asset => @contains(@cuts[cut].timeline, asset))
}

fn World.is_under(self, cut: Int, license: Int) -> Bool {
  @licenses[license].assets.any(asset => @contains(@cuts[cut].timeline, asset))
}

fn Campaign.booked_flights(self) -> List<Flight> { @flights.filter(_ => @is_booked) }

pub fn World.with_booked(self, campaign: Int) -> World {
  var world = self
  world.campaigns[campaign].is_booked = true
  world
}

pub data Start { day: Int, by: Text, campaign: Int? = none }

// In a tie, the first that's listed here wins.
pub fn World.clock(self, license: Int, supposed: [Flight]) -> Start? {
  planned = numbers(@campaigns.size).flat_map(campaign => {
    @campaigns[campaign].booked_flights()
      .map(each => (each.cut, Start { day: each.first, by: "plan", campaign }))
  })

  uses = @airings.map(each => (each.cut, Start { day: each.day, by: "airing" }))
    + planned
    + supposed.map(each => (each.cut, Start { day: each.first, by: "supposition" }))
  starts =
    uses.filter_map(((cut, start)) => if @is_under(cut, license) { copy start } else { none })
  starts.sorted_by(start => start.day).first()
}

// Returns the cut's licenses that have a first-use term or renewal.
pub fn World.clocked(self, cut: Int) -> List<Int> {
  numbers(@licenses.size).filter(at => {
    @is_under(cut, at)
      and (@licenses[at].term is :first_use(_)
        or @renewals.any(each => each.license == at and each.term is :first_use(_)))
  })
}

pub fn World.clocks_moved_by(self, flight: Flight) -> List<Int> {
  @clocked(flight.cut).filter(at => @clock(at, [flight])?.day != @clock(at, [])?.day)
}

pub fn World.is_too_late(self, renewal: Int) -> Bool {
  not @renewals[renewal].is_bought and @renewals[renewal].buy_by is some(last) and last < @today
}

// `bought` has a bit for each renewal that's supposed to be bought as well, if it still can be.
pub fn World.allows(self, license: Int, flight: Flight, day: Int, bought: Int = 0) -> Bool {
  held = @licenses[license]
  is_in_territory = held.territories.has(flight.territory) or held.territories.has("worldwide")
  if not is_in_territory or not held.media.has(flight.medium) { return false }

  clock = @clock(license, [flight]) else return false
  var terms: List<Term> = [held.term]
  for at, renewal in @renewals {
    if renewal.license != license { continue }
    if renewal.is_bought or (bought >> at) & 1 == 1 and not @is_too_late(at) {
      terms.push(renewal.term)
    }
  }

  terms.any(term => term.has(day, clock.day))
}

pub fn World.is_licensed(self, asset: Int, flight: Flight, day: Int, bought: Int = 0) -> Bool {
  numbers(@licenses.size)
    .any(at => @licenses[at].assets.has(asset) and @allows(at, flight, day, bought))
}

pub fn World.can_show(self, flight: Flight, day: Int, bought: Int = 0) -> Bool {
  @ingredients(flight.cut).all(asset => @is_licensed(asset, flight, day, bought))
}

pub fn World.day_to_suppose(self, cut: Int, territory: Str, medium: Str) -> Int {
  flight = Flight { cut, territory, medium, first: @today, last: horizon }
  if @clocks_moved_by(flight).is_empty() { return @today }
  for day in @today..horizon {
    if @can_show(Flight { ..flight, first: day }, day) { return day }
  }

  @today
}

pub fn Flight.days(self) -> List<Int> { numbers(@last - @first + 1).map(at => @first + at) }

pub fn World.is_cleared(self, flight: Flight, bought: Int = 0) -> Bool {
  flight.days().all(day => @can_show(flight, day, bought))
}

pub fn World.alternates(self, flight: Flight) -> List<Int> {
  numbers(@cuts.size)
    .filter(cut => @cuts[cut].ad == @cuts[flight.cut].ad and @is_cleared(Flight { ..flight, cut }))
}

// Each ending is a license and an asset.
pub data Expiry { last: Int, endings: List<(Int, Int)> }

fn earliest(expiries: [Expiry]) -> Expiry? {
  last = try expiries.map(each => each.last).min()
  Expiry {
    last,
    endings: expiries.filter(each => each.last == last).flat_map(each => copy each.endings),
  }
}

fn World.asset_runs_out(self, asset: Int, flight: Flight, since: Int) -> Expiry? {
  licensed = numbers(horizon + 1).filter(day => day >= since and @is_licensed(asset, flight, day))
  var last = try (licensed.last_where(day => day <= flight.first) else licensed.first())
  while licensed.has(last + 1) { last += 1 }
  if last == horizon { return none }

  blamed = numbers(@licenses.size)
    .filter(at => @licenses[at].assets.has(asset) and @allows(at, flight, last))
  Expiry { last, endings: blamed.map(at => (at, asset)) }
}

pub fn World.runs_out(self, flight: Flight) -> Expiry? {
  first_usable = numbers(horizon).first_where(day => @can_show(flight, day)) else 0
  earliest(
    @ingredients(flight.cut).filter_map(asset => @asset_runs_out(asset, flight, first_usable))
  )
}

pub fn World.campaign_runs_out(self, flights: [Flight]) -> Expiry? {
  var harmful = List<Expiry>(), harmless = List<Expiry>()
  for flight in flights {
    found = @runs_out(flight) else continue
    if found.last < flight.last { harmful.push(found) } else { harmless.push(found) }
  }

  earliest(harmful) else earliest(harmless)
}

// The position of a booked flight, and a run of days that it loses.
pub data Break { campaign: Int, flight: Int, first: Int, last: Int }

// Returns what campaigns lose when a change leads to `after`, apart from any that was itself
// changed.
pub fn World.breaks(self, changed: Int?, after: World) -> List<Break> {
  var runs = List<Break>()
  for campaign, other in @campaigns {
    if campaign == changed { continue }
    for at, flight in other.booked_flights() {
      lost = flight.days().filter(day => @can_show(flight, day) and not after.can_show(flight, day))
      for first in lost.filter(day => not lost.has(day - 1)) {
        var last = first
        while lost.has(last + 1) { last += 1 }
        runs.push(Break { campaign, flight: at, first, last })
      }
    }
  }

  runs
}

pub fn World.saves(self, run: Break, bought: Int) -> Bool {
  flight = @campaigns[run.campaign].flights[run.flight]
  flight.days().all(day => day < run.first or day > run.last or @can_show(flight, day, bought))
}

fn World.cost(self, bought: Int) -> Int {
  numbers(@renewals.size).sum(at => ((bought >> at) & 1) * @renewals[at].price)
}

// Tries every set of renewals.
pub fn World.least_cost(self, flights: [Flight], breaks: [Break]) -> Int {
  subsets = 1 << @renewals.size
  renewable = flights.filter(flight => @is_cleared(flight, subsets - 1))
  cheapest_first = numbers(subsets).sorted_by(bought => @cost(bought))
  to_save = breaks.filter(run => @saves(run, subsets - 1))
  enough = cheapest_first.first_where(bought => {
    renewable.all(flight => @is_cleared(flight, bought)) and to_save.all(run => @saves(run, bought))
  })

  @cost(enough else panic("buying everything is enough"))
}

// ## Changes

pub data Edit { at: Int, timeline: Timeline, is_correction: Bool }

pub type Change =
  | edit_scene(Edit)
  | edit_cut(Edit)
  | replace_license(at: Int, license: License, is_correction: Bool)
  | delete_license(at: Int, is_correction: Bool)
  | buy_renewal(at: Int, is_correction: Bool)
  | delete_renewal(at: Int, is_correction: Bool)
  | add_airing(Airing)
  | delete_airing(at: Int, is_correction: Bool)
  | replace_campaign(at: Int, flights: List<Flight>, is_correction: Bool)
  | delete_campaign(at: Int, is_correction: Bool)
  | book(at: Int, renewals: List<Int>)
  | release(at: Int, is_correction: Bool)

fn World.reuses(self, timeline: Timeline, scene: Int) -> Bool {
  timeline.scenes.any(inner => inner == scene or @reuses(@scenes[inner], scene))
}

fn Edit.would_rewrite(self, aired: Timeline) -> Bool {
  not @is_correction
    and (Set.of(@timeline.assets) != Set.of(aired.assets)
      or Set.of(@timeline.scenes) != Set.of(aired.scenes))
}

fn World.begun(self, campaign: Campaign) -> List<Flight> {
  campaign.booked_flights().filter(flight => flight.first <= @today)
}

// Returns the cuts that have an airing, or a booked flight that has begun.
fn World.locked_cuts(self) -> List<Int> {
  begun = @campaigns.flat_map(campaign => @begun(campaign))
  @airings.map(airing => airing.cut) + begun.map(flight => flight.cut)
}

pub fn World.has_aired(self, asset: Int) -> Bool {
  @locked_cuts().any(cut => @ingredients(cut).has(asset))
}

fn World.drops_aired(self, license: Int, kept: [Int]) -> Bool {
  @licenses[license].assets.any(asset => @has_aired(asset) and not kept.has(asset))
}

fn World.drops_begun(self, campaign: Int, kept: [Flight]) -> Bool {
  @begun(@campaigns[campaign]).any(ran => kept.all(new => Flight { ..new, last: ran.last } != ran))
}

// Returns the code with which a change is refused, if it is, though the caller's role allows it.
pub fn World.refusal(self, change: Change) -> Text? {
  match change {
    :edit_scene(new) => {
      is_locked = @locked_cuts().any(cut => @reuses(@cuts[cut].timeline, new.at))
      if is_locked and new.would_rewrite(@scenes[new.at]) { return "has_aired" }
      if @reuses(new.timeline, new.at) { return "circular" }
      if new.is_correction { none } else { @refusal_for_breaks(none, change) }
    }
    :edit_cut(new) => {
      is_locked = @locked_cuts().has(new.at)
      if is_locked and new.would_rewrite(@cuts[new.at].timeline) { return "has_aired" }
      if new.is_correction { none } else { @refusal_for_breaks(none, change) }
    }
    :replace_campaign(at, flights, false) if @drops_begun(at, flights) => "has_aired"
    :delete_campaign(at, false) | :release(at, false) if @drops_begun(at, []) => "has_aired"
    :replace_license(at, license, false) if @drops_aired(at, license.assets) => "has_aired"
    :delete_airing(_, false) => "has_aired"
    :delete_renewal(at, false) if @renewals[at].is_bought => "is_bought"
    :delete_license(at, false) if @renewals.any(each => each.license == at and each.is_bought) =>
      "is_bought"
    :buy_renewal(at, false) if @is_too_late(at) => "offer_ended"
    :book(_, renewals) if renewals.any(at => @is_too_late(at)) => "offer_ended"
    :replace_campaign(at, _, _) | :book(at, _) => @refusal_for_breaks(at, change)
    else => none
  }
}

fn World.refusal_for_breaks(self, changed: Int?, change: Change) -> Text? {
  var after = copy self
  after.apply(change)
  if @breaks(changed, after).is_empty() { none } else { "breaks_booking" }
}

pub fn World.apply(edit self, change: Change) {
  match change {
    :edit_scene(new) => @scenes[new.at] = new.timeline
    :edit_cut(new) => @cuts[new.at].timeline = new.timeline
    :replace_license(at, license, _) => @licenses[at] = license
    :delete_license(at, _) => {
      @licenses.remove(at)
      @renewals.retain(renewal => renewal.license != at)
      for edit renewal in @renewals {
        if renewal.license > at { renewal.license -= 1 }
      }
    }
    :buy_renewal(at, _) => @renewals[at].is_bought = true
    :delete_renewal(at, _) => @renewals.remove(at)
    :add_airing(airing) => @airings.push(airing)
    :delete_airing(at, _) => @airings.remove(at)
    :replace_campaign(at, flights, _) => @campaigns[at].flights = flights
    :delete_campaign(at, _) => @campaigns.remove(at)
    :book(at, renewals) => {
      @campaigns[at].is_booked = true
      for renewal in renewals { @renewals[renewal].is_bought = true }
    }
    :release(at, _) => @campaigns[at].is_booked = false
  }
}

// ## Random studios

fn some_of(edit rng: random.Rng, count: Size, most: Int) -> List<Int> {
  var all = numbers(count)
  rng.shuffle(edit all)
  copy all.first_items(1 + rng.below(most))
}

fn random_timeline(edit rng: random.Rng, scene_count: Size) -> Timeline {
  scenes = if rng.below(3) == 0 { List<Int>() } else { some_of(edit rng, scene_count, 2) }
  needs_asset = scenes.is_empty() or rng.below(2) == 0
  Timeline { assets: if needs_asset { some_of(edit rng, asset_count, 1) } else { [] }, scenes }
}

// A renewal begins at about the time that a license ends, so some overlap and some leave a gap.
fn random_term(edit rng: random.Rng, is_renewal: Bool) -> Term {
  delay = rng.below(3) + if is_renewal { 6 + rng.below(6) } else { 0 }
  length = 6 + rng.below(12)
  match rng.below(8) {
    0 => :perpetual(delay)
    1 | 2 => :first_use(Countdown {
      unit: :months,
      after: if is_renewal { rng.below(2) } else { 0 },
      length: 1,
    })
    3 => :first_use(Countdown { unit: :weeks, after: delay / 6, length: length / 6 })
    4 => :first_use(Countdown { unit: :days, after: delay, length })
    else => :fixed(delay, delay + length - 1)
  }
}

// Most licenses and flights are for the same market, so that they meet.
fn mostly(edit rng: random.Rng, usual: Str, other: Str) -> Text {
  if rng.below(8) == 0 { other } else { usual }
}

fn random_license(edit rng: random.Rng) -> License {
  var territories: List<Text> = [
    mostly(edit rng, if rng.below(2) == 0 { "US" } else { "worldwide" }, "CA"),
  ]
  var media: List<Text> = [mostly(edit rng, "tv", "radio")]
  if rng.below(2) == 0 { territories.insert(rng.below(2), "FR") }
  if rng.below(2) == 0 { media.insert(rng.below(2), "cinema") }

  assets = some_of(edit rng, asset_count, 2)
  License { assets, territories, media, term: random_term(edit rng, is_renewal: false) }
}

// A few are late enough to meet the end of a month's term.
fn random_flight(edit rng: random.Rng) -> Flight {
  (territory, medium) = (mostly(edit rng, "US", "FR"), mostly(edit rng, "tv", "cinema"))
  first = 2 + rng.below(14) + if rng.below(5) == 0 { 24 } else { 0 }
  Flight { cut: rng.below(5), territory, medium, first, last: first + rng.below(10) }
}

fn World.random_airing(self, edit rng: random.Rng) -> Airing {
  Airing { cut: rng.below(5), day: rng.below(@today + 1) }
}

fn World.random_buy_by(self, edit rng: random.Rng) -> Int? {
  if rng.below(2) == 0 { none } else { @today - 1 + rng.below(3) }
}

pub fn random_world(edit rng: random.Rng) -> World {
  var world = World { today: rng.below(12) }
  for count in 0..3 { world.scenes.push(random_timeline(edit rng, count)) }
  for at in 0..5 {
    world.cuts.push(Cut { ad: at / 4, timeline: random_timeline(edit rng, 3) })
  }

  for _ in 0..7 { world.licenses.push(random_license(edit rng)) }

  for _ in 0..6 {
    (license, price, is_bought) = (rng.below(7), rng.below(9), rng.below(6) == 0)
    world.renewals.push(Renewal {
      license,
      term: random_term(edit rng, is_renewal: true),
      price,
      is_bought,
      buy_by: world.random_buy_by(edit rng),
    })
  }

  for _ in 0..rng.below(3) { world.airings.push(world.random_airing(edit rng)) }
  for count in [4, 1, 1] {
    flights = List.filled_by(count, _ => random_flight(edit rng))
    world.campaigns.push(Campaign { flights, is_booked: rng.below(3) != 0 })
  }

  world
}

// Nothing has aired yet, and many licenses and flights are still to begin.
pub fn random_young_world(edit rng: random.Rng) -> World {
  today = rng.below(3)
  World { ..random_world(edit rng), today, airings: [] }
}

// Every asset has a short clock and nothing has aired, so an earlier flight often costs others
// days. The first campaign is a draft, and the rest are booked.
pub fn random_crowded_world(edit rng: random.Rng) -> World {
  var world = World { ..random_young_world(edit rng), licenses: [], renewals: [], campaigns: [] }
  for asset in 0..asset_count {
    term: Term =
      :first_use(Countdown { unit: :days, after: rng.below(2), length: 8 + rng.below(8) })
    world.licenses.push(License {
      assets: [asset],
      territories: ["worldwide"],
      media: ["tv"],
      term,
    })
  }

  for at in 0..6 {
    (term, price) = (random_term(edit rng, is_renewal: true), rng.below(9))
    world.renewals.push(Renewal {
      license: at % asset_count,
      term,
      price,
      is_bought: false,
      buy_by: world.random_buy_by(edit rng),
    })
  }

  for at in 0..4 {
    flights = List.filled_by(2, _ => {
      (flight, delay) = (random_flight(edit rng), if at == 0 { 0 } else { 8 })
      Flight { ..flight, first: flight.first + delay, last: flight.last + delay }
    })

    world.campaigns.push(Campaign { flights, is_booked: at != 0 })
  }

  world
}

pub fn World.random_replan(self, edit rng: random.Rng, is_correction: Bool) -> Change? {
  flights = List.filled_by(1 + rng.below(4), _ => random_flight(edit rng))
  :replace_campaign(try rng.choice(numbers(@campaigns.size)), flights, is_correction)
}

// Changes what a scene or a cut contains, with no correction.
pub fn World.random_recut(self, edit rng: random.Rng) -> Change {
  kind = rng.below(2)
  @random_change(edit rng, kind, is_correction: false) else panic("there are scenes and cuts")
}

pub const kinds_of_change = 12

// It's none if there's nothing to make that kind of change to.
pub fn World.random_change(self, edit rng: random.Rng, kind: Int, is_correction: Bool) -> Change? {
  match kind {
    0 => {
      // It may list the scene itself, or a later one that contains it.
      at = rng.below(3)
      timeline = random_timeline(edit rng, if rng.below(3) == 0 { 3 } else { at })
      :edit_scene(Edit { at, timeline, is_correction })
    }
    1 => :edit_cut(Edit { at: rng.below(5), timeline: random_timeline(edit rng, 3), is_correction })
    2 => :replace_license(
      try rng.choice(numbers(@licenses.size)),
      random_license(edit rng),
      is_correction,
    )
    3 => :delete_license(try rng.choice(numbers(@licenses.size)), is_correction)
    4 => :buy_renewal(try rng.choice(numbers(@renewals.size)), is_correction)
    5 => :delete_renewal(try rng.choice(numbers(@renewals.size)), is_correction)
    6 => :add_airing(@random_airing(edit rng))
    7 => :delete_airing(try rng.choice(numbers(@airings.size)), is_correction)
    8 => @random_replan(edit rng, is_correction)
    9 => {
      renewals = numbers(@renewals.size).filter(_ => rng.below(4) == 0)
      :book(try rng.choice(numbers(@campaigns.size)), renewals)
    }
    10 => :release(try rng.choice(numbers(@campaigns.size)), is_correction)
    else => :delete_campaign(try rng.choice(numbers(@campaigns.size)), is_correction)
  }
}
