// A slow model of the spec, which goes one day at a time and calls none of the program's code.

pub data Timeline { assets: List<Int>, scenes: List<Int> }
pub data Cut { ad: Int, timeline: Timeline }
pub type Unit = days | weeks | months
pub data Countdown { unit: Unit, after: Int, length: Int }
pub type Term = fixed(Int, Int) | perpetual(Int) | first_use(Countdown)
pub data License { assets: List<Int>, territories: List<Text>, media: List<Text>, term: Term }
pub data Renewal { license: Int, term: Term, price: Int, is_bought: Bool, buy_by: Int? }
pub data Airing { cut: Int, day: Int }
pub data Flight { cut: Int, territory: Text, medium: Text, first: Int, last: Int }
pub data Campaign { flights: List<Flight>, is_booked: Bool }

// Everything is known by its position in a list, and days count from 0.
pub data World {
  today: Int,
  scenes: List<Timeline> = [],
  cuts: List<Cut> = [],
  licenses: List<License> = [],
  renewals: List<Renewal> = [],
  airings: List<Airing> = [],
  campaigns: List<Campaign> = [],
}

pub const asset_count = 4

// Every term that has an end has ended before then.
pub const horizon = 110

// Day 0 is January 20, so that some months end in a short February.
const days_before_day_0 = 19
const month_lengths = [31, 28, 31, 30, 31, 30, 31]

// Returns the month and the day of the month, both counted from 0.
fn month_and_day(day: Int) -> (Int, Int) {
  var month = 0, left = day + days_before_day_0
  while left >= month_lengths[month] {
    left -= month_lengths[month]
    month += 1
  }

  (month, left)
}

pub fn date(day: Int) -> Text {
  (month, of_month) = month_and_day(day)
  "2027-{(month + 1).zero_pad(2)}-{(of_month + 1).zero_pad(2)}"
}

fn later(day: Int, count: Int, unit: Unit) -> Int {
  match unit {
    :days => day + count
    :weeks => day + 7 * count
    :months => {
      (month, of_month) = month_and_day(day)
      first_of_month = month_lengths[..month + count].sum() - days_before_day_0
      first_of_month + min(of_month, month_lengths[month + count] - 1)
    }
  }
}

expect date(11) == "2027-01-31" and date(later(11, 1, :months)) == "2027-02-28"

fn Term.has(self, day: Int, clock: Int) -> Bool {
  match self {
    :fixed(first, last) => first <= day <= last
    :perpetual(first) => first <= day
    :first_use(Countdown { unit, after, length }) =>
      later(clock, after, unit) <= day < later(clock, after + length, unit)
  }
}

pub fn numbers(count: Size) -> List<Int> { List.filled_by(count, at => Int(at)) }

fn World.contains(self, timeline: Timeline, asset: Int) -> Bool {
  timeline.assets.has(asset) or timeline.scenes.any(scene => @contains(@scenes[scene], asset))
}

pub fn World.ingredients(self, cut: Int) -> List<Int> {
  numbers(asset_count).filter(asset => @contains(@cuts[cut].timeline, asset))
}

fn World.is_under(self, cut: Int, license: Int) -> Bool {
  @licenses[license].assets.any(asset => @contains(@cuts[cut].timeline, asset))
}

fn Campaign.booked_flights(self) -> List<Flight> { @flights.filter(_ => @is_booked) }

pub fn World.with_booked(self, campaign: Int) -> World {
  var world = self
  world.campaigns[campaign].is_booked = true
  world
}

pub data Start { day: Int, by: Text, campaign: Int? = none }

// In a tie, the first that's listed here wins.
pub fn World.clock(self, license: Int, supposed: [Flight]) -> Start? {
  planned = numbers(@campaigns.size).flat_map(campaign => {
    @campaigns[campaign].booked_flights()
      .map(each => (each.cut, Start { day: each.first, by: "plan", campaign }))
  })

  uses = @airings.map(each => (each.cut, Start { day: each.day, by: "airing" }))
    + planned
    + supposed.map(each => (each.cut, Start { day: each.first, by: "supposition" }))
  starts =
    uses.filter_map(((cut, start)) => if @is_under(cut, license) { copy start } else { none })
  starts.sorted_by(start => start.day).first()
}

// Returns the cut's licenses that have a first-use term or renewal.
pub fn World.clocked(self, cut: Int) -> List<Int> {
  numbers(@licenses.size).filter(at => {
    @is_under(cut, at)
      and (@licenses[at].term is :first_use(_)
        or @renewals.any(each => each.license == at and each.term is :first_use(_)))
  })
}

pub fn World.clocks_moved_by(self, flight: Flight) -> List<Int> {
  @clocked(flight.cut).filter(at => @clock(at, [flight])?.day != @clock(at, [])?.day)
}

pub fn World.is_too_late(self, renewal: Int) -> Bool {
  not @renewals[renewal].is_bought and @renewals[renewal].buy_by is some(last) and last < @today
}

pub fn World.every_renewal(self) -> List<Int> { numbers(@renewals.size) }

// `bought` has the renewals that are supposed to be bought as well, if they still can be.
pub fn World.allows(self, license: Int, flight: Flight, day: Int, bought: [Int] = []) -> Bool {
  held = @licenses[license]
  is_in_territory = held.territories.has(flight.territory) or held.territories.has("worldwide")
  if not is_in_territory or not held.media.has(flight.medium) { return false }

  clock = @clock(license, [flight]) else return false
  var terms: List<Term> = [held.term]
  for at, renewal in @renewals {
    if renewal.license != license { continue }
    if renewal.is_bought or bought.has(at) and not @is_too_late(at) { terms.push(renewal.term) }
  }

  terms.any(term => term.has(day, clock.day))
}

pub fn World.is_licensed(self, asset: Int, flight: Flight, day: Int, bought: [Int] = []) -> Bool {
  numbers(@licenses.size)
    .any(at => @licenses[at].assets.has(asset) and @allows(at, flight, day, bought))
}

pub fn World.can_show(self, flight: Flight, day: Int, bought: [Int] = []) -> Bool {
  @ingredients(flight.cut).all(asset => @is_licensed(asset, flight, day, bought))
}

pub fn World.day_to_suppose(self, cut: Int, territory: Str, medium: Str) -> Int {
  flight = Flight { cut, territory, medium, first: @today, last: horizon }
  if @clocks_moved_by(flight).is_empty() { return @today }
  for day in @today..horizon {
    if @can_show(Flight { ..flight, first: day }, day) { return day }
  }

  @today
}

pub fn Flight.days(self) -> List<Int> { numbers(@last - @first + 1).map(at => @first + at) }

pub fn World.is_cleared(self, flight: Flight, bought: [Int] = []) -> Bool {
  flight.days().all(day => @can_show(flight, day, bought))
}

pub fn World.alternates(self, flight: Flight) -> List<Int> {
  numbers(@cuts.size)
    .filter(cut => @cuts[cut].ad == @cuts[flight.cut].ad and @is_cleared(Flight { ..flight, cut }))
}

// Each ending is a license and an asset.
pub data Expiry { last: Int, endings: List<(Int, Int)> }

fn earliest(expiries: [Expiry]) -> Expiry? {
  last = try expiries.map(each => each.last).min()
  Expiry {
    last,
    endings: expiries.filter(each => each.last == last).flat_map(each => copy each.endings),
  }
}

fn World.asset_runs_out(self, asset: Int, flight: Flight, since: Int) -> Expiry? {
  licensed = numbers(horizon + 1).filter(day => day >= since and @is_licensed(asset, flight, day))
  var last = try (licensed.last_where(day => day <= flight.first) else licensed.first())
  while licensed.has(last + 1) { last += 1 }
  if last == horizon { return none }

  blamed = numbers(@licenses.size)
    .filter(at => @licenses[at].assets.has(asset) and @allows(at, flight, last))
  Expiry { last, endings: blamed.map(at => (at, asset)) }
}

pub fn World.runs_out(self, flight: Flight) -> Expiry? {
  first_usable = numbers(horizon).first_where(day => @can_show(flight, day)) else 0
  earliest(
    @ingredients(flight.cut).filter_map(asset => @asset_runs_out(asset, flight, first_usable))
  )
}

pub fn World.campaign_runs_out(self, flights: [Flight]) -> Expiry? {
  var harmful = List<Expiry>(), harmless = List<Expiry>()
  for flight in flights {
    found = @runs_out(flight) else continue
    if found.last < flight.last { harmful.push(found) } else { harmless.push(found) }
  }

  earliest(harmful) else earliest(harmless)
}

// The position of a booked flight, and a run of days that it loses.
pub data Break { campaign: Int, flight: Int, first: Int, last: Int }

// Returns what campaigns lose when a change leads to `after`, apart from any that was itself
// changed.
pub fn World.breaks(self, changed: Int?, after: World) -> List<Break> {
  var runs = List<Break>()
  for campaign, other in @campaigns {
    if campaign == changed { continue }
    for at, flight in other.booked_flights() {
      lost = flight.days().filter(day => @can_show(flight, day) and not after.can_show(flight, day))
      for first in lost.filter(day => not lost.has(day - 1)) {
        var last = first
        while lost.has(last + 1) { last += 1 }
        runs.push(Break { campaign, flight: at, first, last })
      }
    }
  }

  runs
}

pub fn World.saves(self, run: Break, bought: [Int]) -> Bool {
  flight = @campaigns[run.campaign].flights[run.flight]
  flight.days().all(day => day < run.first or day > run.last or @can_show(flight, day, bought))
}

fn World.cost(self, bought: [Int]) -> Int { bought.sum(at => @renewals[at].price) }

fn subsets(items: [Int]) -> List<List<Int>> {
  first = items.first() else return [[]]
  without = subsets(items[1..])
  without + without.map(rest => rest + [first])
}

// Tries every set of renewals.
pub fn World.least_cost(self, flights: [Flight], breaks: [Break]) -> Int {
  renewable = flights.filter(flight => @is_cleared(flight, @every_renewal()))
  cheapest_first = subsets(@every_renewal()).sorted_by(bought => @cost(bought))
  to_save = breaks.filter(run => @saves(run, @every_renewal()))
  enough = cheapest_first.first_where(bought => {
    renewable.all(flight => @is_cleared(flight, bought)) and to_save.all(run => @saves(run, bought))
  })

  @cost(enough else panic("buying everything is enough"))
}

// ## Changes

pub data Edit { at: Int, timeline: Timeline, is_correction: Bool }

pub type Change =
  | edit_scene(Edit)
  | edit_cut(Edit)
  | replace_license(at: Int, license: License, is_correction: Bool)
  | delete_license(at: Int, is_correction: Bool)
  | buy_renewal(at: Int, is_correction: Bool)
  | delete_renewal(at: Int, is_correction: Bool)
  | add_airing(Airing)
  | delete_airing(at: Int, is_correction: Bool)
  | replace_campaign(at: Int, flights: List<Flight>, is_correction: Bool)
  | delete_campaign(at: Int, is_correction: Bool)
  | book(at: Int, renewals: List<Int>)
  | release(at: Int, is_correction: Bool)

fn World.reuses(self, timeline: Timeline, scene: Int) -> Bool {
  timeline.scenes.any(inner => inner == scene or @reuses(@scenes[inner], scene))
}

fn Edit.would_rewrite(self, aired: Timeline) -> Bool {
  not @is_correction
    and (Set.of(@timeline.assets) != Set.of(aired.assets)
      or Set.of(@timeline.scenes) != Set.of(aired.scenes))
}

fn World.begun(self, campaign: Campaign) -> List<Flight> {
  campaign.booked_flights().filter(flight => flight.first <= @today)
}

// Returns the cuts that have an airing, or a booked flight that has begun.
fn World.locked_cuts(self) -> List<Int> {
  begun = @campaigns.flat_map(campaign => @begun(campaign))
  @airings.map(airing => airing.cut) + begun.map(flight => flight.cut)
}

pub fn World.has_aired(self, asset: Int) -> Bool {
  @locked_cuts().any(cut => @ingredients(cut).has(asset))
}

fn World.drops_aired(self, license: Int, kept: [Int]) -> Bool {
  @licenses[license].assets.any(asset => @has_aired(asset) and not kept.has(asset))
}

fn World.drops_begun(self, campaign: Int, kept: [Flight]) -> Bool {
  @begun(@campaigns[campaign]).any(ran => kept.all(new => Flight { ..new, last: ran.last } != ran))
}

// Returns the code with which a change is refused, if it is, though the caller's role allows it.
pub fn World.refusal(self, change: Change) -> Text? {
  match change {
    :edit_scene(new) => {
      is_locked = @locked_cuts().any(cut => @reuses(@cuts[cut].timeline, new.at))
      if is_locked and new.would_rewrite(@scenes[new.at]) { return "has_aired" }
      if @reuses(new.timeline, new.at) { return "circular" }
      if new.is_correction { none } else { @refusal_for_breaks(none, change) }
    }
    :edit_cut(new) => {
      is_locked = @locked_cuts().has(new.at)
      if is_locked and new.would_rewrite(@cuts[new.at].timeline) { return "has_aired" }
      if new.is_correction { none } else { @refusal_for_breaks(none, change) }
    }
    :replace_campaign(at, flights, false) if @drops_begun(at, flights) => "has_aired"
    :delete_campaign(at, false) | :release(at, false) if @drops_begun(at, []) => "has_aired"
    :replace_license(at, license, false) if @drops_aired(at, license.assets) => "has_aired"
    :delete_airing(_, false) => "has_aired"
    :delete_renewal(at, false) if @renewals[at].is_bought => "is_bought"
    :delete_license(at, false) if @renewals.any(each => each.license == at and each.is_bought) =>
      "is_bought"
    :buy_renewal(at, false) if @is_too_late(at) => "offer_ended"
    :book(_, renewals) if renewals.any(at => @is_too_late(at)) => "offer_ended"
    :replace_campaign(at, _, _) | :book(at, _) => @refusal_for_breaks(at, change)
    else => none
  }
}

fn World.refusal_for_breaks(self, changed: Int?, change: Change) -> Text? {
  var after = copy self
  after.apply(change)
  if @breaks(changed, after).is_empty() { none } else { "breaks_booking" }
}

pub fn World.apply(edit self, change: Change) {
  match change {
    :edit_scene(new) => @scenes[new.at] = new.timeline
    :edit_cut(new) => @cuts[new.at].timeline = new.timeline
    :replace_license(at, license, _) => @licenses[at] = license
    :delete_license(at, _) => {
      @licenses.remove(at)
      @renewals.retain(renewal => renewal.license != at)
      for edit renewal in @renewals {
        if renewal.license > at { renewal.license -= 1 }
      }
    }
    :buy_renewal(at, _) => @renewals[at].is_bought = true
    :delete_renewal(at, _) => @renewals.remove(at)
    :add_airing(airing) => @airings.push(airing)
    :delete_airing(at, _) => @airings.remove(at)
    :replace_campaign(at, flights, _) => @campaigns[at].flights = flights
    :delete_campaign(at, _) => @campaigns.remove(at)
    :book(at, renewals) => {
      @campaigns[at].is_booked = true
      for renewal in renewals { @renewals[renewal].is_bought = true }
    }
    :release(at, _) => @campaigns[at].is_booked = false
  }
}
