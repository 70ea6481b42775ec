// What one license allows.
import json { Json }
import time { Date }
import ./days { Day, Span }
import ./markets { Market, Medium }
import ./terms { Term }

pub type LicenseId = Int
pub type RenewalId = Int

pub type Money = Decimal(2)
pub type Price = Money where 0 <= it <= 1_000_000_000

// A further period of a license. It allows nothing until it's bought.
pub data Renewal {
  id: RenewalId,
  term: Term,
  price: Price,
  is_bought: Bool,

  // The last day to buy it, and whether that was over when this was read.
  buy_by: Date? = none,
  has_offer_ended: Bool = false,
}

pub fn has_offer_ended(buy_by: Date?, now: Moment) -> Bool {
  claim result == (buy_by is some(day) and now.seconds().floor_div(86_400) > day.day_number())

  buy_by is some(last_day) and now >= last_day.start_of_day() + 24h
}

// Returns the renewal with the lowest id among those that it's too late to buy.
pub fn first_missed(renewals: [Renewal]) -> Renewal? {
  claim if result is some(first) {
    renewals.has(first) and first.has_offer_ended and not first.is_bought
  }

  claim every renewal in renewals {
    if renewal.has_offer_ended and not renewal.is_bought {
      result is some(first) and first.id <= renewal.id
    }
  }

  missed = renewals.filter(renewal => renewal.has_offer_ended and not renewal.is_bought)
  missed.min_by(renewal => renewal.id)
}

// The first day of a booked flight, and the campaign that it's in.
pub data BookedStart { day: Day, campaign_id: Int }

pub data License {
  id: LicenseId,
  name: Text,
  territories: Set<Text>,
  media: List<Medium>,
  term: Term,
  renewals: List<Renewal> = [],

  // The earliest recorded airing, and the earliest booked flight, of any cut that uses it. A draft
  // only counts in its own check.
  first_aired: Day? = none,
  first_booked: BookedStart? = none,
}

// What a question supposes: that a cut is shown in this market, starting on this day, and that some
// more renewals are bought.
pub data Showing { market: Market, starts: Day, buying: Buying = :nothing }

// Even `everything` leaves out a renewal whose offer has ended, since buying it would be refused.
pub type Buying = nothing | everything | only(Frozen<Set<RenewalId>>)

pub fn Showing.holds(self, renewal: Renewal) -> Bool {
  claim if @buying is :nothing { result == renewal.is_bought }
  claim if @buying is :everything { result == (renewal.is_bought or not renewal.has_offer_ended) }
  claim if @buying is :only(ids) {
    result == (renewal.is_bought or ids.has(renewal.id) and not renewal.has_offer_ended)
  }

  renewal.is_bought
    or not renewal.has_offer_ended and match @buying {
      :nothing => false
      :everything => true
      :only(ids) => ids.has(renewal.id)
    }
}

// Returns the day on which the license's clock starts, if a cut that uses it also airs on `starts`.
pub fn License.first_use(self, starts: Day) -> Day {
  claim result <= starts
  claim if @first_aired is some(aired) { result <= aired }
  claim if @first_booked is some(booked) { result <= booked.day }
  claim result == starts or result == @first_aired or result == @first_booked?.day

  min(starts, min(@first_aired else starts, @first_booked?.day else starts))
}

// Replies call a booked flight a plan.
pub type StartedBy = airing | plan | supposition
pub StartedBy is Json

pub fn License.started_by(self, starts: Day) -> StartedBy {
  // In a tie, an airing comes before a plan, and either before a supposition.
  claim (result is :airing) == (@first_use(starts) == @first_aired)
  claim (result is :supposition)
    == ((@first_aired else starts + 1) > starts and (@first_booked?.day else starts + 1) > starts)

  day = @first_use(starts)
  if day == @first_aired {
    :airing
  } else if day == @first_booked?.day {
    :plan
  } else {
    :supposition
  }
}

pub fn License.has_clock(self) -> Bool {
  @term is :first_use(_) or @renewals.any(renewal => renewal.term is :first_use(_))
}

pub fn License.would_start_clock(self, starts: Day) -> Bool {
  @has_clock() and @started_by(starts) is :supposition
}

pub spec fn License.permits(self, showing: Showing, day: Int) -> Bool {
  opaque

  (@territories.has(showing.market.territory) or @territories.has(markets.worldwide))
    and @media.has(showing.market.medium)
    and (@is_in_term(@term, showing, day) or any renewal in @renewals {
      showing.holds(renewal) and @is_in_term(renewal.term, showing, day)
    })
}

spec fn License.is_in_term(self, term: Term, showing: Showing, day: Int) -> Bool {
  term.includes(@first_use(showing.starts), day)
}

// The catalog doesn't look for the airings and booked flights of a license that has no clock.
pub proof fn only_a_clock_needs_airings(license: License, showing: Showing, day: Int) {
  require not license.has_clock()

  claim license.permits(showing, day)
    == License { ..license, first_aired: none, first_booked: none }.permits(showing, day)
}

// Nobody loses a day that they've paid for, or gains one, because of a last day to buy.
pub proof fn buy_by_changes_no_cleared_day(
  license: License,
  redated: List<Renewal>,
  showing: Showing,
  day: Int,
) {
  require showing.buying is :nothing, redated.size == license.renewals.size
  require every at, renewal in license.renewals {
    redated[at].term == renewal.term and redated[at].is_bought == renewal.is_bought
  }

  claim license.permits(showing, day)
    == License { ..license, renewals: redated }.permits(showing, day)
}

fn License.reaches(self, market: Market) -> Bool {
  @media.has(market.medium)
    and (@territories.has(markets.worldwide) or @territories.has(market.territory))
}

// Returns the days that the license allows, in no order.
pub fn License.spans(self, showing: Showing) -> List<Span> {
  claim every day: Int { days.covers(result, day) == @permits(showing, day) }

  var spans = List<Span>()
  if not @reaches(showing.market) { return spans }

  first_use = @first_use(showing.starts)
  if @term.span(first_use) is some(span) { spans.push(span) }
  for renewal in @renewals {
    if showing.holds(renewal) and renewal.term.span(first_use) is some(span) { spans.push(span) }
  }

  spans
}

// Returns the days that the license would allow if a cut started on them, in no order.
pub fn License.start_days(self, market: Market) -> List<Span> {
  claim every day: Day {
    days.covers(result, day) == @permits(Showing { market, starts: day, buying: :nothing }, day)
  }

  var spans = List<Span>()
  if not @reaches(market) { return spans }

  latest_use = @first_use(days.last_day)
  if @term.start_days(latest_use) is some(span) { spans.push(span) }
  for renewal in @renewals {
    if renewal.is_bought and renewal.term.start_days(latest_use) is some(span) { spans.push(span) }
  }

  spans
}

// A renewal that's still for sale, and the days that it would add.
pub data Offer {
  renewal_id: RenewalId,
  license_id: LicenseId,
  license: Text,
  price: Price,
  buy_by: Date?,
  span: Span,
}

// The offer is one of this license's renewals that can still be bought, with its price and dates.
pub spec fn License.lists(self, offer: Offer, starts: Day) -> Bool {
  opaque

  offer.license_id == @id and offer.license == @name and any renewal in @renewals {
    renewal.id == offer.renewal_id
      and not renewal.is_bought
      and not renewal.has_offer_ended
      and renewal.price == offer.price
      and renewal.buy_by == offer.buy_by
      and renewal.term.span(@first_use(starts)) == offer.span
  }
}

pub fn License.offers(self, showing: Showing) -> List<Offer> {
  claim every offer in result { @lists(offer, showing.starts) }

  // Each day that buying more would gain is on offer, and none that it wouldn't allow.
  claim every day: Day {
    @permits(Showing { ..showing, buying: :everything }, day)
      == (@permits(showing, day)
        or any offer in result { offer.span.first <= day <= offer.span.last })
  }

  if not @reaches(showing.market) { return [] }
  @renewals.filter_map(renewal => {
    if showing.holds(renewal) or renewal.has_offer_ended { return none }
    span = try renewal.term.span(@first_use(showing.starts))
    Offer {
      renewal_id: renewal.id,
      license_id: @id,
      license: @name,
      price: renewal.price,
      buy_by: renewal.buy_by,
      span,
    }
  })
}
