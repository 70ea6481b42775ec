// Checks a campaign against the licenses as they are now. A draft is supposed to be booked.
import json { Json }
import time { Date }
import server/db { Tx }
import server/http
import server/verbs { Verbs }
import ./access { Member }
import ./api
import ./campaigns
import ./catalog
import ./rights/breaks { Stake }
import ./rights/clearance { Cut }
import ./rights/days
import ./rights/expiry { Expiry }
import ./rights/flights { Flight }
import ./rights/grants { Money }
import ./rights/markets { Medium }
import ./rights/quotes
import ./schedule
import ./stakes
import ./views { FirstUse, Period, RunsOut }

pub fn add_routes(edit router: http.Router<Text>) {
  router.with(api.long_read, group => group.read("GET /campaigns/:id/check", check_campaign))
}

data Gap is Json { asset_id: Int, days: Period, is_renewable: Bool }
data FlightExpiry is Json { last_day: Date, license_ids: Set<Int> }

// Using it would start these licenses' clocks, or start them sooner, which may cut other flights
// short.
data Alternate is Json { cut_id: Int, name: Text, seconds: Int, starts_clocks: List<Int> }

// Assets and licenses are given by id, since names would be repeated for every flight.
data FlightReport {
  cut_id: Int,
  territory: Text,
  medium: Medium,
  days: Period,
  is_cleared: Bool,
  is_cleared_by_quote: Bool,
  cleared: List<Period>,
  gaps: List<Gap>,
  runs_out: FlightExpiry?,
  alternates: List<Alternate>,
}

FlightReport is Json { writes_null = true }

data Renewal {
  renewal_id: Int,
  license_id: Int,
  license: Text,
  days: Period,
  price: Money,
  buy_by: Date?,
}

Renewal is Json { writes_null = true }

data Quote is Json { total: Money, is_cheapest: Bool, renewals: List<Renewal> }
data Break is Json { campaign_id: Int, flight: Int, days: Period, is_renewable: Bool }
data Named is Json { id: Int, name: Text }

data Report {
  is_cleared: Bool,
  is_cleared_by_quote: Bool,
  quote: Quote,
  breaks: List<Break>,
  runs_out: RunsOut?,
  clocks: List<FirstUse>,
  flights: List<FlightReport>,
  assets: List<Named>,
  licenses: List<Named>,
}

Report is Json { writes_null = true }

// The calculation holds no database connection, and lets other requests run.
fn check_campaign(member: Member, request: http.Request, id: Int) -> http.Response {
  subject = db.snapshot(tx => load_subject(edit tx, member, id))
  api.compute_reply(request, () => report(subject))
}

// What a check is about. The cuts are all those of the ads that the flights show. Only a draft puts
// anything at stake.
data Subject { flights: List<Flight>, cuts: List<Frozen<Cut>>, at_stake: List<Stake> }

fn load_subject(edit tx: Tx, member: Member, id: Int) -> Subject {
  campaign = campaigns.show_campaign(member, edit tx, id)
  cut_ids = schedule.cuts_of(campaign.flights)
  cuts = catalog.load_with_alternates(edit tx, member, cut_ids.keys(), id)
  loaded = campaign.flights.map(flight => Flight {
    cut: cuts.get(flight.cut_id) else panic("a flight's cut exists"),
    market: flight.market(),
    span: flight.span(),
  })

  at_stake = match campaign.status {
    :draft => stakes.of_draft(edit tx, member, id, campaign.flights, cuts)
    :booked => List<Stake>()
  }

  Subject { flights: loaded, cuts: cuts.values(), at_stake }
}

fn report(subject: Subject) -> Report {
  claim result.is_cleared == every flight in subject.flights { flight.is_cleared(:nothing) }
  claim result.is_cleared_by_quote
    == every flight in subject.flights { flight.is_cleared(:everything) }

  var reports = List<FlightReport>(), expiries = List<(days.Day, Expiry)>()
  for flight in subject.flights {
    first_expiry = expiry.first_to_run_out(flight.cut, flight.showing())
    reports.push(flight_report(flight, first_expiry, subject.cuts))
    if first_expiry is some(found) { expiries.push((flight.span.last, found)) }
  }

  names = views.names_in(subject.cuts)
  cost = breaks.whole_cost(subject.flights, subject.at_stake)
  Report {
    is_cleared: reports.all(each => each.is_cleared),
    is_cleared_by_quote: reports.all(each => each.is_cleared_by_quote),
    quote: quote(cost.quote),
    breaks: in_order(cost.breaks),
    runs_out: flights.first_of(expiries).map(found => views.runs_out(found, names)),
    clocks: clocks(subject.flights),
    flights: reports,
    assets: names.assets.map((id, name) => Named { id, name }),
    licenses: names.licenses.map((id, name) => Named { id, name }),
  }
}

fn quote(found: quotes.Quote) -> Quote {
  claim result.total == result.renewals.sum(line => line.price)
  claim result.renewals.all_distinct(line => line.renewal_id)

  renewals = found.renewals.map(offer => Renewal {
    renewal_id: offer.renewal_id,
    license_id: offer.license_id,
    license: offer.license,
    days: views.period(offer.span),
    price: offer.price,
    buy_by: offer.buy_by,
  })

  Quote { total: found.total, is_cheapest: found.is_cheapest, renewals }
}

fn in_order(runs: [breaks.Break]) -> List<Break> {
  runs
    .sorted_by(found => (found.flight.campaign_id, found.flight.position, found.span.first))
    .map(found => Break {
      campaign_id: found.flight.campaign_id,
      flight: found.flight.position,
      days: views.period(found.span),
      is_renewable: found.is_renewable,
    })
}

fn flight_report(flight: Flight, first_expiry: Expiry?, cuts: [Frozen<Cut>]) -> FlightReport {
  claim result.is_cleared == flight.is_cleared(:nothing)
  claim result.is_cleared_by_quote == flight.is_cleared(:everything)

  is_cleared = flight.is_cleared()
  FlightReport {
    cut_id: flight.cut.id,
    territory: flight.market.territory,
    medium: flight.market.medium,
    days: views.period(flight.span),
    is_cleared,
    is_cleared_by_quote: flight.is_cleared(:everything),
    cleared: flight.cut.windows(flight.showing(), flight.span).map(views.period),
    gaps: flight.gaps().map(gap => Gap {
      asset_id: gap.asset_id,
      days: views.period(gap.span),
      is_renewable: gap.is_renewable,
    }),
    runs_out: first_expiry.map(found => FlightExpiry {
      last_day: Date.from_day_number(found.last_day),
      license_ids: Set.of(found.endings.map(ending => ending.license_id)),
    }),
    alternates: if is_cleared { [] } else { alternates(flight, cuts) },
  }
}

fn alternates(flight: Flight, cuts: [Frozen<Cut>]) -> List<Alternate> {
  starts = flight.span.first
  flight.alternates(cuts).map(cut => {
    unstarted =
      cut.licenses_with_clocks().filter(license => license.started_by(starts) is :supposition)
    starts_clocks = unstarted.map(license => license.id)
    Alternate { cut_id: cut.id, name: cut.name, seconds: cut.seconds, starts_clocks }
  })
}

// These flights are booked, or supposed to be, so all of them see a clock start on one day.
fn clocks(booked: [Flight]) -> List<FirstUse> {
  var by_license = Map<Int, FirstUse>()
  for flight in booked {
    for license in flight.cut.licenses_with_clocks() {
      _ = by_license.get_or_insert_by(license.id, () => views.first_use(license, flight.span.first))
    }
  }

  by_license.values()
}
