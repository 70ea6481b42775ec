// Checks a campaign against the licenses as they are now.
import json { Json }
import server/db { Tx }
import server/http
import server/verbs { Verbs }
import ./access { Member }
import ./campaigns
import ./catalog
import ./rights/days { Span }
import ./rights/expiry { Expiry }
import ./rights/flights { Flight }
import ./rights/markets { Market, Medium }
import ./views { FirstUse, Period, RunsOut }

pub fn add_routes(edit router: http.Router<Text>) {
  router.read("GET /campaigns/:id/check", check_campaign)
}

data Gap is Json { asset_id: Int, asset: Text, days: Period }

data FlightReport {
  cut_id: Int,
  territory: Text,
  medium: Medium,
  days: Period,
  is_cleared: Bool,
  cleared: List<Period>,
  gaps: List<Gap>,
  runs_out: RunsOut?,
}

FlightReport is Json { writes_null = true }

data Report {
  is_cleared: Bool,
  runs_out: RunsOut?,
  clocks: List<FirstUse>,
  flights: List<FlightReport>,
}

Report is Json { writes_null = true }

// The calculation holds no database connection, and lets other requests run.
fn check_campaign(member: Member, request: http.Request, id: Int) -> Report {
  planned = db.snapshot(tx => load_flights(edit tx, member, id))
  request.compute(() => report(planned))
}

fn load_flights(edit tx: Tx, member: Member, id: Int) -> List<Flight> {
  planned = campaigns.show_campaign(member, edit tx, id).flights
  cuts = catalog.load_cuts(edit tx, member, planned.map(flight => flight.cut_id))
  planned.map(flight => Flight {
    cut: cuts.get(flight.cut_id) else panic("a planned cut exists"),
    market: Market { territory: flight.territory, medium: flight.medium },
    span: Span { first: flight.from.day_number(), last: flight.to.day_number() },
  })
}

fn report(planned: [Flight]) -> Report {
  var reports = List<FlightReport>(), expiries = List<(days.Day, Expiry)>()
  for flight in planned {
    first_expiry = expiry.first_to_run_out(flight.cut, flight.showing())
    reports.push(flight_report(flight, first_expiry))
    if first_expiry is some(found) { expiries.push((flight.span.last, found)) }
  }

  Report {
    is_cleared: reports.all(each => each.is_cleared),
    runs_out: views.runs_out(flights.first_of(expiries)),
    clocks: clocks(planned),
    flights: reports,
  }
}

fn flight_report(flight: Flight, first_expiry: Expiry?) -> FlightReport {
  FlightReport {
    cut_id: flight.cut.id,
    territory: flight.market.territory,
    medium: flight.market.medium,
    days: views.period(flight.span),
    is_cleared: flight.is_cleared(),
    cleared: flight.cut.windows(flight.showing(), flight.span).map(views.period),
    gaps: flight.gaps()
      .map(gap => Gap { asset_id: gap.asset_id, asset: gap.asset, days: views.period(gap.span) }),
    runs_out: views.runs_out(first_expiry),
  }
}

// These flights are among the plans that start clocks, so all of them see a clock start on one day.
fn clocks(planned: [Flight]) -> List<FirstUse> {
  var by_license = Map<Int, FirstUse>()
  for flight in planned {
    for license in flight.cut.licenses_with_clocks() {
      _ = by_license.get_or_insert_by(license.id, () => views.first_use(license, flight.span.first))
    }
  }

  by_license.values()
}
