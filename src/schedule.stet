// Flights as they're saved, and which of them are booked.
import json { Json }
import sql { Row }
import time { Date }
import ./access { Member }
import ./rights/days { Span }
import ./rights/markets { Market, Medium, Territory }

// One cut, in one territory and medium, on every day of a period.
pub data Flight { cut_id: Int, territory: Territory, medium: Medium, from: Date, to: Date }
  where from <= to, "can't end before it starts"

pub Flight is Json

Flight is Row {
  from as "first_day"
  to as "last_day"
}

pub fn Flight.market(self) -> Market { Market { territory: @territory, medium: @medium } }
pub fn Flight.span(self) -> Span { Span { first: @from.day_number(), last: @to.day_number() } }

pub fn Flight.start(self) -> (Int, Territory, Medium, Date) {
  (@cut_id, @territory, @medium, @from)
}

pub fn cuts_of(flights: [Flight]) -> Set<Int> { Set.of(flights.map(flight => flight.cut_id)) }

pub data FlightRow is Row { campaign_id: Int, position: Int, flight: Flight }

// The flights that start clocks and lock contents, supposing that a draft is booked as well.
pub fn booked_flights(member: Member, draft_id: Int? = none) -> sql.Rows<access.Flights> {
  // Postgres reads a `not in` just once. With a join, and no statistics yet, it would read a cut's
  // flights again for every campaign.
  access.flights(member).where("""
    campaign_id not in (select campaign.id from {access.campaigns(member)}
      where campaign.status = 'draft' and campaign.id is distinct from {draft_id})
    """)
}
