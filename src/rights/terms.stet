// How long a license, or a renewal of one, lasts.
import json { Json }
import time { Date }
import ./days { Day, Span }

pub type Term = fixed(Dates) | perpetual(Start) | first_use(Countdown)

pub Term is Json {
  tag = :member("type")
  is_saved = true
}

pub data Dates { from: Date, to: Date } where from <= to, "can't end before it starts"
pub data Start { from: Date }

// It begins `after` units from the first use, so a second year is 12 months after 12.
pub data Countdown { length: Length, unit: Unit, after: Delay = 0 }

pub type Length = Int where 1 <= it <= 100_000
pub type Delay = Int where 0 <= it <= 100_000
pub type Unit = days | weeks | months

// Returns the days that the term covers, if the first use is on that day. It's none if they're all
// past the end of the calendar.
pub fn Term.span(self, first_use: Day) -> Span? {
  claim if self is :fixed(dates) {
    result is some(span)
      and span.first == dates.from.day_number()
      and span.last == dates.to.day_number()
  }

  claim if self is :perpetual(start) {
    result is some(span) and span.first == start.from.day_number() and span.last == days.last_day
  }

  claim if self is :first_use(countdown) and countdown.after == 0 {
    result is some(span) and span.first == first_use
  }

  claim never panics

  match self {
    :fixed(dates) => Span { first: dates.from.day_number(), last: dates.to.day_number() }
    :perpetual(start) => Span { first: start.from.day_number(), last: days.last_day }
    :first_use(countdown) => countdown.span(first_use)
  }
}

fn Countdown.span(self, first_use: Day) -> Span? {
  first = try @unit.advance(first_use, @after)
  expired = @unit.advance(first_use, @after + @length)
    else return Span { first, last: days.last_day }
  Span { first, last: expired - 1 }
}

// A month that's too short for the day gives its last day. It's none past the end of the calendar.
fn Unit.advance(self, day: Day, count: Int) -> Day? {
  match self {
    :days => Day.of(day + count)
    :weeks => Day.of(day + 7 * count)
    :months => Date.from_day_number(day).plus_months(count)?.day_number()
  }
}
