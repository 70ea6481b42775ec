// How long a license, or a renewal of one, lasts.
import json { Json }
import time { Date }
import ./days { Day, Span }

pub type Term = fixed(Dates) | perpetual(Start) | first_use(Countdown)

pub Term is Json {
  tag = :member("type")
  is_saved = true
}

pub data Dates { from: Date, to: Date } where from <= to, "can't end before it starts"
pub data Start { from: Date }

// It begins `after` units from the first use, so a second year is 12 months after 12.
pub data Countdown { length: Length, unit: Unit, after: Delay = 0 }

pub type Length = Int where 1 <= it <= 100_000
pub type Delay = Int where 0 <= it <= 100_000
pub type Unit = days | weeks | months

// This says what a term means, one day at a time, and shares no code with `span`.
pub spec fn Term.includes(self, first_use: Day, day: Int) -> Bool {
  opaque

  days.first_day <= day <= days.last_day and match self {
    :fixed(dates) => dates.from.day_number() <= day <= dates.to.day_number()
    :perpetual(start) => start.from.day_number() <= day
    :first_use(countdown) => countdown.unit.have_passed(countdown.after, first_use, day)
      and not countdown.unit.have_passed(countdown.after + countdown.length, first_use, day)
  }
}

// That many units, counted from the start of `since`, are over when `day` begins. A month is over
// when the same date comes round, and the last day of a month that's too short stands in for it.
spec fn Unit.have_passed(self, count: Int, since: Day, day: Day) -> Bool {
  match self {
    :days => day - since >= count
    :weeks => day - since >= 7 * count
    :months => {
      (start, date) = (Date.from_day_number(since), Date.from_day_number(day))
      months = 12 * (date.year - start.year) + date.month - start.month
      is_month_end = date.day == time.days_in_month(date.year, date.month)
      months > count or months == count and (date.day >= start.day or is_month_end)
    }
  }
}

// Returns the days that the term covers, if the first use is on that day. It's none if they're all
// past the end of the calendar.
pub fn Term.span(self, first_use: Day) -> Span? {
  claim every day: Int {
    (result is some(span) and span.first <= day <= span.last) == @includes(first_use, day)
  }

  claim if self is :fixed(dates) {
    result is some(span)
      and span.first == dates.from.day_number()
      and span.last == dates.to.day_number()
  }

  claim if self is :perpetual(start) {
    result is some(span) and span.first == start.from.day_number() and span.last == days.last_day
  }

  claim if self is :first_use(countdown) and countdown.after == 0 {
    result is some(span) and span.first == first_use
  }

  claim never panics

  match self {
    :fixed(dates) => Span { first: dates.from.day_number(), last: dates.to.day_number() }
    :perpetual(start) => Span { first: start.from.day_number(), last: days.last_day }
    :first_use(countdown) => countdown.span(first_use)
  }
}

// Returns the days that the term would cover if a cut started on them. Starting on a day before
// `latest_use` makes that day the first use.
pub fn Term.start_days(self, latest_use: Day) -> Span? {
  claim every day: Day {
    (result is some(span) and span.first <= day <= span.last)
      == @includes(min(day, latest_use), day)
  }

  span = try @span(latest_use)
  begins_at_once = self is :first_use(countdown) and countdown.after == 0
  if begins_at_once { Span { first: days.first_day, last: span.last } } else { span }
}

fn Countdown.span(self, first_use: Day) -> Span? {
  first = try @unit.advance(first_use, @after)
  expired = @unit.advance(first_use, @after + @length)
    else return Span { first, last: days.last_day }
  Span { first, last: expired - 1 }
}

// A month that's too short for the day gives its last day. It's none past the end of the calendar.
fn Unit.advance(self, day: Day, count: Size) -> Day? {
  claim every other: Day {
    @have_passed(count, day, other) == (result is some(reached) and reached <= other)
  }

  match self {
    :days => Day.of(day + count)
    :weeks => Day.of(day + 7 * count)
    :months => Date.from_day_number(day).plus_months(count)?.day_number()
  }
}
