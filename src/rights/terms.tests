import ./days { day }

fn from_first_use(length: Length, unit: Unit, after: Delay = 0) -> Term {
  :first_use(Countdown { length, unit, after })
}

fn dates(first: Str, last: Str) -> Span { Span { first: day(first), last: day(last) } }

test "a first-use term includes the day of the first use" {
  start = day("2027-03-01")
  expect from_first_use(1, :days).span(start) == dates("2027-03-01", "2027-03-01")
  expect from_first_use(13, :weeks).span(start) == dates("2027-03-01", "2027-05-30")
  expect from_first_use(12, :months).span(start) == dates("2027-03-01", "2028-02-29")
  expect from_first_use(6, :months, after: 12).span(start) == dates("2028-03-01", "2028-08-31")
}

test "a month that's too short ends the term early, and never late" {
  expect from_first_use(1, :months).span(day("2027-01-31")) == dates("2027-01-31", "2027-02-27")
  expect from_first_use(12, :months).span(day("2028-02-29")) == dates("2028-02-29", "2029-02-27")
}

test "a term stops at the end of the calendar" {
  start = day("9999-12-01")
  expect from_first_use(2, :months).span(start) == dates("9999-12-01", "9999-12-31")
  expect from_first_use(40, :days).span(start) == dates("9999-12-01", "9999-12-31")
  expect from_first_use(1, each(Unit.all), after: 31).span(start) is none
}

test "one term follows another with no gap" (start: Day, length: Length, more: Length, unit: Unit) {
  first = from_first_use(length, unit).span(start) else panic("it starts on the first use")
  expect first.first == start
  match from_first_use(more, unit, after: length).span(start) {
    some(second) => expect second.first == first.last + 1
    none => expect first.last == days.last_day
  }
}

test "a term can't end before it starts, or be empty" {
  expect json.try_decode<Term>(`{"type":"fixed","from":"2027-03-02","to":"2027-03-02"}`) is not none
  expect json.try_decode<Term>(
    each(
      `{"type":"fixed","from":"2027-03-02","to":"2027-03-01"}`,
      `{"type":"fixed","from":"2027-03-02"}`,
      `{"type":"first_use","length":0,"unit":"days"}`,
    )
  ) is none
}
