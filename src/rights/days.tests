import time { Date }

pub fn span(first: Day, last: Day) -> Span { Span { first, last } }

pub fn day(date: Str) -> Day {
  (Date.read(date) else panic("that's not a date")).day_number()
}

expect first_day == day("0000-01-01") and last_day == day("9999-12-31")

test "what's left of a span" {
  expect span(1, 9).without([]) == [span(1, 9)]
  expect span(1, 9).without([span(7, 7), span(3, 4)]) == [span(1, 2), span(5, 6), span(8, 9)]
  expect span(1, 9).without([span(-5, 0), span(10, 20), span(30, 40)]) == [span(1, 9)]
}

test "spans that touch or nest leave no gap" {
  expect span(1, 9).without([span(5, 9), span(1, 4)]).is_empty()
  expect span(1, 9).without([span(1, 8), span(2, 3)]) == [span(9, 9)]
}

test "the ends of the calendar are days like any other" {
  expect all_time.without([all_time]).is_empty()
  expect all_time.without([span(first_day + 1, last_day - 1)])
    == [span(first_day, first_day), span(last_day, last_day)]
}
