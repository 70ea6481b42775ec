// Stretches of whole days. Licenses name calendar dates, so there are no times or time zones here.
import time

pub type Day = time.DayNumber

// The calendar runs from the year 0 to 9999. Whatever lasts until its last day has no end.
pub const first_day: Day = -719_528
pub const last_day: Day = 2_932_896

// Both ends are included.
pub data Span { first: Day, last: Day } where first <= last

pub const all_time = Span { first: first_day, last: last_day }

pub fn Span.has(self, day: Int) -> Bool { @first <= day <= @last }

pub spec fn covers(spans: [Span], day: Int) -> Bool {
  any span in spans { span.first <= day <= span.last }
}

// The spans are in order, and no two of them overlap or touch.
pub spec fn are_separate(spans: [Span]) -> Bool {
  every later in 0..spans.size {
    every earlier in 0..later { spans[earlier].last + 1 < spans[later].first }
  }
}

// Returns the days that are in none of `others`, which may overlap and be in any order.
pub fn Span.without(self, others: [Span]) -> List<Span> {
  claim every day: Int {
    covers(result, day) == (@has(day) and not covers(others, day))
  }

  claim are_separate(result)
  claim every span in result { @first <= span.first and span.last <= @last }

  in_order = others.sorted_by(other => other.first)
  var left = List<Span>()
  var next: Int = @first  // The days before this one are settled.
  for at, other in in_order {
    invariant @first <= next <= last_day + 1
    invariant every done in in_order[..at] { done.last < next }
    invariant are_separate(left) and every span in left { span.last + 1 < next }
    invariant every day: Int {
      covers(left, day) == (@has(day) and day < next and not covers(in_order, day))
    }

    if next < other.first and next <= @last {
      left.push(Span { first: next, last: min(other.first - 1, @last) })
    }

    next = max(next, other.last + 1)
  }

  if next <= @last { left.push(Span { first: next, last: @last }) }
  left
}

pub fn Span.is_within(self, others: [Span]) -> Bool {
  claim result == every day in @first..=@last { covers(others, day) }

  @without(others).is_empty()
}

// Returns the same days, in as few spans as possible.
pub fn joined(spans: [Span]) -> List<Span> {
  claim every day: Int { covers(result, day) == covers(spans, day) }
  claim are_separate(result)

  all_time.without(all_time.without(spans))
}
