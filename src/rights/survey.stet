// Answers "where and when can this cut be shown?" for many markets at once.
import ./clearance { Cut }
import ./days { Day, Span }
import ./expiry { Expiry }
import ./grants { Showing }
import ./markets { Market, Medium, Territory }

pub data Outlook { windows: List<Span>, expiry: Expiry? }

// The outlook is the same in each of these media, in each of these territories.
pub data Region { territories: List<Territory>, media: List<Medium>, outlook: Outlook }

spec fn showing_in(territory: Territory, medium: Medium, starts: Day) -> Showing {
  Showing { market: Market { territory, medium }, starts, buying: :nothing }
}

// The windows are exactly the days on which the cut is cleared, and the expiry is that market's.
spec fn Outlook.is_true_of(self, cut: Cut, showing: Showing) -> Bool {
  opaque

  not @windows.is_empty()
    and every day: Day {
      days.covers(@windows, day) == cut.is_cleared_on(showing, day)
    }
    and @expiry == expiry.first_to_run_out(cut, showing)
}

spec fn is_ever_cleared(cut: Cut, showing: Showing) -> Bool {
  opaque

  any day: Day { cut.is_cleared_on(showing, day) }
}

// If the cut started on this day, it would be cleared that day in one of these markets.
pub spec fn can_start_on(cut: Cut, day: Day, territories: [Territory], media: [Medium]) -> Bool {
  any medium in media {
    any territory in territories { cut.is_cleared_on(showing_in(territory, medium, day), day) }
  }
}

// Returns the day on which a cut is supposed to start, if nobody says.
pub fn day_to_suppose(cut: Cut, today: Day, territories: [Territory], media: [Medium]) -> Day {
  if not cut.would_start_clock(today) { return today }
  first_possible_day(cut, today, territories, media) else today
}

// Returns the earliest day, today or later, on which the cut could start in one of these markets.
fn first_possible_day(cut: Cut, today: Day, territories: [Territory], media: [Medium]) -> Day? {
  claim if result is some(first) {
    first >= today and can_start_on(cut, first, territories, media)
  }

  claim every day: Day {
    if day >= today and can_start_on(cut, day, territories, media) {
      result is some(first) and first <= day
    }
  }

  ahead = Span { first: today, last: days.last_day }
  var earliest: Day? = none
  for medium in media {
    for territory in territories {
      spans = cut.start_days(Market { territory, medium }, ahead)
      span = spans.first() else continue
      if span.first == today { return today }
      earliest = min(span.first, earliest else span.first)
    }
  }

  earliest
}

// Leaves out the markets in which the cut can never be shown.
pub fn usable_regions(
  cut: Cut,
  starts: Day,
  territories: [Territory],
  media: [Medium],
) -> List<Region> {
  // A region's outlook holds for every pairing of its territories and media.
  claim every region in result {
    every medium in region.media {
      every territory in region.territories {
        media.has(medium)
          and territories.has(territory)
          and region.outlook.is_true_of(cut, showing_in(territory, medium, starts))
      }
    }
  }

  // No market that has a cleared day is missed.
  claim every medium in media {
    every territory in territories {
      if is_ever_cleared(cut, showing_in(territory, medium, starts)) {
        any region in result {
          region.media.has(medium) and region.territories.has(territory)
        }
      }
    }
  }

  var media_by_area: MediaByArea = Map()
  for at, medium in media {
    invariant every (outlook, area), same in media_by_area {
      every done in same {
        every territory in area {
          media.has(done)
            and territories.has(territory)
            and outlook.is_true_of(cut, showing_in(territory, done, starts))
        }
      }
    }

    invariant every done in media[..at] {
      every territory in territories {
        if is_ever_cleared(cut, showing_in(territory, done, starts)) {
          lists(media_by_area, territory, done)
        }
      }
    }

    add_medium(edit media_by_area, medium, areas_by_outlook(cut, starts, territories, medium))
  }

  media_by_area.map(((outlook, area), same) => Region { territories: area, media: same, outlook })
}

type Areas = Map<Outlook, List<Territory>>
type MediaByArea = Map<(Outlook, List<Territory>), List<Medium>>

spec fn lists(media_by_area: MediaByArea, territory: Territory, medium: Medium) -> Bool {
  any (_, area), same in media_by_area { area.has(territory) and same.has(medium) }
}

fn add_medium(edit media_by_area: MediaByArea, medium: Medium, areas: Areas) {
  claim every key, same in media_by_area {
    every each in same {
      (old media_by_area).get(key) is some(before) and before.has(each)
        or each == medium and areas.get(key.0) == key.1
    }
  }

  claim every key, before in old media_by_area {
    media_by_area.get(key) is some(same) and every each in before { same.has(each) }
  }

  claim every outlook, area in areas {
    media_by_area.get((outlook, area)) is some(same) and same.has(medium)
  }

  for outlook, area in areas {
    media_by_area.get_or_insert((outlook, area), []).push(medium)
  }
}

fn areas_by_outlook(cut: Cut, starts: Day, territories: [Territory], medium: Medium) -> Areas {
  claim every outlook, area in result {
    every territory in area {
      territories.has(territory) and outlook.is_true_of(cut, showing_in(territory, medium, starts))
    }
  }

  claim every territory in territories {
    if is_ever_cleared(cut, showing_in(territory, medium, starts)) {
      any _, area in result { area.has(territory) }
    }
  }

  var areas = Map<Outlook, List<Territory>>()
  for territory in territories {
    outlook =
      outlook_of(cut, Showing { market: Market { territory, medium }, starts }) else continue
    areas.get_or_insert(outlook, []).push(territory)
  }

  areas
}

fn outlook_of(cut: Cut, showing: Showing) -> Outlook? {
  claim (result is not none) == is_ever_cleared(cut, showing)
  claim if result is some(outlook) { outlook.is_true_of(cut, showing) }

  windows = cut.windows(showing, days.all_time)
  if windows.is_empty() { return none }
  Outlook { windows, expiry: expiry.first_to_run_out(cut, showing) }
}
