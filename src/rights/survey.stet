// Answers "where and when can this cut be shown?" for many markets at once.
import ./clearance { Cut }
import ./days { Day, Span }
import ./expiry { Expiry }
import ./grants { Showing }
import ./markets { Market, Medium, Territory }

pub data Outlook { windows: List<Span>, expiry: Expiry? }

// The outlook is the same in each of these media, in each of these territories.
pub data Region { territories: List<Territory>, media: List<Medium>, outlook: Outlook }

// Leaves out the markets in which the cut can never be shown.
pub fn usable_regions(
  cut: Cut,
  starts: Day,
  territories: [Territory],
  media: [Medium],
) -> List<Region> {
  var media_by_area = Map<(Outlook, List<Territory>), List<Medium>>()
  for medium in media {
    var areas = Map<Outlook, List<Territory>>()
    for territory in territories {
      outlook =
        outlook_of(cut, Showing { market: Market { territory, medium }, starts }) else continue
      areas.get_or_insert(outlook, []).push(territory)
    }

    for outlook, area in areas {
      media_by_area.get_or_insert((outlook, area), []).push(medium)
    }
  }

  media_by_area.map(((outlook, area), same) => Region { territories: area, media: same, outlook })
}

fn outlook_of(cut: Cut, showing: Showing) -> Outlook? {
  windows = cut.windows(showing, days.all_time)
  if windows.is_empty() { return none }
  Outlook { windows, expiry: expiry.first_to_run_out(cut, showing) }
}
