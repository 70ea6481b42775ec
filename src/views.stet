// How the results in rights/ are written in replies.
import json { Json }
import time { Date }
import ./rights/clearance { Cut }
import ./rights/days { Day, Span }
import ./rights/expiry { Expiry }
import ./rights/grants { License, StartedBy }

// `to` is the last day, or null if there's no end.
pub data Period { from: Date, to: Date? }
pub Period is Json { writes_null = true }

pub fn period(span: Span) -> Period {
  claim result.from.day_number() == span.first
  claim (result.to?.day_number() else days.last_day) == span.last

  Period {
    from: Date.from_day_number(span.first),
    to: if span.last == days.last_day { none } else { Date.from_day_number(span.last) },
  }
}

// The names of the assets and licenses in some cuts, by id.
pub data Names { assets: Map<Int, Text> = Map(), licenses: Map<Int, Text> = Map() }

pub fn names_in(cuts: [Frozen<Cut>]) -> Names {
  var names = Names {}
  for cut in cuts {
    for ingredient in cut.ingredients {
      if names.assets.has(ingredient.id) { continue }
      names.assets[ingredient.id] = ingredient.name
      for license in ingredient.licenses { names.licenses[license.id] = license.name }
    }
  }

  names
}

pub data Ending is Json { license_id: Int, license: Text, asset_id: Int, asset: Text }
pub data RunsOut is Json { last_day: Date, licenses: List<Ending> }

pub fn runs_out(found: Expiry, names: Names) -> RunsOut {
  licenses = found.endings.map(ending => Ending {
    license_id: ending.license_id,
    license: names.licenses.get(ending.license_id) else panic("it's one of these cuts' licenses"),
    asset_id: ending.asset_id,
    asset: names.assets.get(ending.asset_id) else panic("it's one of these cuts' ingredients"),
  })

  RunsOut { last_day: Date.from_day_number(found.last_day), licenses }
}

pub data FirstUse { license_id: Int, license: Text, day: Date, by: StartedBy, campaign_id: Int? }
pub FirstUse is Json { writes_null = true }

pub fn first_use(license: License, starts: Day) -> FirstUse {
  claim (result.campaign_id is not none) == (result.by is :plan)
  claim if result.campaign_id is some(campaign_id) {
    license.first_booked == grants.BookedStart { day: result.day.day_number(), campaign_id }
  }

  by = license.started_by(starts)
  FirstUse {
    license_id: license.id,
    license: license.name,
    day: Date.from_day_number(license.first_use(starts)),
    by,
    campaign_id: if by is :plan { license.first_booked?.campaign_id } else { none },
  }
}
