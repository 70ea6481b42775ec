// How the results in rights/ are written in replies.
import json { Json }
import time { Date }
import ./rights/days { Day, Span }
import ./rights/expiry { Ending, Expiry }
import ./rights/grants { License, StartedBy }

// `to` is the last day, or null if there's no end.
pub data Period { from: Date, to: Date? }
pub Period is Json { writes_null = true }

pub fn period(span: Span) -> Period {
  Period {
    from: Date.from_day_number(span.first),
    to: if span.last == days.last_day { none } else { Date.from_day_number(span.last) },
  }
}

pub data RunsOut is Json { last_day: Date, licenses: List<Ending> }

pub fn runs_out(found: Expiry?) -> RunsOut? {
  found.map(some_expiry => RunsOut {
    last_day: Date.from_day_number(some_expiry.last_day),
    licenses: some_expiry.endings,
  })
}

pub data FirstUse is Json { license_id: Int, license: Text, day: Date, by: StartedBy }

pub fn first_use(license: License, starts: Day) -> FirstUse {
  FirstUse {
    license_id: license.id,
    license: license.name,
    day: Date.from_day_number(license.first_use(starts)),
    by: license.started_by(starts),
  }
}
