// What has aired. A booked flight that has begun counts too, since its airings may not have been
// entered yet.
import time { Date }
import server/db { Tx }
import ./access { Member }
import ./nesting
import ./schedule

// No time zone is further ahead of UTC than this.
const furthest_ahead = 14h

// Returns the latest day that has begun anywhere, and so the latest that an airing can be on.
pub fn latest_day() -> Date { time.date(Clock.now() + furthest_ahead) }

// A scene has aired if any cut that contains it has.
pub fn has_aired(edit tx: Tx, member: Member, id: Int) -> Bool {
  has_any_aired(edit tx, member, [id])
}

pub fn has_any_asset_aired(edit tx: Tx, member: Member, asset_ids: [Int]) -> Bool {
  listed_by = tx.all<Int>("""
    select distinct timeline_id from {access.timeline_assets(member)}
    where asset_id = any({asset_ids})
    """)
  not listed_by.is_empty() and has_any_aired(edit tx, member, listed_by)
}

fn has_any_aired(edit tx: Tx, member: Member, ids: [Int]) -> Bool {
  around = nesting.enclosing(edit tx, member, ids)
  shown = tx.one<Int>("""
    select cut_id from {access.airings(member)} where cut_id = any({around})
    union all
    select cut_id from {schedule.booked_flights(member)}
    where cut_id = any({around}) and first_day <= {latest_day()}
    limit 1
    """)
  shown is not none
}
