// Keeps an edit that's under way from undoing what a producer has just been told.
//
// Transactions behave as if they ran one at a time, but not always in the order of their replies.
// So a slow edit could be saved after a producer's change, and still count as having come first.
// Each guard reads what such an edit writes. The two then conflict, and Postgres runs one of them
// again.
import server/db { Tx }
import ./access { Member }
import ./nesting

// For a change that may lock these cuts, by giving them an airing or a flight that has begun. An
// edit of their contents, or of which licenses their assets are on, is then judged with the lock.
pub fn guard_new_locks(edit tx: Tx, member: Member, cut_ids: Set<Int>) {
  asset_ids = nesting.assets_in(edit tx, member, cut_ids.keys())
  _ = tx.one<Int>(
    "select count(*) from {access.license_assets(member)} where asset_id = any({asset_ids})"
  )
}

// For a change that may give any booked flight more days. Every edit of contents updates its cut or
// scene, so it's then judged with those days, and can't take them.
pub fn guard_gained_days(edit tx: Tx, member: Member) {
  _ = tx.all<Int>("""
    select count(*) from {access.cuts(member)} union all select count(*) from {access.scenes(member)}
    """)
}

// For a change that has no need of `guard_gained_days`, and so spares its two scans. Nothing checks
// the reason.
pub fn skip_guard(_reason: Str) {}

// main.stet claims this before every change to a table that's a producer's.
pub spec fn is_guarded_or_exempt() -> Bool { guard_gained_days returned _ or skip_guard returned _ }
