// Keeps a long change within its time limits.
import server/db { Tx }

// Until it has statistics, Postgres would spend a second compiling a change's statements, while the
// change held its locks. This lasts until the transaction ends.
pub fn turn_off_jit(edit tx: Tx) { tx.execute("select set_config('jit', 'off', true)") }

// Goes through work that may take seconds, and sends a statement now and then. That lets other
// requests run, and starts both the CPU limit and the database's limit on an idle transaction
// afresh. So a change has as long as a check does.
pub fn each_keeping_alive<T>(edit tx: Tx, items: [T], visit: fn(T)) {
  var last_sent = Clock.monotonic()
  for item in items {
    visit(item)
    if Clock.monotonic() - last_sent > 50ms {
      _ = tx.one<Int>("select 1")
      last_sent = Clock.monotonic()
    }
  }
}
