// The inputs and replies that several routes share.
import error
import json { Json }
import sql { Row }
import server/http
import server/owned

pub type Name = Text where 1 <= it.char_count() <= 200
pub type Ids = Set<Int> where it.size <= 500

// Reads a list's `after` and `limit` from the query string.
pub type Paging = owned.Wanted<100>

pub data Added is Json, Row { id: Int }

// Fails with 400 if a field of the request has an id that wasn't found.
pub fn require_found(field: Str, wanted: Set<Int>, found: [Int]) {
  missing = wanted.difference(Set.of(found)).keys().first() else return
  fail error.with_field(
    error.bad_request("nothing has the id {missing}", code: "unknown_id"),
    field,
  )
}

// For the routes that call `compute_reply`. With a time limit of their own, the CPU limit only
// counts each stretch on the core. With `slow`, a computation that ends near it still gets a 500.
// Reading a large catalog's rows is one such stretch, which can't go in `compute_reply`.
pub const long_read = http.Options { time_limit: 30s, cpu: 3s }

// For the routes that clear booked flights. That has to be done in their transaction,
// where `compute_reply` can't be used, and the database ends one that's idle for 3 s anyway.
pub const long_change = http.Options { time_limit: 30s, cpu: 3s }

// The same, with room for a campaign's flights or a quote's renewals.
pub const large_change = http.Options { ..long_change, max_body: 1 << 20 }

// Works out a reply and encodes it while other requests run. Either part may be the longer.
pub fn compute_reply<T: Json>(request: http.Request, work: pure fn() -> T) -> http.Response {
  request.compute(() => http.json(200, json.encode(work())))
}

// A correction says that what's on record is wrong, and that this change is what really happened.
pub data Reason is http.Query { is_correction: Bool = false }
