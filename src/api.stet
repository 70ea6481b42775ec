// The inputs and replies that several routes share.
import error
import json { Json }
import sql { Row }
import server/owned

pub type Name = Text where 1 <= it.char_count() <= 200
pub type Ids = Set<Int> where it.size <= 500

// Reads a list's `after` and `limit` from the query string.
pub type Paging = owned.Wanted<100>

pub data Added is Json, Row { id: Int }

// Fails with 400 if a field of the request has an id that wasn't found.
pub fn require_found(field: Str, wanted: Set<Int>, found: [Int]) {
  missing = wanted.difference(Set.of(found)).keys().first() else return
  fail error.with_field(
    error.bad_request("nothing has the id {missing}", code: "unknown_id"),
    field,
  )
}
