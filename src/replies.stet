// Replies and refusals that several modules share.
import error
import json { Json }
import sql { Row }

pub data Added is Json, Row { id: Int }

// A whole list, where a quota keeps that small enough to need no pages.
pub data Items<T> { items: List<T> }
pub Items<T: Json> is Json

// A 400 that names the field at fault.
pub fn invalid(field: Str, take why: error.Sentence) -> error.Error {
  error.with_field(error.bad_request(why), field)
}

pub fn over_quota(take why: error.Sentence) -> error.Error {
  error.conflict(why, code: "over_quota")
}
