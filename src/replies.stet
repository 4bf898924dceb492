// Replies and refusals that several modules share.
import error
import json { Json }
import sql { Row }
import server/db
import server/http

pub data Added is Json, Row { id: Int }

// What a `change_then` route keeps of a change: the id of the row that its reply shows.
pub type Saved = http.Noted<db.NoNote, Int>

pub fn saved(id: Int) -> Saved { http.Noted { note: (), reply: id } }

// A whole list, where a quota keeps that small enough to need no pages.
pub data Items<T> { items: List<T> }
pub Items<T: Json> is Json

// A 400 that names the field at fault.
pub fn invalid(field: Str, take why: error.Sentence) -> error.Error {
  error.with_field(error.bad_request(why), field)
}

pub fn over_quota(take why: error.Sentence) -> error.Error {
  error.conflict(why, code: "over_quota")
}
