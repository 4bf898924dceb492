// The places that links join, and that routes start and end at.
import error
import json { Json }
import sql { Row }
import server/db { Tx }
import server/http { Anyone, Created }
import server/row
import server/verbs { Verbs }
import ./access { Bearer, Moderator }
import ./replies { Added, Items }
import ./routing/network { Name }

pub fn add_routes(edit router: http.Router<Bearer>) {
  router.read("GET /places", list_places)
  router.change("POST /places", add_place)
  router.change("PUT /places/:id", rename_place)
  router.change("DELETE /places/:id", remove_place)
}

const max_places = 1_000

data Place is Json, Row { id: Int, name: Text }
data NewPlace is Json { name: Name }

// Fails with 400 if the request's `field` names a place that doesn't exist.
pub fn check_exists(edit tx: Tx, field: Str, id: Int) {
  if tx.find<Place>(access.places(), id) is none { fail replies.invalid(field, "isn't a place") }
}

fn list_places(_: Anyone) -> Items<Place> {
  Items { items: db.all<Place>("select * from {access.places()} order by id") }
}

// A unique key refuses a name that's taken, with 409.
fn add_place(moderator: Moderator, edit tx: Tx, new: NewPlace) -> Created<Added> {
  places = access.places_for(moderator)
  if row.required(tx.one<Int>("select count(*) from {places}")) >= max_places {
    fail replies.over_quota("the network has all the places that it can hold")
  }

  Created(
    row.required(
      tx.execute_one<Added>("insert into {places} (name) values ({new.name}) returning id")
    )
  )
}

fn rename_place(moderator: Moderator, edit tx: Tx, id: Int, new: NewPlace) {
  tx.must_change("update {access.places_for(moderator)} set name = {new.name} where id = {id}")
}

fn remove_place(moderator: Moderator, edit tx: Tx, id: Int) {
  links = access.links().where("from_place = {id} or to_place = {id}")
  if tx.one<Int>("select id from {links} limit 1") is not none {
    fail error.conflict("a link still leads to this place", code: "in_use")
  }

  tx.must_change("delete from {access.places_for(moderator)} where id = {id}")
}
