// Travelers list, read and delete their saved trips.
import error
import sql { Row }
import server/db { Page, Tx }
import server/http
import server/owned
import server/verbs { Verbs }
import ./access { Bearer, Traveler }
import ./conditions
import ./trip_rows { TripRow }
import ./trip_views { NamedTrip, TripView }

pub fn add_routes(edit router: http.Router<Bearer>) {
  router.read("GET /trips", list_trips)
  router.with(search_in_transaction, group => group.query("GET /trips/:id", show_trip))
  router.change("DELETE /trips/:id", delete_trip)
}

// A transaction reads the network and searches it without a pause. On the largest network that
// comes close to the usual limit on CPU time, so a slower machine would answer 500.
pub const search_in_transaction = http.Options { cpu: 2s }

data NamedRow is Row { name: Text, row: TripRow }

fn NamedRow.with_legs(self, edit tx: Tx, traveler: Traveler) -> NamedTrip {
  legs = access.own_trip_rows(traveler).legs
  NamedTrip { id: @row.id, name: @name, trip: @row.with_legs(edit tx, legs) }
}

pub fn find(edit tx: Tx, traveler: Traveler, id: Int) -> NamedTrip? {
  found = try tx.find<NamedRow>(access.own_trips(traveler), id)
  found.with_legs(edit tx, traveler)
}

pub fn find_view(traveler: Traveler, edit tx: Tx, id: Int) -> TripView? {
  found = try find(edit tx, traveler, id)
  now = conditions.now(edit tx)
  found.view(conditions.passages(edit tx), now)
}

// Each trip may need a search, so those are made once the connection has been given back. A plain
// read may then go on past the limit on CPU time, whereas one with the option `slow` gets 500 if it
// passes that outside `compute`.
fn list_trips(
  traveler: Traveler,
  request: http.Request,
  paging: owned.Wanted<20>,
) -> Page<TripView> {
  (now, trips, next, passages) = db.snapshot(tx => {
    page = tx.page<NamedRow>(access.own_trips(traveler), "id", paging.page())
    loaded = page.items.map(each => each.with_legs(edit tx, traveler))
    (conditions.now(edit tx), loaded, page.next, conditions.passages(edit tx))
  })

  Page { items: request.compute(() => trips.map(each => each.view(passages, now))), next }
}

// Someone else's trip gets 404, as if it didn't exist.
fn show_trip(traveler: Traveler, edit tx: Tx, id: Int) -> TripView {
  error.found(find_view(traveler, edit tx, id))
}

fn delete_trip(traveler: Traveler, edit tx: Tx, id: Int) {
  tx.must_change("delete from {access.own_trips(traveler)} where id = {id}")
}
