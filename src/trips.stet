// Travelers save the routes that they mean to take.
import error
import format { Flat }
import json { Json }
import sql { Row }
import server/db { Page, Tx }
import server/http { Created, SignedIn }
import server/owned
import server/row
import server/verbs { Verbs }
import ./access
import ./conditions
import ./journeys { JourneyRequest }
import ./replies { Saved }
import ./routing/network { Limits, Name }
import ./routing/planner
import ./routing/route { Itinerary }
import ./trip_rows { TripRow }

pub fn add_routes(edit router: http.Router<Text>) {
  router.query("GET /trips", list_trips)
  router.query("GET /trips/:id", show_trip)
  router.change_then("POST /trips", add_trip, show_saved)
  router.change("DELETE /trips/:id", delete_trip)
}

const max_trips_per_traveler = 200

data NamedTrip is Row { name: Text, trip: TripRow }
data TripView is Json { id: Int, name: Text, limits: Limits, route: Itinerary }

fn view(edit tx: Tx, traveler: SignedIn<Text>, named: NamedTrip) -> TripView {
  planned = named.trip.route(edit tx, trip_rows.own_legs(traveler, named.trip.id))
  TripView {
    id: named.trip.id,
    name: named.name,
    limits: named.trip.limits,
    route: planned.itinerary(),
  }
}

fn find(edit tx: Tx, traveler: SignedIn<Text>, id: Int) -> TripView? {
  named = try tx.find<NamedTrip>(access.own_trips(traveler), id)
  view(edit tx, traveler, named)
}

fn list_trips(traveler: SignedIn<Text>, edit tx: Tx, paging: owned.Wanted<20>) -> Page<TripView> {
  page = tx.page<NamedTrip>(access.own_trips(traveler), "id", paging.page())
  Page { items: page.items.map(named => view(edit tx, traveler, named)), next: page.next }
}

// Someone else's trip gets 404, as if it didn't exist.
fn show_trip(traveler: SignedIn<Text>, edit tx: Tx, id: Int) -> TripView {
  error.found(find(edit tx, traveler, id))
}

data NewTrip is Json { name: Name, journey: Flat<JourneyRequest> }

fn add_trip(traveler: SignedIn<Text>, edit tx: Tx, new: NewTrip) -> Saved {
  now = conditions.now(edit tx)
  journey = new.journey.value.checked(edit tx, now)
  count = row.required(tx.one<Int>("select count(*) from {access.own_trips(traveler)}"))
  if count >= max_trips_per_traveler { fail replies.over_quota("delete a trip to make room") }

  planned = planner.find_route(conditions.passages(edit tx), journey) else fail journeys.no_route()
  replies.saved(trip_rows.add(edit tx, traveler, new.name, journey.limits, planned))
}

fn show_saved(traveler: SignedIn<Text>, edit tx: Tx, id: Int) -> Created<TripView>? {
  Created(try find(edit tx, traveler, id))
}

fn delete_trip(traveler: SignedIn<Text>, edit tx: Tx, id: Int) {
  tx.must_change("delete from {access.own_trips(traveler)} where id = {id}")
}
