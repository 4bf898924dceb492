// Travelers save the routes that they mean to take.
import error
import format { Flat }
import json { Json }
import sql { Row }
import server/db { Page, Tx }
import server/http { Created }
import server/owned
import server/row
import server/verbs { Verbs }
import ./access { Bearer, Traveler }
import ./conditions
import ./journeys { JourneyRequest }
import ./replies { Saved }
import ./routing/minutes
import ./routing/network { Limits, Name }
import ./routing/passage { Passage }
import ./routing/route { Itinerary }
import ./routing/timing { MaxMinutes }
import ./routing/trip { Outlook, Trip }
import ./trip_rows { TripRow }

pub fn add_routes(edit router: http.Router<Bearer>) {
  router.read("GET /trips", list_trips)
  router.with(search_in_transaction, group => {
    group.query("GET /trips/:id", show_trip)
    group.change_then("POST /trips", add_trip, show_saved)
  })

  router.change("DELETE /trips/:id", delete_trip)
}

// A transaction reads the network and searches it without a pause. On the largest network that
// comes close to the usual limit on CPU time, so a slower machine would answer 500.
pub const search_in_transaction = http.Options { cpu: 2s }

const max_trips_per_traveler = 200

data NamedRow is Row { name: Text, row: TripRow }
pub data NamedTrip { id: Int, name: Text, trip: Trip }

pub data TripView {
  id: Int,
  name: Text,
  limits: Limits,
  arrives_by: Moment?,
  max_minutes: MaxMinutes?,
  route: Itinerary,
  late_minutes: Int?,
  outlook: Flat<Outlook>,
  alternative_late_minutes: Int?,
}

pub TripView is Json { writes_null = true }

fn NamedRow.with_legs(self, edit tx: Tx, traveler: Traveler) -> NamedTrip {
  legs = access.own_trip_rows(traveler).legs
  NamedTrip { id: @row.id, name: @name, trip: @row.with_legs(edit tx, legs) }
}

// Nothing about a trip's status is stored, so it's never out of date.
fn NamedTrip.view(self, passages: [Passage], now: Moment) -> TripView {
  claim result.limits == @trip.limits and result.route == @trip.route.itinerary()
  claim result.outlook.value == @trip.outlook(passages, now)

  // Neither route is shown without how late it is, by the deadline that's shown.
  claim @trip.tells_lateness(result.late_minutes, result.route)
  claim if result.outlook.value.alternative is some(way) {
    @trip.tells_lateness(result.alternative_late_minutes, way)
  } else {
    result.alternative_late_minutes is none
  }

  claim result.max_minutes == @trip.timing?.max_minutes
  claim if @trip.timing?.deadline is some(due) {
    result.arrives_by is some(shown) and shown.micros() == minutes.micros(due)
  } else {
    result.arrives_by is none
  }

  planned = @trip.route.itinerary()
  outlook = @trip.outlook(passages, now)
  late_minutes = @trip.late_minutes(planned)
  alternative_late_minutes = if outlook.alternative is some(way) {
    @trip.late_minutes(way)
  } else {
    none
  }

  TripView {
    id: @id,
    name: @name,
    limits: @trip.limits,
    arrives_by: @trip.arrives_by(),
    max_minutes: @trip.timing?.max_minutes,
    route: planned,
    late_minutes,
    outlook: Flat(outlook),
    alternative_late_minutes,
  }
}

pub fn find(edit tx: Tx, traveler: Traveler, id: Int) -> NamedTrip? {
  found = try tx.find<NamedRow>(access.own_trips(traveler), id)
  found.with_legs(edit tx, traveler)
}

pub fn find_view(traveler: Traveler, edit tx: Tx, id: Int) -> TripView? {
  found = try find(edit tx, traveler, id)
  now = conditions.now(edit tx)
  found.view(conditions.passages(edit tx), now)
}

// Each trip may need a search, so those are made once the connection has been given back. A plain
// read may then go on past the limit on CPU time, whereas one with the option `slow` gets 500 if it
// passes that outside `compute`.
fn list_trips(
  traveler: Traveler,
  request: http.Request,
  paging: owned.Wanted<20>,
) -> Page<TripView> {
  (now, trips, next, passages) = db.snapshot(tx => {
    page = tx.page<NamedRow>(access.own_trips(traveler), "id", paging.page())
    loaded = page.items.map(each => each.with_legs(edit tx, traveler))
    (conditions.now(edit tx), loaded, page.next, conditions.passages(edit tx))
  })

  Page { items: request.compute(() => trips.map(each => each.view(passages, now))), next }
}

// Someone else's trip gets 404, as if it didn't exist.
fn show_trip(traveler: Traveler, edit tx: Tx, id: Int) -> TripView {
  error.found(find_view(traveler, edit tx, id))
}

pub fn check_quota(edit tx: Tx, traveler: Traveler) {
  count = row.required(tx.one<Int>("select count(*) from {access.own_trips(traveler)}"))
  if count >= max_trips_per_traveler { fail replies.over_quota("delete a trip to make room") }
}

data NewTrip is Json { name: Name, journey: Flat<JourneyRequest> }

fn add_trip(traveler: Traveler, edit tx: Tx, new: NewTrip) -> Saved {
  // What's saved is the limits and times that were asked for, and a route that's safe and keeps
  // them.
  claim before trip_rows.add(_, _, _, saved) {
    any JourneyRequest.checked(_, _, _) returned journey {
      new.journey.value.asks_for(journey)
        and saved.limits == journey.limits
        and new.journey.value.asks_for_timing(saved.timing)
        and saved.not_before
          == (if new.journey.value.departs_at is none { none } else { some(journey.departure) })
        and saved.progress is :not_begun
        and any conditions.passages(_) returned passages {
          timing.answers(saved.route, journey, saved.timing, passages)
            and timing.new_route(passages, journey, saved.timing) == saved.route
        }
    }
  }

  now = conditions.now(edit tx)
  journey = new.journey.value.checked(edit tx, now)
  check_quota(edit tx, traveler)

  wanted_timing = new.journey.value.timing()
  planned = timing.new_route(conditions.passages(edit tx), journey, wanted_timing)
    else fail journeys.no_route(is_timed: wanted_timing is not none)
  trip = Trip {
    route: planned,
    limits: journey.limits,
    timing: wanted_timing,
    not_before: new.journey.value.departs_at.map(moment => minutes.round_up(moment)),
    progress: :not_begun,
  }

  replies.saved(trip_rows.add(edit tx, traveler, new.name, trip))
}

pub fn show_saved(traveler: Traveler, edit tx: Tx, id: Int) -> Created<TripView>? {
  Created(try find_view(traveler, edit tx, id))
}

fn delete_trip(traveler: Traveler, edit tx: Tx, id: Int) {
  tx.must_change("delete from {access.own_trips(traveler)} where id = {id}")
}
