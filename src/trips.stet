// Travelers save the routes that they mean to take.
import error
import format { Flat }
import json { Json }
import sql { Row }
import server/db { Page, Tx }
import server/http { Created }
import server/owned
import server/row
import server/verbs { Verbs }
import ./access { Bearer, Traveler }
import ./conditions
import ./journeys { JourneyRequest }
import ./places
import ./replies { Saved }
import ./routing/minutes { Instant }
import ./routing/network { Limits, Name }
import ./routing/passage { Passage }
import ./routing/route { Itinerary }
import ./routing/timing { MaxMinutes, Timing }
import ./routing/trip { Outlook, Trip }
import ./routing/way_back
import ./trip_rows { TripRow }

pub fn add_routes(edit router: http.Router<Bearer>) {
  router.read("GET /trips", list_trips)
  router.with(search_in_transaction, group => {
    group.query("GET /trips/:id", show_trip)
    group.change_then("POST /trips", add_trip, show_saved)
    group.change_then("POST /trips/:id/return", add_return, show_saved)
    group.change_then("POST /trips/:id/replan", replan_trip, find_view)
  })

  router.change("DELETE /trips/:id", delete_trip)
}

// A transaction reads the network and searches it without a pause. On the largest network that
// comes close to the usual limit on CPU time, so a slower machine would answer 500.
const search_in_transaction = http.Options { cpu: 2s }

const max_trips_per_traveler = 200

data NamedRow is Row { name: Text, row: TripRow }
data NamedTrip { id: Int, name: Text, trip: Trip }

data TripView {
  id: Int,
  name: Text,
  limits: Limits,
  arrives_by: Moment?,
  max_minutes: MaxMinutes?,
  route: Itinerary,
  late_minutes: Int?,
  outlook: Flat<Outlook>,
  alternative_late_minutes: Int?,
}

TripView is Json { writes_null = true }

fn NamedRow.with_legs(self, edit tx: Tx, traveler: Traveler) -> NamedTrip {
  legs = access.own_trip_rows(traveler).legs
  NamedTrip { id: @row.id, name: @name, trip: @row.with_legs(edit tx, legs) }
}

// Nothing about a trip's status is stored, so it's never out of date.
fn NamedTrip.view(self, passages: [Passage], now: Moment) -> TripView {
  claim result.limits == @trip.limits and result.route == @trip.route.itinerary()
  claim result.outlook.value == @trip.outlook(passages, now)

  // Neither route is shown without how late it is, by the deadline that's shown.
  claim @trip.tells_lateness(result.late_minutes, result.route)
  claim if result.outlook.value.alternative is some(way) {
    @trip.tells_lateness(result.alternative_late_minutes, way)
  } else {
    result.alternative_late_minutes is none
  }

  claim result.max_minutes == @trip.timing?.max_minutes
  claim if @trip.timing?.deadline is some(due) {
    result.arrives_by is some(shown) and shown.micros() == minutes.micros(due)
  } else {
    result.arrives_by is none
  }

  planned = @trip.route.itinerary()
  outlook = @trip.outlook(passages, now)
  late_minutes = @trip.late_minutes(planned)
  alternative_late_minutes = if outlook.alternative is some(way) {
    @trip.late_minutes(way)
  } else {
    none
  }

  TripView {
    id: @id,
    name: @name,
    limits: @trip.limits,
    arrives_by: @trip.arrives_by(),
    max_minutes: @trip.timing?.max_minutes,
    route: planned,
    late_minutes,
    outlook: Flat(outlook),
    alternative_late_minutes,
  }
}

fn find(edit tx: Tx, traveler: Traveler, id: Int) -> NamedTrip? {
  found = try tx.find<NamedRow>(access.own_trips(traveler), id)
  found.with_legs(edit tx, traveler)
}

fn find_view(traveler: Traveler, edit tx: Tx, id: Int) -> TripView? {
  found = try find(edit tx, traveler, id)
  now = conditions.now(edit tx)
  found.view(conditions.passages(edit tx), now)
}

// Each trip may need a search, so those are made once the connection has been given back. A plain
// read may then go on past the limit on CPU time, whereas one with the option `slow` gets 500 if it
// passes that outside `compute`.
fn list_trips(
  traveler: Traveler,
  request: http.Request,
  paging: owned.Wanted<20>,
) -> Page<TripView> {
  (now, trips, next, passages) = db.snapshot(tx => {
    page = tx.page<NamedRow>(access.own_trips(traveler), "id", paging.page())
    loaded = page.items.map(each => each.with_legs(edit tx, traveler))
    (conditions.now(edit tx), loaded, page.next, conditions.passages(edit tx))
  })

  Page { items: request.compute(() => trips.map(each => each.view(passages, now))), next }
}

// Someone else's trip gets 404, as if it didn't exist.
fn show_trip(traveler: Traveler, edit tx: Tx, id: Int) -> TripView {
  error.found(find_view(traveler, edit tx, id))
}

fn check_quota(edit tx: Tx, traveler: Traveler) {
  count = row.required(tx.one<Int>("select count(*) from {access.own_trips(traveler)}"))
  if count >= max_trips_per_traveler { fail replies.over_quota("delete a trip to make room") }
}

data NewTrip is Json { name: Name, journey: Flat<JourneyRequest> }

fn add_trip(traveler: Traveler, edit tx: Tx, new: NewTrip) -> Saved {
  // What's saved is the limits and times that were asked for, and a route that's safe and keeps
  // them.
  claim before trip_rows.add(_, _, _, saved) {
    any JourneyRequest.checked(_, _, _) returned journey {
      new.journey.value.asks_for(journey)
        and saved.limits == journey.limits
        and new.journey.value.asks_for_timing(saved.timing)
        and saved.not_before
          == (if new.journey.value.departs_at is none { none } else { some(journey.departure) })
        and saved.progress is :not_begun
        and any conditions.passages(_) returned passages {
          timing.answers(saved.route, journey, saved.timing, passages)
            and timing.new_route(passages, journey, saved.timing) == saved.route
        }
    }
  }

  now = conditions.now(edit tx)
  journey = new.journey.value.checked(edit tx, now)
  check_quota(edit tx, traveler)

  wanted_timing = new.journey.value.timing()
  planned = timing.new_route(conditions.passages(edit tx), journey, wanted_timing)
    else fail journeys.no_route(is_timed: wanted_timing is not none)
  trip = Trip {
    route: planned,
    limits: journey.limits,
    timing: wanted_timing,
    not_before: new.journey.value.departs_at.map(moment => minutes.round_up(moment)),
    progress: :not_begun,
  }

  replies.saved(trip_rows.add(edit tx, traveler, new.name, trip))
}

data NewReturn is Json { name: Name, departs_at: Instant? = none, max_minutes: MaxMinutes? = none }

// Saves the way back from trip `id`, as a trip of its own.
fn add_return(traveler: Traveler, edit tx: Tx, id: Int, new: NewReturn) -> Saved {
  // What's saved has that trip's limits, and its max_minutes unless another was given. It has no
  // deadline, and hasn't begun.
  claim before trip_rows.add(_, _, _, saved) {
    any find(_, _, asked) returned some(found) {
      asked == id
        and saved.limits == found.trip.limits
        and saved.timing?.max_minutes == (new.max_minutes else found.trip.timing?.max_minutes)
        and saved.timing?.deadline is none
        and saved.progress is :not_begun
    }
  }

  // Its route is the best safe one by that trip's way out, for the departure that was asked for.
  claim before trip_rows.add(_, _, _, saved) {
    any find(_, _, asked) returned some(found) {
      asked == id and any journeys.checked_departure(given, _) returned departure {
        given == new.departs_at
          and found.trip.way_out() is some(out)
          and saved.not_before == (if given is none { none } else { some(departure) })
          and any conditions.passages(_) returned passages {
            way_back.is_way_back(saved.route, out, passages, departure, saved.limits, saved.timing)
              and way_back.find_route(out, passages, departure, saved.limits, saved.timing)
                == saved.route
          }
      }
    }
  }

  first = error.found(find(edit tx, traveler, id)).trip
  departure = journeys.checked_departure(new.departs_at, conditions.now(edit tx))
  check_quota(edit tx, traveler)

  came_by = first.way_out() else fail journeys.off_the_way_out()
  passages = conditions.passages(edit tx)
  max_minutes = new.max_minutes else first.timing?.max_minutes
  wanted_timing = max_minutes.map(most => Timing { deadline: none, max_minutes: most })
  planned = way_back.find_route(came_by, passages, departure, first.limits, wanted_timing)
    else fail journeys.no_way_back()
  trip = Trip {
    route: planned,
    limits: first.limits,
    timing: wanted_timing,
    not_before: if new.departs_at is none { none } else { some(departure) },
    progress: :not_begun,
  }

  replies.saved(trip_rows.add(edit tx, traveler, new.name, trip))
}

fn show_saved(traveler: Traveler, edit tx: Tx, id: Int) -> Created<TripView>? {
  Created(try find_view(traveler, edit tx, id))
}

data Whereabouts is Json { from_place: Int? = none }

// The body may be left out, which the library's reader doesn't allow for.
fn replan_trip(
  traveler: Traveler,
  edit tx: Tx,
  id: Int,
  body: http.Body,
  said: http.Later<Whereabouts>,
) -> Saved {
  claim before replan(_, _, asked, _) { asked == id }

  from_place = if body.bytes.is_empty() { none } else { said.read().from_place }
  replan(edit tx, traveler, id, from_place)
  replies.saved(id)
}

// Takes the alternative, goes back to a quicker way that has reopened, or starts again from where
// the traveler says that they are.
fn replan(edit tx: Tx, traveler: Traveler, id: Int, from_place: Int?) {
  // A trip's route is only replaced by a safe one from the place that was given, or else by its own
  // alternative and the leg that leads up to that.
  claim before trip_rows.replace_route(_, _, changed, saved) {
    changed == id and any find(_, _, asked) returned some(found) {
      asked == id and any conditions.passages(_) returned passages {
        any conditions.now(_) returned now {
          if from_place is some(place) {
            found.trip.route_from_place(place, passages, now) == saved.route
              and found.trip.is_way_from_place(saved.route, place, passages, now)
          } else {
            found.trip.alternative(passages, now) is some(alternative)
              and found.trip.joins(saved.route, alternative, passages, now)
          }
        }
      }
    }
  }

  // Nobody is lost track of while they're on a link, unless they say that they're elsewhere.
  claim before trip_rows.replace_route(_, _, _, saved) {
    from_place is not none or any find(_, _, _) returned some(found) {
      any conditions.passages(_) returned passages {
        any conditions.now(_) returned now {
          found.trip.is_continued_by(saved.route, passages, now)
        }
      }
    }
  }

  // A trip that has begun stays so and keeps its way out, unless the traveler says that they're at
  // home. One that hasn't keeps its timing.
  claim before trip_rows.replace_route(_, _, _, saved) {
    any find(_, _, _) returned some(found) {
      any conditions.passages(_) returned passages {
        any conditions.now(_) returned now {
          saved == found.trip.with_route(saved.route, from_place, now)
            and (saved.progress is not :not_begun) == found.trip.has_begun(from_place, now)
            and found.trip.is_not_let_down_by(saved.route, from_place, passages, now)
        }
      }
    }
  }

  // Someone who says that they're at home is never sent out for longer than they can manage.
  claim before trip_rows.replace_route(_, _, _, saved) {
    any find(_, _, _) returned some(found) {
      if from_place == found.trip.home() and found.trip.timing is some(wanted) {
        saved.route.arrival() - saved.route.departure <= wanted.max_minutes
      }
    }
  }

  trip = error.found(find(edit tx, traveler, id)).trip
  now = conditions.now(edit tx)
  passages = conditions.passages(edit tx)
  best = if from_place is some(place) {
    places.check_exists(edit tx, "from_place", place)
    trip.route_from_place(place, passages, now)
  } else {
    if trip.is_finished(passages, now) {
      fail error.conflict("this trip is over", code: "finished")
    }

    trip.route_by_alternative(passages, now)
  }

  planned =
    best else fail journeys.no_route(is_timed: trip.timing_in_force(from_place, now) is not none)
  trip_rows.replace_route(edit tx, traveler, id, trip.with_route(planned, from_place, now))
}

fn delete_trip(traveler: Traveler, edit tx: Tx, id: Int) {
  tx.must_change("delete from {access.own_trips(traveler)} where id = {id}")
}
