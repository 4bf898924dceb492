// Travelers replace a saved trip's route.
import error
import json { Json }
import server/db { Tx }
import server/http
import server/verbs { Verbs }
import ./access { Bearer, Traveler }
import ./conditions
import ./journeys
import ./places
import ./replies { Saved }
import ./routing/trip
import ./trip_rows
import ./trips

pub fn add_routes(edit router: http.Router<Bearer>) {
  router.with(trips.search_in_transaction, group => {
    group.change_then("POST /trips/:id/replan", replan_trip, trips.find_view)
  })
}

data Whereabouts is Json { from_place: Int? = none }

// The body may be left out, which the library's reader doesn't allow for.
fn replan_trip(
  traveler: Traveler,
  edit tx: Tx,
  id: Int,
  body: http.Body,
  said: http.Later<Whereabouts>,
) -> Saved {
  claim before replan(_, _, asked, _) { asked == id }

  from_place = if body.bytes.is_empty() { none } else { said.read().from_place }
  replan(edit tx, traveler, id, from_place)
  replies.saved(id)
}

// Takes the alternative, goes back to a quicker way that has reopened, or starts again from where
// the traveler says that they are.
fn replan(edit tx: Tx, traveler: Traveler, id: Int, from_place: Int?) {
  // A trip's route is only replaced by a safe one from the place that was given, or else by its own
  // alternative and the leg that leads up to that.
  claim before trip_rows.replace_route(_, _, changed, saved) {
    changed == id and any trips.find(_, _, asked) returned some(found) {
      asked == id and any conditions.passages(_) returned passages {
        any conditions.now(_) returned now {
          if from_place is some(place) {
            found.trip.route_from_place(place, passages, now) == saved.route
              and found.trip.is_way_from_place(saved.route, place, passages, now)
          } else {
            found.trip.alternative(passages, now) is some(alternative)
              and found.trip.joins(saved.route, alternative, passages, now)
          }
        }
      }
    }
  }

  // Nobody is lost track of while they're on a link, unless they say that they're elsewhere.
  claim before trip_rows.replace_route(_, _, _, saved) {
    from_place is not none or any trips.find(_, _, _) returned some(found) {
      any conditions.passages(_) returned passages {
        any conditions.now(_) returned now {
          found.trip.is_continued_by(saved.route, passages, now)
        }
      }
    }
  }

  // A trip that has begun stays so and keeps its way out, unless the traveler says that they're at
  // home. One that hasn't keeps its timing.
  claim before trip_rows.replace_route(_, _, _, saved) {
    any trips.find(_, _, _) returned some(found) {
      any conditions.passages(_) returned passages {
        any conditions.now(_) returned now {
          saved == found.trip.with_route(saved.route, from_place, now)
            and (saved.progress is not :not_begun) == found.trip.has_begun(from_place, now)
            and found.trip.is_not_let_down_by(saved.route, from_place, passages, now)
        }
      }
    }
  }

  // Someone who says that they're at home is never sent out for longer than they can manage.
  claim before trip_rows.replace_route(_, _, _, saved) {
    any trips.find(_, _, _) returned some(found) {
      if from_place == found.trip.home() and found.trip.timing is some(wanted) {
        saved.route.arrival() - saved.route.departure <= wanted.max_minutes
      }
    }
  }

  trip = error.found(trips.find(edit tx, traveler, id)).trip
  now = conditions.now(edit tx)
  passages = conditions.passages(edit tx)
  best = if from_place is some(place) {
    places.check_exists(edit tx, "from_place", place)
    trip.route_from_place(place, passages, now)
  } else {
    if trip.is_finished(passages, now) {
      fail error.conflict("this trip is over", code: "finished")
    }

    trip.route_by_alternative(passages, now)
  }

  planned =
    best else fail journeys.no_route(is_timed: trip.timing_in_force(from_place, now) is not none)
  trip_rows.replace_route(edit tx, traveler, id, trip.with_route(planned, from_place, now))
}
