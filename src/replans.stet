// Travelers replace a saved trip's route.
import error
import json { Json }
import server/db { Tx }
import server/http
import server/verbs { Verbs }
import ./access { Bearer, Traveler }
import ./conditions
import ./journeys
import ./places
import ./replies { Saved }
import ./trip_rows
import ./trips

pub fn add_routes(edit router: http.Router<Bearer>) {
  router.with(trips.search_in_transaction, group => {
    group.change_then("POST /trips/:id/replan", replan_trip, trips.find_view)
  })
}

data Whereabouts is Json { from_place: Int? = none }

// Reads which kind of replan is wanted. The body may be left out, which the library's reader
// doesn't allow for.
fn replan_trip(
  traveler: Traveler,
  edit tx: Tx,
  id: Int,
  body: http.Body,
  said: http.Later<Whereabouts>,
) -> Saved {
  claim before replan_plainly(_, _, asked) { asked == id }
  claim before replan_from_place(_, _, asked, _) { asked == id }

  from_place = if body.bytes.is_empty() { none } else { said.read().from_place }
  if from_place is some(place) {
    replan_from_place(edit tx, traveler, id, place)
  } else {
    replan_plainly(edit tx, traveler, id)
  }

  replies.saved(id)
}

// Takes the alternative, or goes back to a quicker way that has reopened.
fn replan_plainly(edit tx: Tx, traveler: Traveler, id: Int) {
  // A trip's route is only replaced by its own alternative, and the leg that leads up to that. So
  // nobody is lost track of while they're on a link.
  claim before trip_rows.replace_route(_, _, changed, saved) {
    changed == id and any trips.find(_, _, asked) returned some(found) {
      asked == id and any conditions.passages(_) returned passages {
        any conditions.now(_) returned now {
          found.trip.alternative(passages, now) is some(alternative)
            and found.trip.joins(saved.route, alternative, passages, now)
            and found.trip.is_continued_by(saved.route, passages, now)
        }
      }
    }
  }

  // A trip that has begun stays so and keeps its way out. One that hasn't keeps its timing.
  claim before trip_rows.replace_route(_, _, _, saved) {
    any trips.find(_, _, _) returned some(found) {
      any conditions.passages(_) returned passages {
        any conditions.now(_) returned now {
          saved == found.trip.with_route(saved.route, is_out: found.trip.has_begun(now))
            and (saved.progress is not :not_begun) == found.trip.has_begun(now)
            and (not found.trip.is_planned_afresh(now)
              or found.trip.is_not_let_down_by(saved.route, passages, now))
        }
      }
    }
  }

  trip = error.found(trips.find(edit tx, traveler, id)).trip
  now = conditions.now(edit tx)
  passages = conditions.passages(edit tx)
  if trip.is_finished(passages, now) { fail error.conflict("this trip is over", code: "finished") }

  planned = trip.route_by_alternative(passages, now)
    else fail journeys.no_route(is_timed: trip.timing_in_force(now) is not none)
  replanned = trip.with_route(planned, is_out: trip.has_begun(now))
  trip_rows.replace_route(edit tx, traveler, id, replanned)
}

// Starts again from where the traveler says that they are, even if the trip is finished.
fn replan_from_place(edit tx: Tx, traveler: Traveler, id: Int, place: Int) {
  // A trip's route is only replaced by a safe one from the place that was given.
  claim before trip_rows.replace_route(_, _, changed, saved) {
    changed == id and any trips.find(_, _, asked) returned some(found) {
      asked == id and any conditions.passages(_) returned passages {
        any conditions.now(_) returned now {
          found.trip.route_from_place(place, passages, now) == saved.route
            and found.trip.is_way_from_place(saved.route, place, passages, now)
        }
      }
    }
  }

  // A trip that has begun stays so and keeps its way out, unless the traveler says that they're at
  // home. One that hasn't keeps its timing.
  claim before trip_rows.replace_route(_, _, _, saved) {
    any trips.find(_, _, _) returned some(found) {
      any conditions.passages(_) returned passages {
        any conditions.now(_) returned now {
          saved == found.trip.with_route(saved.route, is_out: found.trip.is_out_at(place, now))
            and (saved.progress is not :not_begun) == found.trip.is_out_at(place, now)
            and (not found.trip.is_planned_afresh_from(place, now)
              or found.trip.is_not_let_down_by(saved.route, passages, now))
        }
      }
    }
  }

  // Someone who says that they're at home is never sent out for longer than they can manage.
  claim before trip_rows.replace_route(_, _, _, saved) {
    any trips.find(_, _, _) returned some(found) {
      if place == found.trip.home() and found.trip.timing is some(wanted) {
        saved.route.arrival() - saved.route.departure <= wanted.max_minutes
      }
    }
  }

  trip = error.found(trips.find(edit tx, traveler, id)).trip
  now = conditions.now(edit tx)
  passages = conditions.passages(edit tx)
  places.check_exists(edit tx, "from_place", place)

  planned = trip.route_from_place(place, passages, now)
    else fail journeys.no_route(is_timed: trip.timing_in_force_from(place, now) is not none)
  replanned = trip.with_route(planned, is_out: trip.is_out_at(place, now))
  trip_rows.replace_route(edit tx, traveler, id, replanned)
}
