// Travelers save the way back from a trip, by the links that they came by.
import error
import json { Json }
import server/db { Tx }
import server/http
import server/verbs { Verbs }
import ./access { Bearer, Traveler }
import ./conditions
import ./journeys
import ./new_trips
import ./replies { Saved }
import ./routing/minutes { Instant }
import ./routing/network { Name }
import ./routing/timing { MaxMinutes, Timing }
import ./routing/trip { Trip }
import ./routing/way_back
import ./trip_rows
import ./trips

pub fn add_routes(edit router: http.Router<Bearer>) {
  router.with(trips.search_in_transaction, group => {
    group.change_then("POST /trips/:id/return", add_return, new_trips.show_saved)
  })
}

data NewReturn is Json { name: Name, departs_at: Instant? = none, max_minutes: MaxMinutes? = none }

// Saves the way back from trip `id`, as a trip of its own.
fn add_return(traveler: Traveler, edit tx: Tx, id: Int, new: NewReturn) -> Saved {
  // What's saved has that trip's limits, and its max_minutes unless another was given. It has no
  // deadline, and hasn't begun.
  claim before trip_rows.add(_, _, _, saved) {
    any trips.find(_, _, asked) returned some(found) {
      asked == id
        and saved.limits == found.trip.limits
        and saved.timing?.max_minutes == (new.max_minutes else found.trip.timing?.max_minutes)
        and saved.timing?.deadline is none
        and saved.progress is :not_begun
    }
  }

  // Its route is the best safe one by that trip's way out, for the departure that was asked for.
  claim before trip_rows.add(_, _, _, saved) {
    any trips.find(_, _, asked) returned some(found) {
      asked == id and any journeys.checked_departure(given, _) returned departure {
        given == new.departs_at
          and found.trip.way_out() is some(out)
          and saved.not_before == (if given is none { none } else { some(departure) })
          and any conditions.passages(_) returned passages {
            way_back.is_way_back(saved.route, out, passages, departure, saved.limits, saved.timing)
              and way_back.find_route(out, passages, departure, saved.limits, saved.timing)
                == saved.route
          }
      }
    }
  }

  first = error.found(trips.find(edit tx, traveler, id)).trip
  departure = journeys.checked_departure(new.departs_at, conditions.now(edit tx))
  new_trips.check_quota(edit tx, traveler)

  came_by = first.way_out() else fail off_the_way_out()
  passages = conditions.passages(edit tx)
  max_minutes = new.max_minutes else first.timing?.max_minutes
  wanted_timing = max_minutes.map(most => Timing { deadline: none, max_minutes: most })
  planned = way_back.find_route(came_by, passages, departure, first.limits, wanted_timing)
    else fail no_way_back()
  trip = Trip(planned, first.limits, wanted_timing, new.departs_at)
  replies.saved(trip_rows.add(edit tx, traveler, new.name, trip))
}

fn no_way_back() -> error.Error {
  error.new(422, "no way back by the same links fits these limits and times", code: "no_route")
}

fn off_the_way_out() -> error.Error {
  error.new(
    422,
    "this trip was replanned from a place off its way out, so its way back isn't known",
    code: "no_route",
  )
}
