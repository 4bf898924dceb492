// Travelers save the routes that they mean to take.
import format { Flat }
import json { Json }
import server/db { Tx }
import server/http { Created }
import server/row
import server/verbs { Verbs }
import ./access { Bearer, Traveler }
import ./conditions
import ./journeys { JourneyRequest }
import ./replies { Saved }
import ./routing/network { Name }
import ./routing/timing
import ./routing/trip { Trip }
import ./trip_rows
import ./trip_views { TripView }
import ./trips

pub fn add_routes(edit router: http.Router<Bearer>) {
  router.with(trips.search_in_transaction, group => {
    group.change_then("POST /trips", add_trip, show_saved)
  })
}

const max_trips_per_traveler = 200

pub fn check_quota(edit tx: Tx, traveler: Traveler) {
  count = row.required(tx.one<Int>("select count(*) from {access.own_trips(traveler)}"))
  if count >= max_trips_per_traveler { fail replies.over_quota("delete a trip to make room") }
}

data NewTrip is Json { name: Name, journey: Flat<JourneyRequest> }

fn add_trip(traveler: Traveler, edit tx: Tx, new: NewTrip) -> Saved {
  // What's saved is the limits and times that were asked for, and a route that's safe and keeps
  // them.
  claim before trip_rows.add(_, _, _, saved) {
    any JourneyRequest.checked(_, _, _) returned journey {
      new.journey.value.asks_for(journey)
        and saved.limits == journey.limits
        and new.journey.value.asks_for_timing(saved.timing)
        and saved.not_before
          == (if new.journey.value.departs_at is none { none } else { some(journey.departure) })
        and saved.progress is :not_begun
        and any conditions.passages(_) returned passages {
          timing.answers(saved.route, journey, saved.timing, passages)
            and timing.new_route(passages, journey, saved.timing) == saved.route
        }
    }
  }

  now = conditions.now(edit tx)
  journey = new.journey.value.checked(edit tx, now)
  check_quota(edit tx, traveler)

  wanted_timing = new.journey.value.timing()
  planned = timing.new_route(conditions.passages(edit tx), journey, wanted_timing)
    else fail journeys.no_route(is_timed: wanted_timing is not none)
  trip = Trip(planned, journey.limits, wanted_timing, new.journey.value.departs_at)
  replies.saved(trip_rows.add(edit tx, traveler, new.name, trip))
}

pub fn show_saved(traveler: Traveler, edit tx: Tx, id: Int) -> Created<TripView>? {
  Created(try trips.find_view(traveler, edit tx, id))
}
