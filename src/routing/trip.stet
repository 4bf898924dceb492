// A saved trip. Its parts check its route against what's known now, and find another if that no
// longer works.
part trip/home, trip/holding, trip/status, trip/lateness
part trip/next_stop, trip/afresh, trip/alternative, trip/from_place

import json { Json }
import ./minutes { Instant, Minute }
import ./network { Limits }
import ./passage { Cause, Notice, Passage }
import ./planner { Journey }
import ./route { Itinerary, Leg, Route }
import ./timing { Timing }
import ./way_out { WayOut }

pub data Trip {
  route: Route,
  limits: Limits,
  timing: Timing?,
  not_before: Minute?,  // The departure that was asked for.
  progress: Progress,
}

// `departs_at` is the departure that the traveler asked for, if they gave one.
pub fn Trip.new(
  take planned: Route,
  limits: Limits,
  wanted: Timing?,
  departs_at: Instant?,
) -> Trip {
  not_before = departs_at.map(moment => minutes.round_up(moment))
  Trip { route: planned, limits, timing: wanted, not_before, progress: :not_begun }
}

spec fn is_ahead(leg: Leg, now: Moment) -> Bool { now.micros() < minutes.micros(leg.end) }

// The database's key makes this true of the passages that the server reads.
pub spec fn has_each_link_once(passages: [Passage]) -> Bool {
  every j in 0..passages.size {
    every i in 0..j { passages[i].link_id != passages[j].link_id }
  }
}
