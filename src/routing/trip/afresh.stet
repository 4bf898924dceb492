// Until a trip has begun, its deadline and max_minutes choose when any other route leaves.
part of trip

// Whether the trip has a deadline or a limit on its minutes, and the traveler hasn't set off.
pub spec fn Trip.is_planned_afresh(self, now: Moment) -> Bool {
  @timing is not none
    and @progress is :not_begun
    and now.micros() <= minutes.micros(@route.departure)
}

// Someone who's already out just wants to arrive, so their deadline and limit no longer steer them.
pub fn Trip.timing_in_force(self, now: Moment) -> Timing? {
  claim result == if @is_planned_afresh(now) { @timing } else { none }

  if @has_begun(now) { none } else { @timing }
}

// Whether `offer` is what the trip's timing settles for, from `place`. It may leave from the next
// whole minute, or from the departure that was asked for if that's later.
pub spec fn Trip.is_offered_afresh(
  self,
  offer: Route?,
  place: Int,
  passages: [Passage],
  now: Moment,
) -> Bool {
  next_minute = minutes.first_not_before(now)
  journey = Journey {
    origin: place,
    destination: @route.destination(),
    departure: max(@not_before else next_minute, next_minute),
    limits: @limits,
  }

  @timing is some(wanted) and wanted.settles_for(offer, journey, passages)
}

// This goes by the departure that was asked for, and not by the saved route's.
fn Trip.journey_afresh(self, origin: Int, now: Moment) -> Journey {
  next_minute = minutes.round_up(now)
  departure = if @not_before is some(asked) { max(asked, next_minute) } else { next_minute }
  Journey { origin, destination: @route.destination(), departure, limits: @limits }
}

// Whether the traveler could take this route: it's safe, it's still to come, and it isn't too long.
spec fn Trip.could_take(self, way: Route, passages: [Passage], now: Moment) -> Bool {
  way.destination() == @route.destination()
    and (every leg in way.legs { planner.is_safe(leg, @limits, passages) })
    and now.micros() <= minutes.micros(way.departure)
    and (if @not_before is some(asked) { asked <= way.departure } else { true })
    and @timing is some(wanted)
    and way.arrival() - way.departure <= wanted.max_minutes
}

// Whether `way` neither keeps the traveler out too long, nor makes them late when they needn't be.
pub spec fn Trip.is_not_let_down_by(self, way: Route, passages: [Passage], now: Moment) -> Bool {
  @could_take(way, passages, now) and every other: Route {
    if @timing?.deadline is some(due)
        and other.origin == way.origin
        and @could_take(other, passages, now)
        and due - 1440 <= other.departure
        and other.arrival() <= due {
      way.arrival() <= due
    }
  }
}
