// Another route for a traveler who says where they are.
part of trip

// Someone who says that they're at home hasn't set off, even if the trip had begun.
pub fn Trip.is_out_at(self, place: Int, now: Moment) -> Bool {
  claim result
    == (place != @home()
      and (@progress is not :not_begun or minutes.micros(@route.departure) < now.micros()))

  place != @home() and @has_begun(now)
}

pub spec fn Trip.is_planned_afresh_from(self, place: Int, now: Moment) -> Bool {
  @is_planned_afresh(now) or (@timing is not none and place == @home())
}

pub fn Trip.timing_in_force_from(self, place: Int, now: Moment) -> Timing? {
  claim result == if @is_planned_afresh_from(place, now) { @timing } else { none }

  if @is_out_at(place, now) { none } else { @timing }
}

// Whether a route finishes the trip from `place`, and leaves as soon as the traveler may, unless
// their timing says when.
pub spec fn Trip.is_way_from_place(
  self,
  way: Route,
  place: Int,
  passages: [Passage],
  now: Moment,
) -> Bool {
  way.origin == place
    and (@is_planned_afresh_from(place, now) or @can_first_leave_at(way.departure, now))
    and @is_way_to_destination(way, passages)
}

// Returns the best route for a traveler who says that they're at `place`.
pub fn Trip.route_from_place(self, place: Int, passages: [Passage], now: Moment) -> Route? {
  claim if result is some(found) { @is_way_from_place(found, place, passages, now) }

  spec is_afresh = @is_planned_afresh_from(place, now)
  claim if is_afresh and result is some(found) { @is_not_let_down_by(found, passages, now) }
  claim if is_afresh { @is_offered_afresh(result, place, passages, now) }

  // It's found whenever there's one, and none arrives sooner.
  claim every other: Route {
    if not is_afresh and @is_way_from_place(other, place, passages, now) {
      result is some(found) and found.arrival() <= other.arrival()
    }
  }

  if @timing_in_force_from(place, now) is some(wanted) {
    return wanted.best_or_least_late(passages, @journey_afresh(place, now))
  }

  @best_route_from(place, @soonest_departure(now), passages)
}
