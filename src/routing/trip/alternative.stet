// Another route for a traveler who has kept to the plan, as far as closures let them.
part of trip

// Whether a route finishes the trip within a day, by legs that are safe for the trip's own limits.
spec fn Trip.is_way_to_destination(self, way: Route, passages: [Passage]) -> Bool {
  way.destination() == @route.destination() and every leg in way.legs {
    planner.is_safe(leg, @limits, passages) and leg.end <= way.departure + 1440
  }
}

fn Trip.best_route_from(self, origin: Int, departure: Minute, passages: [Passage]) -> Route? {
  destination = @route.destination()
  planner.find_route(passages, Journey { origin, destination, departure, limits: @limits })
}

// Returns the best route for the rest of the trip, within the same limits.
pub fn Trip.alternative(self, passages: [Passage], now: Moment) -> Route? {
  claim if result is some(found) { @is_way_to_destination(found, passages) }

  spec is_afresh = @is_planned_afresh(now)
  claim if is_afresh and result is some(found) { @is_not_let_down_by(found, passages, now) }
  claim if is_afresh { @is_offered_afresh(result, @route.origin, passages, now) }
  claim if not is_afresh and result is some(found) and has_each_link_once(passages) {
    @resumes_at(passages, now, found.origin, found.departure)
  }

  // It's found whenever there's one, and none arrives sooner.
  claim every other: Route {
    if not is_afresh
        and has_each_link_once(passages)
        and @resumes_at(passages, now, other.origin, other.departure)
        and @is_way_to_destination(other, passages) {
      result is some(found) and found.arrival() <= other.arrival()
    }
  }

  // Nobody is told to leave in the past, or sooner than planned unless they gave a timing.
  claim if result is some(found) {
    minutes.micros(found.departure) >= now.micros()
      and (is_afresh or found.departure >= @route.departure)
  }

  // Someone who hasn't left yet starts where they meant to, and unless they gave a timing, when.
  claim if result is some(found) and now.micros() <= minutes.micros(@route.departure) {
    found.origin == @route.origin and (is_afresh or found.departure == @route.departure)
  }

  if @timing_in_force(now) is some(wanted) {
    return wanted.best_or_least_late(passages, @journey_afresh(@route.origin, now))
  }

  (origin, departure) = @next_stop(passages, now)
  @best_route_from(origin, departure, passages)
}

// Whether a route still has the leg that the traveler is on, so that a closure there would break
// it.
pub spec fn Trip.is_continued_by(self, way: Route, passages: [Passage], now: Moment) -> Bool {
  every leg in @route.legs {
    if has_each_link_once(passages) and @is_crossing(leg, passages, now) { way.legs.has(leg) }
  }
}

// Whether `way` is `alternative`, with nothing in front but a leg that the traveler is crossing.
pub spec fn Trip.joins(
  self,
  way: Route,
  alternative: Route,
  passages: [Passage],
  now: Moment,
) -> Bool {
  way == alternative or any leg in @route.legs {
    @is_crossing(leg, passages, now)
      and way.origin == leg.from_place
      and way.departure == leg.start
      and way.legs == [leg] + alternative.legs
  }
}

// Returns the route to save for a traveler who takes the alternative.
pub fn Trip.route_by_alternative(self, passages: [Passage], now: Moment) -> Route? {
  claim if result is some(way) { @is_continued_by(way, passages, now) }
  claim if @is_planned_afresh(now) and result is some(way) {
    @is_not_let_down_by(way, passages, now)
  }

  claim if @alternative(passages, now) is some(found) {
    result is some(way) and @joins(way, found, passages, now)
  } else {
    result is none
  }

  found = try @alternative(passages, now)
  leg = @leg_to_finish(passages, now) else return found
  Route { origin: leg.from_place, departure: leg.start, legs: [leg] + found.legs }
}
