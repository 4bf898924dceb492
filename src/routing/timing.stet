// Chooses when to leave, for a traveler who has a deadline or can only be out for so long.
import ./minutes { Minute, Span }
import ./passage { Passage }
import ./planner { Journey, max_journey_minutes }
import ./route { Route }
import ./timetable

pub type MaxMinutes = Int where 1 <= it <= max_journey_minutes

// With one of these, a journey's `departure` is only the soonest that the traveler can leave.
pub data Timing { deadline: Minute?, max_minutes: MaxMinutes }

// How long after its deadline a route may arrive, if none is on time. Claims spell it out as 1440
// on purpose, so that a slip here fails a proof.
const max_late_minutes = 24 * 60

// Whether a route makes the journey by safe legs, leaves no sooner than it may, and isn't too long.
pub spec fn Timing.allows(self, way: Route, journey: Journey, passages: [Passage]) -> Bool {
  timetable.leads_to(way, journey.destination, journey, passages)
    and way.arrival() - way.departure <= @max_minutes
}

// Whether it's also in the day before the deadline, or with none, the day after the soonest
// departure.
pub spec fn Timing.is_met_by(self, way: Route, journey: Journey, passages: [Passage]) -> Bool {
  @allows(way, journey, passages)
    and if @deadline is some(due) {
      due - 1440 <= way.departure and way.arrival() <= due
    } else {
      way.arrival() <= journey.departure + 1440
    }
}

// Whether a route keeps every rule but the deadline, and misses that by a day at most.
pub spec fn Timing.is_missed_by(self, way: Route, journey: Journey, passages: [Passage]) -> Bool {
  @allows(way, journey, passages) and @deadline is some(due) and due < way.arrival() <= due + 1440
}

spec fn leaves_last(way: Route, other: Route) -> Bool {
  way.departure > other.departure
    or (way.departure == other.departure and way.arrival() <= other.arrival())
}

spec fn arrives_first(way: Route, other: Route) -> Bool {
  way.arrival() < other.arrival()
    or (way.arrival() == other.arrival() and way.departure >= other.departure)
}

pub spec fn Timing.prefers(self, way: Route, other: Route) -> Bool {
  if @deadline is none { arrives_first(way, other) } else { leaves_last(way, other) }
}

// Whether `offer` is the best route that meets the timing, or is none because no route does.
pub spec fn Timing.chooses(self, offer: Route?, journey: Journey, passages: [Passage]) -> Bool {
  if offer is some(way) {
    @is_met_by(way, journey, passages) and way.visits_no_place_twice() and every other: Route {
      if @is_met_by(other, journey, passages) { @prefers(way, other) }
    }
  } else {
    every other: Route { not @is_met_by(other, journey, passages) }
  }
}

// The same, but if no route meets it, `offer` is the least late one if there's any.
pub spec fn Timing.settles_for(self, offer: Route?, journey: Journey, passages: [Passage]) -> Bool {
  if offer is some(way) {
    @chooses(way, journey, passages)
      or (@chooses(none, journey, passages)
        and @is_missed_by(way, journey, passages)
        and way.visits_no_place_twice()
        and every other: Route {
          if @is_missed_by(other, journey, passages) { arrives_first(way, other) }
        })
  } else {
    @chooses(none, journey, passages)
      and every other: Route { not @is_missed_by(other, journey, passages) }
  }
}

// Whether a route is one that a new request could be given.
pub spec fn answers(way: Route, journey: Journey, timing: Timing?, passages: [Passage]) -> Bool {
  if timing is some(wanted) {
    wanted.is_met_by(way, journey, passages)
  } else {
    journey.is_made_by(way, passages)
  }
}

// Returns the route for a new request, which is never late.
pub fn new_route(passages: [Passage], journey: Journey, timing: Timing?) -> Route? {
  claim if result is some(found) { answers(found, journey, timing, passages) }
  claim if timing is some(wanted) {
    wanted.chooses(result, journey, passages)
  } else {
    result == planner.find_route(passages, journey)
  }

  wanted = timing else return planner.find_route(passages, journey)
  wanted.best_route(passages, journey)
}

// Returns the route that leaves last and meets the deadline, or with no deadline, the one that
// arrives first.
fn Timing.best_route(self, passages: [Passage], journey: Journey) -> Route? {
  claim @chooses(result, journey, passages)

  deadline = @deadline else {
    day = Span { start: journey.departure, end: journey.departure + max_journey_minutes }
    return @first_to_arrive(passages, journey, day)
  }

  window = Span { start: max(journey.departure, deadline - max_journey_minutes), end: deadline }
  best = try @choices(passages, journey, window).min_by(span => (-span.start, span.end))
  route_for(best, passages, journey)
}

// Returns `best_route`, or if nothing is on time, the route that's least late.
pub fn Timing.best_or_least_late(self, passages: [Passage], journey: Journey) -> Route? {
  claim @settles_for(result, journey, passages)
  claim if result is some(found) {
    every leg in found.legs { leg.end <= found.departure + 1440 }
  }

  if @best_route(passages, journey) is some(best) { return best }
  deadline = try @deadline

  // A route that left any sooner would be too long by the time that it's late.
  start = max(journey.departure, deadline - @max_minutes)
  @first_to_arrive(passages, journey, Span { start, end: deadline + max_late_minutes })
}

spec fn Timing.fits_in(
  self,
  window: Span,
  way: Route,
  journey: Journey,
  passages: [Passage],
) -> Bool {
  @allows(way, journey, passages) and window.start <= way.departure and way.arrival() <= window.end
}

fn Timing.first_to_arrive(self, passages: [Passage], journey: Journey, window: Span) -> Route? {
  proved require journey.departure <= window.start
  claim if result is some(found) {
    @fits_in(window, found, journey, passages) and found.visits_no_place_twice()
  }

  claim every other: Route {
    if @fits_in(window, other, journey, passages) {
      result is some(found) and arrives_first(found, other)
    }
  }

  best = try @choices(passages, journey, window).min_by(span => (span.end, -span.start))
  route_for(best, passages, journey)
}

// The times at which the traveler could leave and arrive, without being out for too long.
fn Timing.choices(self, passages: [Passage], journey: Journey, window: Span) -> List<Span> {
  proved require journey.departure <= window.start
  claim every span in result {
    window.start <= span.start
      and span.end <= window.end
      and span.end - span.start <= @max_minutes
      and timetable.can_reach(journey.destination, span.start, span.end, journey, passages)
  }

  claim every way: Route {
    if @fits_in(window, way, journey, passages) {
      any span in result { span.start >= way.departure and span.end == way.arrival() }
    }
  }

  from_start = Journey { ..journey, departure: window.start }
  spans = timetable.latest_departures(passages, from_start, window.end)
  spans.filter(span => span.end - span.start <= @max_minutes)
}

// The timetable only has times, so the legs come from the search that plans every other route.
fn route_for(span: Span, passages: [Passage], journey: Journey) -> Route {
  proved require timetable.can_reach(journey.destination, span.start, span.end, journey, passages)
  proved require span.end - span.start <= 1440
  claim timetable.leads_to(result, journey.destination, journey, passages)
    and result.visits_no_place_twice()
  claim result.departure == span.start and result.arrival() <= span.end

  leaving = Journey { ..journey, departure: span.start }
  prove every way: Route {
    if timetable.leads_to(way, journey.destination, journey, passages)
        and way.departure == span.start
        and way.arrival() <= span.end {
      leaving.is_made_by(way, passages)
    }
  }

  found = planner.find_route(passages, leaving)

  // So this never panics.
  prove found is not none
  found else panic("the timetable only has journeys that can be made")
}
