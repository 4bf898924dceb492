// Chooses when to leave, for a traveler who has a deadline or can only be out for so long.
import ./minutes { Minute, Span }
import ./passage { Passage }
import ./planner { Journey, max_journey_minutes }
import ./route { Route }
import ./timetable

pub type MaxMinutes = Int where 1 <= it <= max_journey_minutes

// With one of these, a journey's `departure` is only the soonest that the traveler can leave.
pub data Timing { deadline: Minute?, max_minutes: MaxMinutes }

// How long after its deadline a route may arrive, if none is on time.
const max_late_minutes = 24 * 60

// Whether a route makes the journey by safe legs, leaves no sooner than it may, and isn't too long.
pub spec fn Timing.allows(self, way: Route, journey: Journey, passages: [Passage]) -> Bool {
  way.origin == journey.origin
    and way.destination() == journey.destination
    and way.departure >= journey.departure
    and way.arrival() - way.departure <= @max_minutes
    and every leg in way.legs { planner.is_safe(leg, journey.limits, passages) }
}

// Whether it's also in the day before the deadline, or with none, the day after the soonest
// departure.
pub spec fn Timing.is_met_by(self, way: Route, journey: Journey, passages: [Passage]) -> Bool {
  @allows(way, journey, passages)
    and if @deadline is some(due) {
      due - 1440 <= way.departure and way.arrival() <= due
    } else {
      way.arrival() <= journey.departure + 1440
    }
}

// Whether a route is one that a new request could be given.
pub spec fn answers(way: Route, journey: Journey, timing: Timing?, passages: [Passage]) -> Bool {
  if timing is some(wanted) {
    wanted.is_met_by(way, journey, passages)
  } else {
    journey.is_made_by(way, passages)
  }
}

// Returns the route for a new request, which is never late.
pub fn new_route(passages: [Passage], journey: Journey, timing: Timing?) -> Route? {
  wanted = timing else return planner.find_route(passages, journey)
  wanted.best_route(passages, journey)
}

// Returns the route that leaves last and meets the deadline, or with no deadline, the one that
// arrives first.
fn Timing.best_route(self, passages: [Passage], journey: Journey) -> Route? {
  deadline = @deadline else {
    day = Span { start: journey.departure, end: journey.departure + max_journey_minutes }
    return @first_to_arrive(passages, journey, day)
  }

  window = Span { start: max(journey.departure, deadline - max_journey_minutes), end: deadline }
  best = try @choices(passages, journey, window).min_by(span => (-span.start, span.end))
  route_for(best, passages, journey)
}

// Returns `best_route`, or if nothing is on time, the route that's least late.
pub fn Timing.best_or_least_late(self, passages: [Passage], journey: Journey) -> Route? {
  if @best_route(passages, journey) is some(best) { return best }
  deadline = try @deadline

  // A route that left any sooner would be too long by the time that it's late.
  start = max(journey.departure, deadline - @max_minutes)
  @first_to_arrive(passages, journey, Span { start, end: deadline + max_late_minutes })
}

fn Timing.first_to_arrive(self, passages: [Passage], journey: Journey, window: Span) -> Route? {
  best = try @choices(passages, journey, window).min_by(span => (span.end, -span.start))
  route_for(best, passages, journey)
}

// The times at which the traveler could leave and arrive, without being out for too long.
fn Timing.choices(self, passages: [Passage], journey: Journey, window: Span) -> List<Span> {
  from_start = Journey { ..journey, departure: window.start }
  spans = timetable.latest_departures(passages, from_start, window.end)
  spans.filter(span => span.end - span.start <= @max_minutes)
}

// The timetable only has times, so the legs come from the search that plans every other route.
fn route_for(span: Span, passages: [Passage], journey: Journey) -> Route {
  found = planner.find_route(passages, Journey { ..journey, departure: span.start })
  if found is some(way) and way.arrival() <= span.end { return way }
  panic("a route keeps the timetable's times")
}
