// Plans a return by the links of the way out.
part proofs/way_back

import ./minutes { Minute }
import ./network { Limits }
import ./passage { Passage }
import ./planner { Journey }
import ./route { Leg, Route }
import ./timing { Timing }
import ./way_out { Step, WayOut }

spec fn undoes_first_visit(leg: Leg, out: WayOut) -> Bool {
  out.first_came_by(Step {
    link_id: leg.link_id,
    from_place: leg.to_place,
    to_place: leg.from_place,
  })
}

// Whether `way` leads home, and leaves each place by the link by which `out` first reached it.
pub spec fn retraces(way: Route, out: WayOut) -> Bool {
  way.origin == out.end()
    and way.destination() == out.home
    and every leg in way.legs { undoes_first_visit(leg, out) }
}

// Whether it's also a route that a new request could be given, so that it's safe and keeps `times`.
pub spec fn is_way_back(
  way: Route,
  out: WayOut,
  passages: [Passage],
  departure: Minute,
  limits: Limits,
  times: Timing?,
) -> Bool {
  journey = Journey { origin: out.end(), destination: out.home, departure, limits }
  retraces(way, out) and timing.answers(way, journey, times, passages)
}

// Returns the best route that retraces `out`. The links by which that first reached each place form
// a tree, so a search among just those has only one way home, and only has to choose its times.
pub fn find_route(
  out: WayOut,
  passages: [Passage],
  departure: Minute,
  limits: Limits,
  times: Timing?,
) -> Route? {
  claim if result is some(way) { is_way_back(way, out, passages, departure, limits, times) }

  // Nobody is left short of home, sent down a street that they don't know, or led in a circle.
  claim if result is some(way) {
    way.destination() == out.home and way.visits_no_place_twice() and every leg in way.legs {
      any step in out.steps { step.link_id == leg.link_id }
    }
  }

  // It's found whenever there's one, and no other has better times.
  claim every other: Route {
    if is_way_back(other, out, passages, departure, limits, times) {
      result is some(way)
        and if times is some(wanted) {
          wanted.prefers(way, other)
        } else {
          way.arrival() <= other.arrival()
        }
    }
  }

  familiar = passages.filter(passage => is_link_of_first_visit(passage, out))
  journey = Journey { origin: out.end(), destination: out.home, departure, limits }
  found = try timing.new_route(familiar, journey, times)
  proof leads_back(found, out, 0)
  found
}

// A link that has since been moved to other places doesn't count.
fn is_link_of_first_visit(passage: Passage, out: WayOut) -> Bool {
  (link_id, one, other) = (passage.link_id, passage.link.from_place, passage.link.to_place)
  out.is_first_visit(Step { link_id, from_place: one, to_place: other })
    or out.is_first_visit(Step { link_id, from_place: other, to_place: one })
}
