// Plans a return by the links of an earlier route.
part proofs/way_back

import ./minutes { Minute }
import ./network { Limits, Link }
import ./passage { Passage }
import ./planner { Journey }
import ./route { Leg, Route }
import ./timing { Timing }
import ./trip

// Whether `way` takes just the links of `out`, in reverse order and each in the other direction.
pub spec fn retraces(way: Route, out: Route) -> Bool {
  way.origin == out.destination()
    and way.destination() == out.origin
    and way.legs.size == out.legs.size
    and every i, leg in way.legs {
      came_by = out.legs[out.legs.size - 1 - i]
      leg.link_id == came_by.link_id
        and leg.from_place == came_by.to_place
        and leg.to_place == came_by.from_place
    }
}

// Whether it's also a route that a new request could be given, so that it's safe and keeps `times`.
pub spec fn is_way_back(
  way: Route,
  out: Route,
  passages: [Passage],
  departure: Minute,
  limits: Limits,
  times: Timing?,
) -> Bool {
  journey = Journey { origin: out.destination(), destination: out.origin, departure, limits }
  retraces(way, out) and timing.answers(way, journey, times, passages)
}

// Returns the best route that takes the links of `out` in reverse order. Its times are chosen as
// any new route's are, on a network that has no other way.
pub fn find_route(
  out: Route,
  passages: [Passage],
  departure: Minute,
  limits: Limits,
  times: Timing?,
) -> Route? {
  claim if result is some(way) { is_way_back(way, out, passages, departure, limits, times) }

  // It's found whenever there's one, and no other has better times.
  claim every other: Route {
    if trip.has_each_link_once(passages)
        and is_way_back(other, out, passages, departure, limits, times) {
      result is some(way)
        and if times is some(wanted) {
          wanted.prefers(way, other)
        } else {
          way.arrival() <= other.arrival()
        }
    }
  }

  line = try laid_in_line(out, passages)
  journey = Journey { origin: line.size, destination: 0, departure, limits }
  prove every other: Route {
    if trip.has_each_link_once(passages)
        and is_way_back(other, out, passages, departure, limits, times) {
      any along: Route {
        timing.answers(along, journey, times, line)
          and along.departure == other.departure
          and along.arrival() == other.arrival()
      }
    }
  } by {
    way_back_is_on_line(other, out, line, passages, limits)
  }

  found = try timing.new_route(line, journey, times)
  proof goes_down_the_line(found, line, limits, found.legs.size)
  at_real_places(found, out)
}

// Returns the links of `out` as they are now, with each place replaced by the number of legs that
// lead up to it. So if `out` passes a place twice, a search can't take that as a shortcut. Returns
// none if a link no longer joins its leg's places.
fn laid_in_line(out: Route, passages: [Passage]) -> List<Passage>? {
  claim if result is some(line) { is_line_of(line, out, passages) }
  claim if result is none and trip.has_each_link_once(passages) {
    any leg in out.legs {
      every passage in passages { not joins(passage, leg) }
    }
  }

  var line = List<Passage>()
  for at, leg in out.legs {
    invariant line.size == at

    used = try passages.first_where(each => each.link_id == leg.link_id)
    if used.link.other_end(leg.to_place) != leg.from_place { return none }
    line.push(Passage { ..used, link: Link { ..used.link, from_place: at, to_place: at + 1 } })
  }

  line
}

fn at_real_places(found: Route, out: Route) -> Route {
  proved require counts_down(found, out.legs.size)
  proved require every leg in found.legs { leg.link_id == out.legs[leg.to_place].link_id }
  claim retraces(result, out) and has_times_of(result, found)

  legs = found.legs.map(leg => {
    came_by = out.legs[leg.to_place]
    Leg { ..leg, from_place: came_by.to_place, to_place: came_by.from_place }
  })

  Route { origin: out.destination(), departure: found.departure, legs }
}
