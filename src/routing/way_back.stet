// Plans a return by the links of an earlier route.
import ./minutes { Minute }
import ./network { Limits, Link }
import ./passage { Passage }
import ./planner { Journey }
import ./route { Leg, Route }
import ./timing { Timing }

// Returns the best route that takes the links of `out` in reverse order. Its times are chosen as
// any new route's are, on a network that has no other way.
pub fn find_route(
  out: Route,
  passages: [Passage],
  departure: Minute,
  limits: Limits,
  times: Timing?,
) -> Route? {
  line = try laid_in_line(out, passages)
  journey = Journey { origin: line.size, destination: 0, departure, limits }
  found = try timing.new_route(line, journey, times)
  at_real_places(found, out)
}

// Returns the links of `out` as they are now, with each place replaced by the number of legs that
// lead up to it. So if `out` passes a place twice, a search can't take that as a shortcut. Returns
// none if a link no longer joins its leg's places.
fn laid_in_line(out: Route, passages: [Passage]) -> List<Passage>? {
  var line = List<Passage>()
  for at, leg in out.legs {
    used = try passages.first_where(each => each.link_id == leg.link_id)
    if used.link.other_end(leg.to_place) != leg.from_place { return none }
    line.push(Passage { ..used, link: Link { ..used.link, from_place: at, to_place: at + 1 } })
  }

  line
}

fn at_real_places(found: Route, out: Route) -> Route {
  legs = found.legs.map(leg => {
    came_by = out.legs[leg.to_place]
    Leg { ..leg, from_place: came_by.to_place, to_place: came_by.from_place }
  })

  Route { origin: out.destination(), departure: found.departure, legs }
}
