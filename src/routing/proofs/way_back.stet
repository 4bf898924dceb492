// Why the routes along the line are just the ways back.
part of way_back

spec fn joins(passage: Passage, leg: Leg) -> Bool {
  passage.link_id == leg.link_id
    and ((passage.link.from_place, passage.link.to_place) == (leg.from_place, leg.to_place)
      or (passage.link.from_place, passage.link.to_place) == (leg.to_place, leg.from_place))
}

// Whether `laid` is the leg's passage, with nothing changed but its places.
spec fn stands_for(laid: Passage, at: Int, passage: Passage, leg: Leg) -> Bool {
  joins(passage, leg)
    and laid.link.from_place == at
    and laid.link.to_place == at + 1
    and identical(laid, Passage {
      ..passage,
      link: Link { ..passage.link, from_place: laid.link.from_place, to_place: laid.link.to_place },
    })
}

spec fn is_line_of(line: [Passage], out: Route, passages: [Passage]) -> Bool {
  line.size == out.legs.size and every i in 0..line.size {
    any passage in passages { stands_for(line[i], i, passage, out.legs[i]) }
  }
}

// Whether a route goes from place `top` to place 0, one place at a time.
spec fn counts_down(way: Route, top: Int) -> Bool {
  way.origin == top
    and way.legs.size == top
    and every i, leg in way.legs { leg.from_place == top - i and leg.to_place == top - i - 1 }
}

spec fn has_times_of(way: Route, other: Route) -> Bool {
  way.departure == other.departure
    and way.legs.size == other.legs.size
    and every i, leg in way.legs {
      leg.link_id == other.legs[i].link_id
        and leg.start == other.legs[i].start
        and leg.end == other.legs[i].end
    }
}

// A route that starts at the top of the line can't turn round without visiting a place twice.
proof fn goes_down_the_line(way: Route, line: [Passage], limits: Limits, count: Int) {
  require every i, laid in line { laid.link.from_place == i and laid.link.to_place == i + 1 }
  require way.origin == line.size and way.visits_no_place_twice()
  require every leg in way.legs { planner.is_safe(leg, limits, line) }
  require 0 <= count <= way.legs.size
  claim every i in 0..count {
    way.legs[i].from_place == line.size - i and way.legs[i].to_place == line.size - i - 1
  }

  if count > 0 { goes_down_the_line(way, line, limits, count - 1) }
}

proof fn way_back_is_on_line(
  way: Route,
  out: Route,
  line: [Passage],
  passages: [Passage],
  limits: Limits,
) {
  require is_line_of(line, out, passages) and trip.has_each_link_once(passages)
  require retraces(way, out) and every leg in way.legs { planner.is_safe(leg, limits, passages) }
  claim any along: Route {
    counts_down(along, line.size)
      and has_times_of(along, way)
      and every leg in along.legs { planner.is_safe(leg, limits, line) }
  }

  spec legs = range_list(0, line.size)
    .map(i => Leg { ..way.legs[i], from_place: line.size - i, to_place: line.size - i - 1 })
  spec along = Route { origin: line.size, departure: way.departure, legs }
  prove every i, leg in legs { line[line.size - i - 1].is_safe_for(limits, leg) }
  prove counts_down(along, line.size) and has_times_of(along, way)
}
