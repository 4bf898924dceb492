// Why the search finds the route that arrives first.
part of planner

// Whether the search has a way to be at `place` by `minute`.
spec fn reaches(last_legs: Map<Int, Leg>, journey: Journey, place: Int, minute: Int) -> Bool {
  if place == journey.origin {
    journey.departure <= minute
  } else {
    last_legs.get(place) is some(leg) and leg.end <= minute
  }
}

// Each leg is safe, and leaves a place that has been reached.
spec fn is_tree(last_legs: Map<Int, Leg>, passages: [Passage], journey: Journey) -> Bool {
  every place, leg in last_legs {
    leg.to_place == place
      and journey.allows(leg, passages)
      and (leg.from_place == journey.origin or last_legs.has(leg.from_place))
  }
}

// Whether the search has done as well as someone who takes this leg.
spec fn keeps_up_with(last_legs: Map<Int, Leg>, journey: Journey, leg: Leg) -> Bool {
  if reaches(last_legs, journey, leg.from_place, leg.start) {
    reaches(last_legs, journey, leg.to_place, leg.end)
  }
}

// No leg gets anywhere sooner, unless it's too late to matter.
spec fn has_no_shortcut(last_legs: Map<Int, Leg>, passages: [Passage], journey: Journey) -> Bool {
  every leg: Leg {
    if journey.allows(leg, passages) {
      keeps_up_with(last_legs, journey, leg)
        or reaches(last_legs, journey, journey.destination, leg.start)
    }
  }
}

spec fn has_tried(
  last_legs: Map<Int, Leg>,
  passages: [Passage],
  journey: Journey,
  place: Int,
) -> Bool {
  every leg: Leg {
    if leg.from_place == place and journey.allows(leg, passages) {
      keeps_up_with(last_legs, journey, leg)
    }
  }
}

spec fn has_tried_link(
  last_legs: Map<Int, Leg>,
  passage: Passage,
  journey: Journey,
  place: Int,
  ready: Int,
) -> Bool {
  every leg: Leg {
    if passage.is_safe_for(journey.limits, leg)
        and leg.from_place == place
        and ready <= leg.start < leg.end <= journey.departure + 1440 {
      reaches(last_legs, journey, leg.to_place, leg.end)
    }
  }
}

spec fn is_listed(exits: Map<Int, List<Int>>, place: Int, index: Int) -> Bool {
  exits.get(place) is some(listed) and listed.has(index)
}

// The settled places were reached by `clock`, and no arrival in the queue is before it.
spec fn Search.is_in_order(self, passages: [Passage], journey: Journey, clock: Int) -> Bool {
  is_tree(@last_legs, passages, journey)
    and (every place in @settled { reaches(@last_legs, journey, place, clock) })
    and is_heap(@arrivals.items(), (a, b) => a < b)
    and (every entry in @arrivals.items() {
      clock <= entry.0 and reaches(@last_legs, journey, entry.1, entry.0)
    })
    and (@last_legs.is_empty() or @settled.has(journey.origin))
}

// Each place that has been reached is settled, or is in the queue with its best time.
spec fn Search.has_queued_all(self, journey: Journey) -> Bool {
  (@settled.has(journey.origin) or @arrivals.items().has((journey.departure, journey.origin)))
    and every place, leg in @last_legs {
      @settled.has(place) or @arrivals.items().has((leg.end, place))
    }
}

// The same places are settled, at the same times, and no other is reached later.
spec fn Search.improves_on(self, before: Search) -> Bool {
  identical(@settled, before.settled)
    and (every place in @settled { @last_legs.get(place) == before.last_legs.get(place) })
    and every place, leg in before.last_legs {
      @last_legs.get(place) is some(now) and now.end <= leg.end
    }
}

// The search keeps up with the first `count` legs of any route, unless it has already arrived.
proof fn no_route_is_sooner(
  last_legs: Map<Int, Leg>,
  passages: [Passage],
  journey: Journey,
  other: Route,
  count: Int,
) {
  require has_no_shortcut(last_legs, passages, journey) and journey.is_made_by(other, passages)
  require 0 <= count <= other.legs.size
  claim if count > 0 {
    reaches(last_legs, journey, other.legs[count - 1].to_place, other.legs[count - 1].end)
      or reaches(last_legs, journey, journey.destination, other.legs[count - 1].end)
  }

  if count > 0 {
    no_route_is_sooner(last_legs, passages, journey, other, count - 1)
  }
}
