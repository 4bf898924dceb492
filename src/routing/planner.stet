// Finds the route that arrives first. A traveler may wait anywhere, so reaching a place sooner is
// never worse, and Dijkstra's algorithm works even though links open and close.
import ./minutes { Minute, Span }
import ./network { Limits }
import ./passage { Passage }
import ./route { Leg, Route }

// A route that would take longer than this, with its waits, isn't offered.
pub const max_journey_minutes = 24 * 60

pub data Journey { origin: Int, destination: Int, departure: Minute, limits: Limits }

pub spec fn is_safe(leg: Leg, limits: Limits, passages: [Passage]) -> Bool {
  any passage in passages { passage.is_safe_for(limits, leg) }
}

pub fn find_route(passages: [Passage], journey: Journey) -> Route? {
  claim if result is some(found) {
    found.origin == journey.origin
      and found.destination() == journey.destination
      and found.departure == journey.departure
  }

  claim if result is some(found) {
    every leg in found.legs { is_safe(leg, journey.limits, passages) }
  }

  last_legs = search(passages, journey)
  var legs = List<Leg>(), place = journey.destination
  while place != journey.origin {
    invariant if legs.is_empty() {
      place == journey.destination
    } else {
      legs[legs.size - 1].to_place == journey.destination
    }

    leg = try last_legs.get(place)
    legs.insert(0, leg)
    place = leg.from_place
  }

  Route { origin: journey.origin, departure: journey.departure, legs }
}

// Returns the leg by which each place was reached, and stops once the destination's is the best.
fn search(passages: [Passage], journey: Journey) -> Map<Int, Leg> {
  claim every place, leg in result {
    leg.to_place == place and is_safe(leg, journey.limits, passages)
  }

  exits = exits_by_place(passages)
  deadline = journey.departure + max_journey_minutes
  var last_legs = Map<Int, Leg>(), settled = Set<Int>(), arrivals = Heap<(Minute, Int)>()
  arrivals.push((journey.departure, journey.origin), (a, b) => a < b)
  while arrivals.pop((a, b) => a < b) is some((ready, place)) and place != journey.destination {
    invariant every end, leg in last_legs {
      leg.to_place == end and is_safe(leg, journey.limits, passages)
    }

    if settled.has(place) { continue }
    settled.add(place)
    for index in exits.get(place) else continue {
      window = Span { start: ready, end: deadline }
      leg = passages[index].first_leg(journey.limits, place, window) else continue
      if settled.has(leg.to_place) { continue }
      if last_legs.get(leg.to_place) is some(known) and known.end <= leg.end { continue }
      arrivals.push((leg.end, leg.to_place), (a, b) => a < b)
      last_legs[leg.to_place] = leg
    }
  }

  last_legs
}

// For each place, the positions in `passages` of those that touch it.
fn exits_by_place(passages: [Passage]) -> Map<Int, List<Int>> {
  var exits = Map<Int, List<Int>>()
  for index, passage in passages {
    exits.get_or_insert(passage.link.from_place, []).push(index)
    exits.get_or_insert(passage.link.to_place, []).push(index)
  }

  exits
}
