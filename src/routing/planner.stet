// Finds the route that arrives first. A traveler may wait anywhere, so reaching a place sooner is
// never worse, and Dijkstra's algorithm works even though links open and close.
part proofs/planner

import ./minutes { Minute, Span }
import ./network { Limits }
import ./passage { Passage }
import ./route { Leg, Route }

// A route that would take longer than this, with its waits, isn't offered. Claims spell it out as
// 1440 on purpose, so that a slip here fails a proof.
pub const max_journey_minutes = 24 * 60

pub data Journey { origin: Int, destination: Int, departure: Minute, limits: Limits }

pub spec fn is_safe(leg: Leg, limits: Limits, passages: [Passage]) -> Bool {
  any passage in passages { passage.is_safe_for(limits, leg) }
}

// Whether a route makes this journey within a day, by safe legs.
pub spec fn Journey.is_made_by(self, way: Route, passages: [Passage]) -> Bool {
  way.origin == @origin
    and way.destination() == @destination
    and way.departure == @departure
    and every leg in way.legs { @allows(leg, passages) }
}

spec fn Journey.allows(self, leg: Leg, passages: [Passage]) -> Bool {
  is_safe(leg, @limits, passages) and leg.start < leg.end <= @departure + 1440
}

pub fn find_route(passages: [Passage], journey: Journey) -> Route? {
  claim if result is some(found) { journey.is_made_by(found, passages) }
  claim if result is some(found) { found.visits_no_place_twice() }

  // A route is found whenever there's one, and none arrives sooner.
  claim every other: Route {
    if journey.is_made_by(other, passages) {
      result is some(found) and found.arrival() <= other.arrival()
    }
  }

  last_legs = search(passages, journey)
  prove every other: Route {
    if journey.is_made_by(other, passages) {
      reaches(last_legs, journey, journey.destination, other.arrival())
    }
  } by {
    no_route_is_sooner(last_legs, passages, journey, other, other.legs.size)
  }

  trace_back(last_legs, passages, journey)
}

// Follows the legs back from the destination, if the search reached it.
fn trace_back(last_legs: Map<Int, Leg>, passages: [Passage], journey: Journey) -> Route? {
  proved require is_tree(last_legs, passages, journey)
  claim if result is some(found) { journey.is_made_by(found, passages) }
  claim if result is some(found) { found.visits_no_place_twice() }
  claim every minute: Int {
    if reaches(last_legs, journey, journey.destination, minute) {
      result is some(found) and found.arrival() <= minute
    }
  }

  var legs = List<Leg>(), place = journey.destination
  while place != journey.origin {
    invariant if legs.is_empty() {
      place == journey.destination
    } else {
      last_legs.get(journey.destination) == legs[legs.size - 1]
        and journey.destination != journey.origin
        and (place == journey.origin or last_legs.has(place))
    }

    invariant every leg in legs {
      leg.to_place != journey.origin and last_legs.get(leg.to_place) == leg
    }

    leg = try last_legs.get(place)
    legs.insert(0, leg)
    place = leg.from_place
  }

  Route { origin: journey.origin, departure: journey.departure, legs }
}

data Search {
  last_legs: Map<Int, Leg>,       // The best way found so far into each place.
  settled: Set<Int>,              // The places that nothing can reach sooner.
  arrivals: Heap<(Minute, Int)>,  // The places to go on from, each with its time.
}

// Returns the leg by which each place was reached, and stops once the destination's is the best.
fn search(passages: [Passage], journey: Journey) -> Map<Int, Leg> {
  claim is_tree(result, passages, journey)
  claim has_no_shortcut(result, passages, journey)

  exits = exits_by_place(passages)
  var state = Search { last_legs: Map(), settled: Set(), arrivals: Heap() }
  state.arrivals.push((journey.departure, journey.origin), (a, b) => a < b)
  spec var clock = journey.departure
  loop {
    invariant state.is_in_order(passages, journey, clock)
    invariant state.has_queued_all(journey)
    invariant every place in state.settled { has_tried(state.last_legs, passages, journey, place) }

    // The queue gives up its earliest arrival, and keeps the others.
    spec before = state
    (ready, place) = state.arrivals.pop((a, b) => a < b) else break
    prove every entry in before.arrivals.items() { ready <= entry.0 }
    prove every entry in before.arrivals.items() {
      entry == (ready, place) or state.arrivals.items().has(entry)
    }

    prove reaches(state.last_legs, journey, place, ready) and clock <= ready

    // So all that's been reached before `ready` is settled.
    prove every other: Int {
      every minute: Int {
        if reaches(state.last_legs, journey, other, minute) and minute < ready {
          state.settled.has(other)
        }
      }
    }

    if place == journey.destination { break }
    spec clock = ready
    if state.settled.has(place) { continue }
    state.settled.add(place)
    state.leave(passages, journey, exits.get(place) else continue, place, ready)
  }

  take state.last_legs
}

// Tries each link out of a place that has just been settled.
fn Search.leave(
  edit self,
  passages: [Passage],
  journey: Journey,
  exits: [Int],
  place: Int,
  ready: Minute,
) {
  proved require @is_in_order(passages, journey, ready) and @has_queued_all(journey)
  proved require @settled.has(place) and @settled.has(journey.origin)
  claim @is_in_order(passages, journey, ready) and @has_queued_all(journey)
  claim @improves_on(old self)
  claim every index in exits {
    has_tried_link(@last_legs, passages[index], journey, place, ready)
  }

  window = Span { start: ready, end: journey.departure + max_journey_minutes }
  for at, index in exits {
    invariant @is_in_order(passages, journey, ready) and @has_queued_all(journey)
    invariant @improves_on(old self)
    invariant every done in exits[..at] {
      has_tried_link(@last_legs, passages[done], journey, place, ready)
    }

    leg = passages[index].first_leg(journey.limits, place, window) else continue
    if @settled.has(leg.to_place) { continue }
    if @last_legs.get(leg.to_place) is some(known) and known.end <= leg.end { continue }
    @arrivals.push((leg.end, leg.to_place), (a, b) => a < b)
    @last_legs[leg.to_place] = leg
  }
}

// For each place, the positions in `passages` of those that touch it.
fn exits_by_place(passages: [Passage]) -> Map<Int, List<Int>> {
  claim every index, passage in passages {
    is_listed(result, passage.link.from_place, index)
      and is_listed(result, passage.link.to_place, index)
  }

  var exits = Map<Int, List<Int>>()
  for index, passage in passages {
    invariant every done in 0..index {
      is_listed(exits, passages[done].link.from_place, done)
        and is_listed(exits, passages[done].link.to_place, done)
    }

    exits.get_or_insert(passage.link.from_place, []).push(index)
    exits.get_or_insert(passage.link.to_place, []).push(index)
  }

  exits
}
