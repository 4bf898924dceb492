import ./hours { Weekday }
import ./notices { Closure }
import ./small_networks {
  Place, Sketch, arrivals_by_departure, limits, nine, nine_on, passages_of, ramp,
}
import ./network

// A ramp from 1 to 2 that can only be crossed from `start`, which is in minutes after nine.
fn only_at(start: Int, length: network.TravelMinutes) -> Passage {
  (opens, closes) = (minutes.moment(nine + start), minutes.moment(nine + start + length))
  closures = [
    Closure { id: 1, starts_at: Moment.epoch(), ends_at: opens },
    Closure { id: 2, starts_at: closes, ends_at: none },
  ]

  Passage { ..ramp(start, 1, 2, length), closures }
}

const from_nine = Journey { origin: 1, destination: 2, departure: nine, limits }

fn times(found: Route?, zero: Minute = nine) -> (Int, Int)? {
  found.map(way => (way.departure - zero, way.arrival() - zero))
}

test "with no deadline, a route arrives within a day of the soonest departure" {
  timing = Timing { deadline: none, max_minutes: 5 }
  expect times(timing.best_route([only_at(1435, 5)], from_nine)) == (1435, 1440)
  expect timing.best_or_least_late([only_at(1436, 5)], from_nine) is none
}

test "a route leaves at most a day before its deadline" {
  timing = Timing { deadline: nine + 2000, max_minutes: 1440 }
  expect times(timing.best_route([only_at(560, 5)], from_nine)) == (560, 565)
  expect timing.best_or_least_late([only_at(559, 5)], from_nine) is none
}

test "a route is at most a day late, and only if none is on time" {
  timing = Timing { deadline: nine + 60, max_minutes: 5 }
  expect timing.best_route([only_at(56, 5)], from_nine) is none
  expect times(timing.best_or_least_late([only_at(56, 5), only_at(0, 5)], from_nine)) == (0, 5)
  expect times(timing.best_or_least_late([only_at(56, 5)], from_nine)) == (56, 61)
  expect times(timing.best_or_least_late([only_at(1495, 5)], from_nine)) == (1495, 1500)
  expect timing.best_or_least_late([only_at(1496, 5)], from_nine) is none
}

test "ties go to the shorter route, and an empty one leaves when it suits" {
  by_ten = Timing { deadline: nine + 60, max_minutes: 180 }
  expect times(by_ten.best_route([only_at(10, 9), only_at(10, 5)], from_nine)) == (10, 15)
  expect times(by_ten.best_or_least_late([only_at(61, 9), only_at(65, 5)], from_nine)) == (65, 70)

  staying = Journey { ..from_nine, destination: 1 }
  expect times(by_ten.best_route([], staying)) == (60, 60)
  expect times(Timing { ..by_ten, deadline: none }.best_route([], staying)) == (0, 0)
  expect times(Timing { ..by_ten, deadline: nine - 5 }.best_or_least_late([], staying)) == (0, 0)
}

// ## A slow model, which tries every departure

// The sketches' links change near nine o'clock, so the deadline is near then too, on either day.
type Near = Int where -20 <= it <= 60
type Short = Int where 1 <= it <= 30
type Patience = short(Short) | any_length(MaxMinutes)

test "the route is the one that the rules choose from every departure" (
  sketches: List<Sketch>,
  today: Weekday,
  destination: Place,
  due: (Near, Bool)?,
  patience: Patience,
) {
  deadline = due.map(((minute, is_tomorrow)) => if is_tomorrow { minute + 1440 } else { minute })
  max_minutes: MaxMinutes = match patience {
    :short(n) => n
    :any_length(n) => n
  }

  var ways = List<(Int, Int)>()
  window = Span { start: 0, end: (deadline else 0) + 1440 }
  for leaves, arrival in arrivals_by_departure(sketches, today, destination, window) {
    if arrival is some(arrives) and arrives - leaves <= max_minutes { ways.push((leaves, arrives)) }
  }

  // These are in order of departure, and so of arrival.
  late = ways.filter(((_, arrives)) => deadline is some(by) and arrives > by)
  least_late = late.last_where(way => way.1 == late[0].1)
  best = if deadline is some(by) {
    ways.last_where(((leaves, arrives)) => by - 1440 <= leaves and arrives <= by)
  } else {
    ways.last_where(way => way.1 == ways[0].1)
  }

  zero = nine_on(today)
  passages = passages_of(sketches, today)
  journey = Journey { origin: 0, destination, departure: zero, limits }
  timing = Timing { deadline: deadline.map(by => zero + by), max_minutes }
  expect times(timing.best_route(passages, journey), zero) == best

  found = timing.best_or_least_late(passages, journey)
  expect times(found, zero) == (best else least_late)

  way = found else return
  expect Set.of(way.legs.map(leg => leg.to_place) + [way.origin]).size == way.legs.size + 1
  expect way.legs.is_empty() or way.legs[0].start == way.departure
  for leg in way.legs {
    expect sketches[leg.link_id].can_start(leg.start - zero, today)
  }
}
