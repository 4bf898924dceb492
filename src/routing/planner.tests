import ./hours { Weekday }
import ./notices { Closure, Report }
import ./small_networks { Sketch, limits, nine, nine_on, open_daily, passages_of, ramp }

fn plan(passages: [Passage], origin: Int, destination: Int) -> Route? {
  find_route(passages, Journey { origin, destination, departure: nine, limits })
}

// Each leg's link, and how long after nine it starts.
fn outline(found: Route?) -> List<(Int, Int)>? {
  (try found).legs.map(leg => (leg.link_id, leg.start - nine))
}

expect "{minutes.moment(nine)}" == "2027-03-01T09:00:00.000Z"

test "a link is checked for when the traveler reaches it, and until they're off it" {
  (approach, detour) = (ramp(1, 1, 2, 10), ramp(3, 1, 3, 40))
  expect outline(plan([approach, open_daily(ramp(2, 2, 3, 2), 10, 12), detour], 1, 3))
    == [(1, 0), (2, 10)]
  expect outline(plan([approach, open_daily(ramp(2, 2, 3, 2), 0, 11), detour], 1, 3)) == [(3, 0)]
}

test "the traveler waits if that's quicker than going round" {
  detour = ramp(2, 2, 1, 30)
  expect outline(plan([open_daily(ramp(1, 1, 2, 2), 27, 60), detour], 1, 2)) == [(1, 27)]
  expect outline(plan([open_daily(ramp(1, 1, 2, 2), 29, 60), detour], 1, 2)) == [(2, 0)]
}

test "a journey may take a day, but no more" {
  elevator = open_daily(ramp(1, 1, 2, 2), -5, 0)
  expect outline(plan([elevator, ramp(2, 2, 3, 3)], 1, 3)) == [(1, 1435), (2, 1437)]
  expect plan([elevator, ramp(2, 2, 3, 4)], 1, 3) is none
}

fn Passage.closed(take self, start: Duration, end: Duration?) -> Passage {
  clock = minutes.moment(nine)
  closure = Closure { id: 1, starts_at: clock + start, ends_at: end.map(after => clock + after) }
  Passage { ..self, closures: @closures + [closure] }
}

test "a closure blocks every minute that it touches, and no other" {
  elevator = ramp(1, 1, 2, 3)
  expect outline(plan([elevator.closed(-5m, 0m).closed(3m, none)], 1, 2)) == [(1, 0)]
  expect outline(plan([elevator.closed(-5m, 1us)], 1, 2)) == [(1, 1)]
  expect outline(plan([elevator.closed(3m - 1us, 3m)], 1, 2)) == [(1, 3)]
  expect plan([elevator.closed(3m - 1us, none)], 1, 2) is none
}

test "a gap between closures is only used if it's long enough" {
  elevator = ramp(1, 1, 2, 3).closed(23m, 30m).closed(0m, 10m).closed(12m, 20m).closed(2m, 4m)
  expect outline(plan([elevator], 1, 2)) == [(1, 20)]
}

test "a report is lifted by a newer all-clear, but not by an older one or a tie" {
  seen_at = minutes.moment(nine) - 30m
  for (gap, start) in [(-1h, 90), (-1us, 90), (0s, 90), (1us, 0)] {
    reported = Passage {
      ..ramp(1, 1, 2, 3),
      reports: [Report { id: 1, seen_at, all_clear_at: seen_at + gap }],
    }

    expect outline(plan([reported], 1, 2)) == [(1, start)]
  }
}

test "a place with no links only leads to itself" {
  expect plan([], 1, 2) is none
  expect plan([], 1, 1)?.arrival() == nine
}

// ## A slow model, which moves the clock a minute at a time

// How long after nine someone could first be at each place, leaving from place 0.
fn model_arrivals(sketches: [Sketch], today: Weekday) -> List<Int?> {
  var arrivals: List<Int?> = [0, none, none, none]
  for minute in 0..1440 {
    for sketch in sketches {
      end = minute + sketch.length
      for (here, there) in [(sketch.one, sketch.other), (sketch.other, sketch.one)] {
        is_here = arrivals[here] is some(since) and since <= minute
        if is_here and end < (arrivals[there] else 1441) and sketch.can_start(minute, today) {
          arrivals[there] = end
        }
      }
    }
  }

  arrivals
}

test "no route arrives sooner, and none is missed" (sketches: List<Sketch>, today: Weekday) {
  departure = nine_on(today)
  passages = passages_of(sketches, today)
  for destination, expected in model_arrivals(sketches, today) {
    found = find_route(passages, Journey { origin: 0, destination, departure, limits })
    expect found.map(best => best.arrival() - departure) == expected
    for leg in (found else continue).legs {
      expect sketches[leg.link_id].can_start(leg.start - departure, today)
    }
  }
}
