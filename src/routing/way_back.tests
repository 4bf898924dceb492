import ./hours { Weekday }
import ./small_networks { Sketch, limits, nine, nine_on, open_daily, ramp }
import ./timing { MaxMinutes }

// A route from `origin` that was made long ago. Each step is a link and the place that it led to.
fn came(origin: Int, steps: [(Int, Int)]) -> Route {
  var legs = List<Leg>()
  for at, (link_id, to_place) in steps {
    from_place = legs.last()?.to_place else origin
    (start, end) = (10 * at, 10 * at + 1)
    legs.push(Leg { link_id, link_name: "Old name", from_place, to_place, start, end })
  }

  Route { origin, departure: 0, legs }
}

fn within_minutes(max_minutes: MaxMinutes?) -> Timing? {
  Timing { deadline: none, max_minutes: try max_minutes }
}

// Each leg's link, and how long after nine it starts.
fn outline(out: Route, passages: [Passage], max_minutes: MaxMinutes? = none) -> List<(Int, Int)>? {
  found = try find_route(out, passages, nine, limits, within_minutes(max_minutes))
  found.legs.map(leg => (leg.link_id, leg.start - nine))
}

fn from_one_to_three() -> Route { came(1, [(1, 2), (2, 3)]) }

test "a way back takes no shortcut, even where the way out doubled back" {
  passages = [ramp(1, 1, 2, 4), ramp(2, 2, 3, 3), ramp(3, 1, 3, 1)]
  expect outline(from_one_to_three(), passages) == [(2, 0), (1, 3)]
  expect outline(came(1, [(1, 2), (1, 1), (3, 3)]), passages) == [(3, 0), (1, 1), (1, 5)]
}

test "there's no way back by a link that has been removed or moved" {
  others = [ramp(2, 2, 3, 3), ramp(3, 1, 3, 1)]
  expect outline(from_one_to_three(), others) is none
  expect outline(from_one_to_three(), others[..] + [ramp(1, 1, 3, 4)]) is none
  expect outline(from_one_to_three(), others[..] + [ramp(1, 4, 2, 4)]) is none
  expect outline(from_one_to_three(), others[..] + [ramp(1, 2, 1, 4)]) == [(2, 0), (1, 3)]
}

test "a way back waits for a link, or with max_minutes leaves later" {
  passages = [open_daily(ramp(1, 1, 2, 4), 30, 60), ramp(2, 2, 3, 3)]
  expect outline(from_one_to_three(), passages) == [(2, 0), (1, 30)]
  expect outline(from_one_to_three(), passages, 7) == [(2, 27), (1, 30)]
  expect outline(from_one_to_three(), passages, 6) is none
}

// ## A slow model, which walks back from every departure

type Short = Int where 1 <= it <= 40

// When someone who's ready `leaves` minutes after nine would be back, if that's within the day.
fn model_arrival(out: Route, sketches: [Sketch], today: Weekday, leaves: Int) -> Int? {
  var clock = leaves
  for leg in reverse out.legs {
    link = sketches[leg.link_id]
    while clock <= 1440 and not link.can_start(clock, today) { clock += 1 }
    clock += link.length
  }

  if clock <= 1440 { clock } else { none }
}

fn model_times(out: Route, sketches: [Sketch], today: Weekday, max_minutes: Int?) -> (Int, Int)? {
  most = max_minutes else return (0, try model_arrival(out, sketches, today, 0))
  var best: (Int, Int)? = none
  for leaves in 0..=1440 {
    arrives = model_arrival(out, sketches, today, leaves) else break
    if best is some((_, first)) and first < arrives { break }
    if arrives - leaves <= most { best = (leaves, arrives) }
  }

  best
}

test "the way back from any walk has its links, at the best times" (
  sketches: List<Sketch>,
  turns: List<u8>,
  today: Weekday,
  max_minutes: Short?,
) {
  zero = nine_on(today)
  passages = List.filled_by(sketches.size, i => sketches[i].passage(i, today))

  var steps = List<(Int, Int)>(), place = 0
  for turn in turns.first_items(5) {
    exits = passages.filter_map(each => (each.link_id, try each.link.other_end(place)))
    if exits.is_empty() { break }
    step = exits[Int(turn) % exits.size]
    steps.push(step)
    place = step.1
  }

  out = came(0, steps)
  found = find_route(out, passages, zero, limits, within_minutes(max_minutes))
  expect found.map(way => (way.departure - zero, way.arrival() - zero))
    == model_times(out, sketches, today, max_minutes)

  way = found else return
  expect (way.origin, way.destination()) == (place, 0)
  expect way.legs.map(leg => (leg.link_id, leg.from_place)) == steps.reversed()
  for leg in way.legs {
    link = sketches[leg.link_id]
    expect link.can_start(leg.start - zero, today) and leg.end - leg.start == link.length
    expect leg.link_name == "Ramp"
  }
}
