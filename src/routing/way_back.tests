import ./hours { Weekday }
import ./small_networks { Sketch, limits, nine, nine_on, open_daily, passages_of, ramp }
import ./timing { MaxMinutes }

// Each move is a link and the place that it led to.
fn came(home: Int, moves: [(Int, Int)]) -> WayOut {
  var out = WayOut { home }
  for (link_id, to_place) in moves {
    out.steps.push(Step { link_id, from_place: out.end(), to_place })
  }

  out
}

fn within_minutes(max_minutes: MaxMinutes?) -> Timing? {
  Timing { deadline: none, max_minutes: try max_minutes }
}

// Each leg's link, and how long after nine it starts.
fn outline(out: WayOut, passages: [Passage], max_minutes: MaxMinutes? = none) -> List<(Int, Int)>? {
  found = try find_route(out, passages, nine, limits, within_minutes(max_minutes))
  found.legs.map(leg => (leg.link_id, leg.start - nine))
}

fn from_one_to_three() -> WayOut { came(1, [(1, 2), (2, 3)]) }

test "a way back takes no shortcut, but leaves out dead ends and loops" {
  passages = [ramp(1, 1, 2, 4), ramp(2, 2, 3, 3), ramp(3, 1, 3, 1)]
  expect outline(from_one_to_three(), passages) == [(2, 0), (1, 3)]
  expect outline(came(1, [(1, 2), (1, 1), (3, 3)]), passages) == [(3, 0)]
  expect outline(came(1, [(1, 2), (2, 3), (3, 1), (3, 3)]), passages) == [(2, 0), (1, 3)]
  expect outline(came(1, [(1, 2), (2, 3), (3, 1)]), passages) == []
}

test "there's no way back by a link that has been removed or moved" {
  others = [ramp(2, 2, 3, 3), ramp(3, 1, 3, 1)]
  expect outline(from_one_to_three(), others) is none
  expect outline(from_one_to_three(), others[..] + [ramp(1, 1, 3, 4)]) is none
  expect outline(from_one_to_three(), others[..] + [ramp(1, 4, 2, 4)]) is none
  expect outline(from_one_to_three(), others[..] + [ramp(1, 2, 1, 4)]) == [(2, 0), (1, 3)]
}

test "a way back doesn't need the link of a dead end" {
  expect outline(came(1, [(1, 2), (1, 1), (3, 3)]), [ramp(3, 1, 3, 1)]) == [(3, 0)]
}

test "a way back waits for a link, or with max_minutes leaves later" {
  passages = [open_daily(ramp(1, 1, 2, 4), 30, 60), ramp(2, 2, 3, 3)]
  expect outline(from_one_to_three(), passages) == [(2, 0), (1, 30)]
  expect outline(from_one_to_three(), passages, 7) == [(2, 27), (1, 30)]
  expect outline(from_one_to_three(), passages, 6) is none
}

// ## A slow model, which walks back from every departure

type Short = Int where 1 <= it <= 40

// When someone who's ready `leaves` minutes after nine would be back, if that's within the day.
fn model_arrival(link_ids: [Int], sketches: [Sketch], today: Weekday, leaves: Int) -> Int? {
  var clock = leaves
  for link_id in link_ids {
    link = sketches[link_id]
    while clock <= 1440 and not link.can_start(clock, today) { clock += 1 }
    clock += link.length
  }

  if clock <= 1440 { clock } else { none }
}

fn model_times(
  link_ids: [Int],
  sketches: [Sketch],
  today: Weekday,
  max_minutes: Int?,
) -> (Int, Int)? {
  most = max_minutes else return (0, try model_arrival(link_ids, sketches, today, 0))
  var best: (Int, Int)? = none
  for leaves in 0..=1440 {
    arrives = model_arrival(link_ids, sketches, today, leaves) else break
    if best is some((_, first)) and first < arrives { break }
    if arrives - leaves <= most { best = (leaves, arrives) }
  }

  best
}

test "the way back from any walk undoes its first visits, at the best times" (
  sketches: List<Sketch>,
  turns: List<u8>,
  today: Weekday,
  max_minutes: Short?,
) {
  zero = nine_on(today)
  passages = passages_of(sketches, today)

  // For each place, the links that lead home, each with the place that it's taken from.
  var ways_home = Map.of_pairs([(0, List<(Int, Int)>())])
  var steps = List<(Int, Int)>(), place = 0
  for turn in turns.first_items(10) {
    exits = passages.filter_map(each => (each.link_id, try each.link.other_end(place)))
    if exits.is_empty() { break }
    step = exits[Int(turn) % exits.size]
    steps.push(step)
    if not ways_home.has(step.1) { ways_home[step.1] = [step][..] + ways_home[place] }
    place = step.1
  }

  out = came(0, steps)
  found = find_route(out, passages, zero, limits, within_minutes(max_minutes))
  expect found.map(way => (way.departure - zero, way.arrival() - zero))
    == model_times(ways_home[place].map(step => step.0), sketches, today, max_minutes)

  way = found else return
  expect (way.origin, way.destination()) == (place, 0)
  expect way.legs.map(leg => (leg.link_id, leg.from_place)) == ways_home[place]
  for leg in way.legs {
    link = sketches[leg.link_id]
    expect link.can_start(leg.start - zero, today) and leg.end - leg.start == link.length
    expect leg.link_name == "Ramp"
  }
}
