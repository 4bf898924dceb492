import json
import time { TimeOfDay }
import ./hours { Days, Opening, Weekday }
import ./network { Link }
import ./notices { Closure, Report }

const limits = Limits { max_slope_percent: 6, max_curb_mm: 20, min_width_mm: 800 }

// 2027-03-01 at 09:00, when Lisbon is on UTC.
const nine = 30_064_860

// A link that's exactly at each of the traveler's limits.
fn ramp(link_id: Int, from_place: Int, to_place: Int, length: network.TravelMinutes) -> Passage {
  link = Link {
    name: "Ramp",
    kind: :ramp,
    from_place,
    to_place,
    minutes: length,
    slope_percent: 6,
    curb_mm: 20,
    width_mm: 800,
    hours: json.AsText([]),
  }

  Passage { link_id, link }
}

// The times are in minutes after nine.
fn Passage.open_daily(take self, opens: Int, closes: Int) -> Passage {
  clock = time.time_of_day(minutes.moment(nine))
  daily = Opening {
    days: copy Weekday.all,
    opens: clock.plus(1m * opens),
    closes: clock.plus(1m * closes),
  }

  Passage { ..self, link: Link { ..@link, hours: json.AsText([daily]) } }
}

fn plan(passages: [Passage], origin: Int, destination: Int) -> Route? {
  find_route(passages, Journey { origin, destination, departure: nine, limits })
}

// Each leg's link, and how long after nine it starts.
fn outline(found: Route?) -> List<(Int, Int)>? {
  (try found).legs.map(leg => (leg.link_id, leg.start - nine))
}

expect "{minutes.moment(nine)}" == "2027-03-01T09:00:00.000Z"

test "a link is checked for when the traveler reaches it, and until they're off it" {
  (approach, detour) = (ramp(1, 1, 2, 10), ramp(3, 1, 3, 40))
  expect outline(plan([approach, ramp(2, 2, 3, 2).open_daily(10, 12), detour], 1, 3))
    == [(1, 0), (2, 10)]
  expect outline(plan([approach, ramp(2, 2, 3, 2).open_daily(0, 11), detour], 1, 3)) == [(3, 0)]
}

test "the traveler waits if that's quicker than going round" {
  detour = ramp(2, 2, 1, 30)
  expect outline(plan([ramp(1, 1, 2, 2).open_daily(27, 60), detour], 1, 2)) == [(1, 27)]
  expect outline(plan([ramp(1, 1, 2, 2).open_daily(29, 60), detour], 1, 2)) == [(2, 0)]
}

test "a journey may take a day, but no more" {
  elevator = ramp(1, 1, 2, 2).open_daily(-5, 0)
  expect outline(plan([elevator, ramp(2, 2, 3, 3)], 1, 3)) == [(1, 1435), (2, 1437)]
  expect plan([elevator, ramp(2, 2, 3, 4)], 1, 3) is none
}

fn Passage.closed(take self, start: Duration, end: Duration?) -> Passage {
  clock = minutes.moment(nine)
  closure = Closure { id: 1, starts_at: clock + start, ends_at: end.map(after => clock + after) }
  Passage { ..self, closures: @closures + [closure] }
}

test "a closure blocks every minute that it touches, and no other" {
  elevator = ramp(1, 1, 2, 3)
  expect outline(plan([elevator.closed(-5m, 0m).closed(3m, none)], 1, 2)) == [(1, 0)]
  expect outline(plan([elevator.closed(-5m, 1us)], 1, 2)) == [(1, 1)]
  expect outline(plan([elevator.closed(3m - 1us, 3m)], 1, 2)) == [(1, 3)]
  expect plan([elevator.closed(3m - 1us, none)], 1, 2) is none
}

test "a gap between closures is only used if it's long enough" {
  elevator = ramp(1, 1, 2, 3).closed(23m, 30m).closed(0m, 10m).closed(12m, 20m).closed(2m, 4m)
  expect outline(plan([elevator], 1, 2)) == [(1, 20)]
}

test "a report is lifted by a newer all-clear, but not by an older one or a tie" {
  seen_at = minutes.moment(nine) - 30m
  for (gap, start) in [(-1h, 90), (-1us, 90), (0s, 90), (1us, 0)] {
    reported = Passage {
      ..ramp(1, 1, 2, 3),
      reports: [Report { id: 1, seen_at, all_clear_at: seen_at + gap }],
    }

    expect outline(plan([reported], 1, 2)) == [(1, start)]
  }
}

test "a place with no links only leads to itself" {
  expect plan([], 1, 2) is none
  expect plan([], 1, 1)?.arrival() == nine
}

// ## A slow model, which moves the clock a minute at a time

type Place = Int where 0 <= it < 4
type Length = Int where 1 <= it <= 9
type Offset = Int where -10 <= it <= 30
type Measure = slope | curb | width
type Seconds = Int where 1 <= it <= 900

type Flaw =
  | flawless
  | past_limit(Measure)
  | open_daily(Offset, Length)
  | open_on(days: Days, opens: Offset, closes: Offset)

// It begins `late` seconds after its minute does, and has no end if it has no `length`.
data Outage { minute: Offset, late: Seconds, length: Seconds? }

type Gap = Int where -2 <= it <= 2

// An old one expires at the time that a new one is made. `all_clear` is how many microseconds
// after it the link was found clear.
data Sighting { minute: Offset, late: Seconds, is_old: Bool, all_clear: Gap? }

fn Sighting.second(self) -> Int {
  @minute * 60 + @late - if @is_old { 7200 } else { 0 }
}

// Its times are counted from nine o'clock on the day of the journey.
data Sketch {
  one: Place,
  other: Place,
  length: Length,
  flaw: Flaw,
  closures: List<Outage>,
  reports: List<Sighting>,
}

fn nine_on(day: Weekday) -> Minute { nine + 1440 * Int(day) }

fn Sketch.passage(self, link_id: Int, today: Weekday) -> Passage {
  start = nine_on(today)
  var built = ramp(link_id, @one, @other, @length)
  match @flaw {
    :flawless => {}
    :past_limit(:slope) => built.link.slope_percent = 6.1
    :past_limit(:curb) => built.link.curb_mm = 21
    :past_limit(:width) => built.link.width_mm = 799
    :open_daily(opens, length) => built = built.open_daily(opens, opens + length)
    :open_on(days, opens, closes) => {
      built = built.open_daily(opens, closes)
      built.link.hours.value = [Opening { ..built.link.hours.value[0], days }]
    }
  }

  for outage in @closures {
    starts_at = minutes.moment(start + outage.minute) + 1s * outage.late
    ends_at = outage.length.map(seconds => starts_at + 1s * seconds)
    built.closures.push(Closure { id: 1, starts_at, ends_at })
  }

  for sighting in @reports {
    seen_at = minutes.moment(start) + 1s * sighting.second()
    all_clear_at = sighting.all_clear.map(gap => seen_at + 1us * gap)
    built.reports.push(Report { id: 1, seen_at, all_clear_at })
  }

  built
}

fn Sketch.is_usable_in(self, minute: Int, today: Weekday) -> Bool {
  for outage in @closures {
    begins = outage.minute * 60 + outage.late
    is_over = outage.length is some(seconds) and begins + seconds <= minute * 60
    if begins < (minute + 1) * 60 and not is_over { return false }
  }

  for sighting in @reports {
    if (sighting.all_clear else 0) > 0 { continue }
    if minute * 60 - 7200 < sighting.second() < (minute + 1) * 60 { return false }
  }

  match @flaw {
    :flawless => true
    :past_limit(_) => false
    :open_daily(opens, length) => (minute - opens).floor_mod(1440) < length
    :open_on(days, opens, closes) => {
      last_opened = Weekday.all[(Int(today) + (minute - opens).floor_div(1440)).floor_mod(7)]
      length = if opens < closes { closes - opens } else { closes - opens + 1440 }
      days.has(last_opened) and (minute - opens).floor_mod(1440) < length
    }
  }
}

fn Sketch.can_start(self, start: Int, today: Weekday) -> Bool {
  for minute in start..start + @length {
    if not @is_usable_in(minute, today) { return false }
  }

  true
}

// How long after nine someone could first be at each place, leaving from place 0.
fn model_arrivals(sketches: [Sketch], today: Weekday) -> List<Int?> {
  var arrivals: List<Int?> = [0, none, none, none]
  for minute in 0..1440 {
    for sketch in sketches {
      end = minute + sketch.length
      for (here, there) in [(sketch.one, sketch.other), (sketch.other, sketch.one)] {
        is_here = arrivals[here] is some(since) and since <= minute
        if is_here and end < (arrivals[there] else 1441) and sketch.can_start(minute, today) {
          arrivals[there] = end
        }
      }
    }
  }

  arrivals
}

test "no route arrives sooner, and none is missed" (sketches: List<Sketch>, today: Weekday) {
  departure = nine_on(today)
  passages = List.filled_by(sketches.size, i => sketches[i].passage(i, today))
  for destination, expected in model_arrivals(sketches, today) {
    found = find_route(passages, Journey { origin: 0, destination, departure, limits })
    expect found.map(best => best.arrival() - departure) == expected
    for leg in (found else continue).legs {
      expect sketches[leg.link_id].can_start(leg.start - departure, today)
    }
  }
}
