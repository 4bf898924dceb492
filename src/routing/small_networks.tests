// Small networks for the tests of each search.
import json
import time
import ./hours { Days, Opening, Weekday }
import ./minutes { Minute }
import ./network { Limits, Link }
import ./notices { Closure, Report }
import ./passage { Passage }

pub const limits = Limits { max_slope_percent: 6, max_curb_mm: 20, min_width_mm: 800 }

// 2027-03-01 at 09:00, when Lisbon is on UTC.
pub const nine = 30_064_860

// A link that's exactly at each of the traveler's limits.
pub fn ramp(
  link_id: Int,
  from_place: Int,
  to_place: Int,
  length: network.TravelMinutes,
) -> Passage {
  link = Link {
    name: "Ramp",
    kind: :ramp,
    from_place,
    to_place,
    minutes: length,
    slope_percent: 6,
    curb_mm: 20,
    width_mm: 800,
    hours: json.AsText([]),
  }

  Passage { link_id, link }
}

// The times are in minutes after nine.
pub fn open_daily(take passage: Passage, opens: Int, closes: Int) -> Passage {
  clock = time.time_of_day(minutes.moment(nine))
  daily = Opening {
    days: copy Weekday.all,
    opens: clock.plus(1m * opens),
    closes: clock.plus(1m * closes),
  }

  Passage { ..passage, link: Link { ..passage.link, hours: json.AsText([daily]) } }
}

// ## Drawn networks, and a slow account of when their links can be used

pub type Place = Int where 0 <= it < 4
pub type Length = Int where 1 <= it <= 9
pub type Offset = Int where -10 <= it <= 30
pub type Measure = slope | curb | width
pub type Seconds = Int where 1 <= it <= 900

pub type Flaw =
  | flawless
  | past_limit(Measure)
  | open_daily(Offset, Length)
  | open_on(days: Days, opens: Offset, closes: Offset)

// It begins `late` seconds after its minute does, and has no end if it has no `length`.
pub data Outage { minute: Offset, late: Seconds, length: Seconds? }

pub type Gap = Int where -2 <= it <= 2

// An old one expires at the time that a new one is made. `all_clear` is how many microseconds
// after it the link was found clear.
pub data Sighting { minute: Offset, late: Seconds, is_old: Bool, all_clear: Gap? }

fn Sighting.second(self) -> Int {
  @minute * 60 + @late - if @is_old { 7200 } else { 0 }
}

// Its times are counted from nine o'clock on the day of the journey.
pub data Sketch {
  one: Place,
  other: Place,
  length: Length,
  flaw: Flaw,
  closures: List<Outage>,
  reports: List<Sighting>,
}

pub fn nine_on(day: Weekday) -> Minute { nine + 1440 * Int(day) }

fn Sketch.passage(self, link_id: Int, today: Weekday) -> Passage {
  start = nine_on(today)
  var built = ramp(link_id, @one, @other, @length)
  match @flaw {
    :flawless => {}
    :past_limit(:slope) => built.link.slope_percent = 6.1
    :past_limit(:curb) => built.link.curb_mm = 21
    :past_limit(:width) => built.link.width_mm = 799
    :open_daily(opens, length) => built = open_daily(built, opens, opens + length)
    :open_on(days, opens, closes) => {
      built = open_daily(built, opens, closes)
      built.link.hours.value = [Opening { ..built.link.hours.value[0], days }]
    }
  }

  for outage in @closures {
    starts_at = minutes.moment(start + outage.minute) + 1s * outage.late
    ends_at = outage.length.map(seconds => starts_at + 1s * seconds)
    built.closures.push(Closure { id: 1, starts_at, ends_at })
  }

  for sighting in @reports {
    seen_at = minutes.moment(start) + 1s * sighting.second()
    all_clear_at = sighting.all_clear.map(gap => seen_at + 1us * gap)
    built.reports.push(Report { id: 1, seen_at, all_clear_at })
  }

  built
}

// Each link's id is its sketch's position.
pub fn passages_of(sketches: [Sketch], today: Weekday) -> List<Passage> {
  List.filled_by(sketches.size, i => sketches[i].passage(i, today))
}

fn Sketch.is_usable_in(self, minute: Int, today: Weekday) -> Bool {
  for outage in @closures {
    begins = outage.minute * 60 + outage.late
    is_over = outage.length is some(seconds) and begins + seconds <= minute * 60
    if begins < (minute + 1) * 60 and not is_over { return false }
  }

  for sighting in @reports {
    if (sighting.all_clear else 0) > 0 { continue }
    if minute * 60 - 7200 < sighting.second() < (minute + 1) * 60 { return false }
  }

  match @flaw {
    :flawless => true
    :past_limit(_) => false
    :open_daily(opens, length) => (minute - opens).floor_mod(1440) < length
    :open_on(days, opens, closes) => {
      last_opened = Weekday.all[(Int(today) + (minute - opens).floor_div(1440)).floor_mod(7)]
      length = if opens < closes { closes - opens } else { closes - opens + 1440 }
      days.has(last_opened) and (minute - opens).floor_mod(1440) < length
    }
  }
}

pub fn Sketch.can_start(self, start: Int, today: Weekday) -> Bool {
  for minute in start..start + @length {
    if not @is_usable_in(minute, today) { return false }
  }

  true
}

// For each minute after nine in `window`, the first at which someone who leaves place 0 then could
// be at `destination`. It's none if they couldn't be there by the window's end.
pub fn arrivals_by_departure(
  links: [Sketch],
  today: Weekday,
  destination: Place,
  window: minutes.Span,
) -> List<Int?> {
  // When someone who's ready for each link in each minute could be off it.
  too_late = window.end + 1
  exits = links.map(link => {
    var ends = List.filled(too_late - window.start + 1, too_late)
    for start in reverse window.start..too_late - link.length {
      at = start - window.start
      ends[at] = if link.can_start(start, today) { start + link.length } else { ends[at + 1] }
    }

    ends
  })

  List.filled_by(too_late - window.start, at => {
    var arrivals = [window.start + at, too_late, too_late, too_late]
    for _ in 1..arrivals.size {
      for i, link in links {
        for (here, there) in [(link.one, link.other), (link.other, link.one)] {
          arrivals[there] = min(arrivals[there], exits[i][arrivals[here] - window.start])
        }
      }
    }

    if arrivals[destination] < too_late { arrivals[destination] } else { none }
  })
}
