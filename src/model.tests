// A slow, plain account of the network and of what's been said about it, for main.tests to compare
// the server with. It uses none of the rules in src/routing, and only works in winter time.
import time

pub const place_count = 4
pub type Place = Int where 0 <= it < place_count

// A traveler's limits, or a link's measurements.
pub data Measures { slope: Int, curb: Int, width: Int }

// `hours` are minutes since midnight, on every day.
pub data Link {
  id: Int,
  ends: (Int, Int),
  minutes: Int,
  measures: Measures,
  hours: (Int, Int)? = none,
}

pub data Closure { id: Int, link_id: Int, starts_at: Moment, ends_at: Moment? }
pub data Report { id: Int, link_id: Int, seen_at: Moment }

// Nothing is dropped as it ends or expires, and every all-clear is kept.
pub data City {
  places: List<Int>,
  links: List<Link> = [],
  closures: List<Closure> = [],
  reports: List<Report> = [],
  all_clears: List<(Int, Moment)> = [],
}

pub fn Closure.has_ended(self, now: Moment) -> Bool { @ends_at is some(end) and end <= now }

pub fn Closure.is_in_the_way(self, link_id: Int, start: Moment, end: Moment, now: Moment) -> Bool {
  @link_id == link_id and not @has_ended(now) and not @has_ended(start) and @starts_at < end
}

pub fn City.stands(self, report: Report, now: Moment) -> Bool {
  now < report.seen_at + 2h and not @all_clears.any(((link_id, checked_at)) => {
    link_id == report.link_id and checked_at > report.seen_at
  })
}

// Whether someone may be on the link from `start`, by what's known `now`.
pub fn City.allows(self, link: Link, limits: Measures, start: Moment, now: Moment) -> Bool {
  Measures { slope, curb, width } = link.measures
  if slope > limits.slope or curb > limits.curb or width < limits.width { return false }

  if link.hours is some((opens, closes)) {
    clock = time.time_of_day(start).ms_since_midnight() / 60_000
    if clock < opens or clock + link.minutes > closes { return false }
  }

  end = start + 1m * link.minutes
  if @closures.any(closure => closure.is_in_the_way(link.id, start, end, now)) { return false }
  not @reports.any(report => {
    report.link_id == link.id
      and @stands(report, now)
      and report.seen_at < end
      and start < report.seen_at + 2h
  })
}

pub data Times { deadline: Moment?, max_minutes: Int, may_be_late: Bool = false }

pub data Journey {
  origin: Int,
  destination: Int,
  departs_at: Moment,
  limits: Measures,
  times: Times? = none,
  only_by: List<Int>? = none,  // The ids of the links that a way back has to take, in order.
}

// When the best route leaves and arrives. A deadline has to be within a day of `departs_at`.
pub fn City.best_times(self, journey: Journey, now: Moment) -> (Moment, Moment)? {
  times = journey.times else return (journey.departs_at, try @first_arrival(journey, now))
  last_arrival = if times.deadline is some(due) {
    if times.may_be_late { due + 24h } else { due }
  } else {
    journey.departs_at + 24h
  }

  // Leaving later never gets anyone there sooner, so each way that fits is better than the last, if
  // it's on time or arrives with it.
  var best: (Moment, Moment)? = none, leaves = journey.departs_at
  loop {
    arrives =
      @first_arrival(Journey { ..journey, departs_at: leaves }, now) else (leaves + 24h + 1m)
    is_on_time = times.deadline is some(due) and arrives <= due
    if arrives > last_arrival { return best }
    if best is some((_, sooner)) and sooner < arrives and not is_on_time { return best }
    if arrives <= leaves + 1m * times.max_minutes { best = (leaves, arrives) }
    leaves = max(leaves + 1m, arrives - 1m * times.max_minutes)
  }
}

// Moves the clock a minute at a time, for a day, and tries every link that someone could be at.
fn City.first_arrival(self, journey: Journey, now: Moment) -> Moment? {
  if journey.only_by is some(link_ids) { return @arrival_by(link_ids, journey, now) }

  var arrivals = Map.of_pairs([(journey.origin, 0)])
  for minute in 0..=1440 {
    start = journey.departs_at + 1m * minute
    if arrivals.get(journey.destination) == minute { return start }
    for link in @links {
      for (here, there) in [link.ends, (link.ends.1, link.ends.0)] {
        is_here = (arrivals.get(here) else 1441) <= minute
        is_sooner = minute + link.minutes < (arrivals.get(there) else 1441)
        if is_here and is_sooner and @allows(link, journey.limits, start, now) {
          arrivals[there] = minute + link.minutes
        }
      }
    }
  }

  none
}

// Takes each link in turn as soon as it can be taken, for a day.
fn City.arrival_by(self, link_ids: [Int], journey: Journey, now: Moment) -> Moment? {
  var clock = journey.departs_at
  last = journey.departs_at + 24h
  for id in link_ids {
    link = try @links.first_where(each => each.id == id)
    while clock <= last and not @allows(link, journey.limits, clock, now) { clock += 1m }
    clock += 1m * link.minutes
  }

  if clock <= last { clock } else { none }
}
