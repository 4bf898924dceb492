// A slow, plain account of the network, of what's been said about it and of saved trips, for
// main.tests to compare the server with. It takes the shape of a reply from src/routing, but none
// of its rules, and only works in winter time.
import time
import ./routing/route { Itinerary, ItineraryLeg }

// ## The network

pub const place_count = 4
pub type Place = Int where 0 <= it < place_count

// A traveler's limits, or a link's measurements.
pub data Measures { slope: Int, curb: Int, width: Int }

// `hours` are minutes since midnight, on every day.
pub data Link {
  id: Int,
  ends: (Int, Int),
  minutes: Int,
  measures: Measures,
  hours: (Int, Int)? = none,
}

pub data Closure { id: Int, link_id: Int, starts_at: Moment, ends_at: Moment? }
pub data Report { id: Int, link_id: Int, seen_at: Moment }

// Nothing is dropped as it ends or expires, and every all-clear is kept.
pub data City {
  places: List<Int>,
  links: List<Link> = [],
  closures: List<Closure> = [],
  reports: List<Report> = [],
  all_clears: List<(Int, Moment)> = [],
}

fn Closure.has_ended(self, now: Moment) -> Bool { @ends_at is some(end) and end <= now }

pub fn Closure.can_be_amended(self, now: Moment) -> Bool { not @has_ended(now - 24h) }

fn Closure.is_in_the_way(self, link_id: Int, start: Moment, end: Moment, now: Moment) -> Bool {
  @link_id == link_id and not @has_ended(now) and not @has_ended(start) and @starts_at < end
}

pub fn City.stands(self, report: Report, now: Moment) -> Bool {
  now < report.seen_at + 2h and not @all_clears.any(((link_id, checked_at)) => {
    link_id == report.link_id and checked_at > report.seen_at
  })
}

// Whether someone may be on the link from `start`, by what's known `now`.
fn City.allows(self, link: Link, limits: Measures, start: Moment, now: Moment) -> Bool {
  Measures { slope, curb, width } = link.measures
  if slope > limits.slope or curb > limits.curb or width < limits.width { return false }

  if link.hours is some((opens, closes)) {
    clock = time.time_of_day(start).ms_since_midnight() / 60_000
    if clock < opens or clock + link.minutes > closes { return false }
  }

  end = start + 1m * link.minutes
  if @closures.any(closure => closure.is_in_the_way(link.id, start, end, now)) { return false }
  not @reports.any(report => {
    report.link_id == link.id
      and @stands(report, now)
      and report.seen_at < end
      and start < report.seen_at + 2h
  })
}

pub fn City.allows_leg(self, leg: ItineraryLeg, limits: Measures, now: Moment) -> Bool {
  @links.any(link => {
    link.id == leg.link_id
      and (link.ends == (leg.from_place, leg.to_place)
        or link.ends == (leg.to_place, leg.from_place))
      and leg.ends_at == leg.starts_at + 1m * link.minutes
      and @allows(link, limits, leg.starts_at, now)
  })
}

// ## The best route

pub data Times { deadline: Moment?, max_minutes: Int, may_be_late: Bool = false }

pub data Journey {
  origin: Int,
  destination: Int,
  departs_at: Moment,
  limits: Measures,
  times: Times? = none,
  only_by: List<Int>? = none,  // The ids of the links that a way back has to take, in order.
}

// When the best route leaves and arrives. A deadline has to be within a day of `departs_at`.
pub fn City.best_times(self, journey: Journey, now: Moment) -> (Moment, Moment)? {
  times = journey.times else return (journey.departs_at, try @first_arrival(journey, now))
  last_arrival = if times.deadline is some(due) {
    if times.may_be_late { due + 24h } else { due }
  } else {
    journey.departs_at + 24h
  }

  // Leaving later never gets anyone there sooner, so each way that fits is better than the last, if
  // it's on time or arrives with it.
  var best: (Moment, Moment)? = none, leaves = journey.departs_at
  loop {
    arrives =
      @first_arrival(Journey { ..journey, departs_at: leaves }, now) else (leaves + 24h + 1m)
    is_on_time = times.deadline is some(due) and arrives <= due
    if arrives > last_arrival { return best }
    if best is some((_, sooner)) and sooner < arrives and not is_on_time { return best }
    if arrives <= leaves + 1m * times.max_minutes { best = (leaves, arrives) }
    leaves = max(leaves + 1m, arrives - 1m * times.max_minutes)
  }
}

// Moves the clock a minute at a time, for a day, and tries every link that someone could be at.
fn City.first_arrival(self, journey: Journey, now: Moment) -> Moment? {
  if journey.only_by is some(link_ids) { return @arrival_by(link_ids, journey, now) }

  var arrivals = Map.of_pairs([(journey.origin, 0)])
  for minute in 0..=1440 {
    start = journey.departs_at + 1m * minute
    if arrivals.get(journey.destination) == minute { return start }
    for link in @links {
      for (here, there) in [link.ends, (link.ends.1, link.ends.0)] {
        is_here = (arrivals.get(here) else 1441) <= minute
        is_sooner = minute + link.minutes < (arrivals.get(there) else 1441)
        if is_here and is_sooner and @allows(link, journey.limits, start, now) {
          arrivals[there] = minute + link.minutes
        }
      }
    }
  }

  none
}

// Takes each link in turn as soon as it can be taken, for a day.
fn City.arrival_by(self, link_ids: [Int], journey: Journey, now: Moment) -> Moment? {
  var clock = journey.departs_at
  last = journey.departs_at + 24h
  for id in link_ids {
    link = try @links.first_where(each => each.id == id)
    while clock <= last and not @allows(link, journey.limits, clock, now) { clock += 1m }
    clock += 1m * link.minutes
  }

  if clock <= last { clock } else { none }
}

// ## A saved trip, and its status

pub data SavedTrip {
  id: Int,
  traveler: Int,
  limits: Measures,
  route: Itinerary,
  times: Times?,
  not_before: Moment,
  home: Int,
  way_out: List<ItineraryLeg>?,
  has_been_out: Bool = false,
}

pub fn SavedTrip.new(id: Int, traveler: Int, journey: Journey, way: Itinerary) -> SavedTrip {
  SavedTrip {
    id,
    traveler,
    limits: journey.limits,
    route: way,
    times: journey.times,
    not_before: journey.departs_at,
    home: way.from_place,
    way_out: way.legs,
  }
}

fn SavedTrip.legs_ahead(self, now: Moment) -> List<ItineraryLeg> {
  @route.legs.filter(leg => leg.ends_at > now)
}

fn SavedTrip.is_broken_at(self, leg: ItineraryLeg, closure: Closure, now: Moment) -> Bool {
  now < @route.arrives_at + 24h
    and closure.is_in_the_way(leg.link_id, leg.starts_at, leg.ends_at, now)
}

// Whether the trip is on the closure's list.
pub fn SavedTrip.meets(self, closure: Closure, now: Moment) -> Bool {
  @route.legs.any(leg => @is_broken_at(leg, closure, now))
}

fn City.is_closed(self, trip: SavedTrip, leg: ItineraryLeg, now: Moment) -> Bool {
  @closures.any(closure => trip.is_broken_at(leg, closure, now))
}

// The start of the first leg that has passed, and that a closure overlaps.
fn City.held_at(self, trip: SavedTrip, now: Moment) -> Int? {
  trip.route.legs.first_where(leg => leg.ends_at <= now and @is_closed(trip, leg, now))?.from_place
}

pub fn City.is_over(self, trip: SavedTrip, now: Moment) -> Bool {
  trip.route.arrives_at <= now and @held_at(trip, now) is none
}

// A leg may be listed twice.
pub fn City.broken_legs(self, trip: SavedTrip, now: Moment) -> List<ItineraryLeg> {
  trip.legs_ahead(now).filter(leg => not @allows_leg(leg, trip.limits, now))
    + trip.route.legs.filter(leg => @is_closed(trip, leg, now))
}

pub fn City.status_of(self, trip: SavedTrip, now: Moment) -> Text {
  if @is_over(trip, now) { return "finished" }
  if @broken_legs(trip, now).is_empty() { "on_track" } else { "broken" }
}

pub fn SavedTrip.lateness(self, way: Itinerary?) -> Int? {
  (arrives_at, due) = ((try way).arrives_at, try @times?.deadline)
  if arrives_at > due { (arrives_at - due).seconds() / 60 } else { 0 }
}

// ## Alternatives and replans

// No step is taken on the dot, so the present minute has always begun.
fn next_minute(now: Moment) -> Moment { Moment.from_seconds(now.seconds() / 60 * 60) + 1m }

pub fn SavedTrip.has_begun(self, now: Moment) -> Bool { @has_been_out or @route.departs_at < now }

// Whether a traveler who says that they're at `place` has set off.
pub fn SavedTrip.is_out_at(self, place: Int, now: Moment) -> Bool {
  @has_begun(now) and place != @home
}

pub fn SavedTrip.journey_from(self, origin: Int, is_out: Bool, now: Moment) -> Journey {
  times = if is_out { none } else { @times.map(asked => Times { ..asked, may_be_late: true }) }

  soonest = if times is none { @route.departs_at } else { @not_before }
  departs_at = max(soonest, next_minute(now))
  Journey { origin, destination: @route.to_place, departs_at, limits: @limits, times }
}

// The journey that's left for a traveler who has kept to the plan, as far as closures let them.
pub fn City.rest_of(self, trip: SavedTrip, now: Moment) -> Journey {
  if @held_at(trip, now) is some(place) { return trip.journey_from(place, is_out: true, now: now) }

  var rest = trip.journey_from(trip.route.from_place, trip.has_begun(now), now)
  for leg in trip.route.legs {
    if leg.starts_at < now and (leg.ends_at <= now or @allows_leg(leg, trip.limits, now)) {
      (rest.origin, rest.departs_at) = (leg.to_place, max(rest.departs_at, leg.ends_at))
    }
  }

  rest
}

// The leg that a plain replan keeps in front of the rest.
pub fn City.leg_to_keep(self, trip: SavedTrip, now: Moment) -> ItineraryLeg? {
  if @held_at(trip, now) is not none { return none }
  trip.legs_ahead(now)
    .first_where(leg => leg.starts_at < now and @allows_leg(leg, trip.limits, now))
}

pub fn SavedTrip.switch_to(edit self, way: Itinerary, is_out: Bool) {
  @has_been_out = is_out
  if not is_out { @home = way.from_place }
  @route = way
  @way_out = if way.from_place == @home {
    way.legs
  } else if @way_out is some(walk)
      and walk.find_where(leg => leg.to_place == way.from_place) is some(at) {
    walk[..at + 1] + way.legs
  } else {
    none
  }
}

// ## The way back

// If the walk had already been where it ends, all that came after that is dropped.
fn links_home(walk: [ItineraryLeg]) -> List<Int> {
  last = walk.last() else return []
  if walk.find_where(leg => leg.from_place == last.to_place) is some(at) {
    return links_home(walk[..at])
  }

  [last.link_id][..] + links_home(walk[..walk.size - 1])
}

// Returns none if the way out has been lost.
pub fn SavedTrip.journey_home(
  self,
  departs_at: Moment?,
  max_minutes: Int?,
  now: Moment,
) -> Journey? {
  most = max_minutes else @times?.max_minutes
  Journey {
    origin: @route.to_place,
    destination: @home,
    departs_at: departs_at else next_minute(now),
    limits: @limits,
    times: most.map(minutes => Times { deadline: none, max_minutes: minutes }),
    only_by: links_home(try @way_out),
  }
}
