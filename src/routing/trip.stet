// Checks a saved route against what's known now, and finds another if it no longer works.
import json { Json }
import ./minutes { Minute }
import ./network { Limits }
import ./passage { Cause, Notice, Passage }
import ./planner { Journey }
import ./route { Itinerary, Leg, Route }
import ./timing { Timing }
import ./way_out { WayOut }

pub data Trip {
  route: Route,
  limits: Limits,
  timing: Timing?,
  not_before: Minute?,  // The departure that was asked for.
  progress: Progress,
}

// How far the traveler had got when the trip's route was saved. A trip also begins as that route's
// departure passes, so ask `has_begun` about the present.
pub type Progress =
  | not_begun
  | begun_at_home               // They had set off, but the route starts at home.
  | on_the_way_out(WayOut)      // They came by these steps, which end where the route starts.
  | off_the_way_out(home: Int)  // It isn't known how they got to where the route starts.

// How long after a trip's planned arrival a closure can still hold its traveler.
pub const max_hold_minutes = 24 * 60

pub type Status = on_track | broken | finished

pub data Problem { link_id: Int, cause: Cause }

pub data Outlook { status: Status, problems: List<Problem>, alternative: Itinerary? }
pub Outlook is Json { writes_null = true }

spec fn is_ahead(leg: Leg, now: Moment) -> Bool { now.micros() < minutes.micros(leg.end) }

// The database's key makes this true of the passages that the server reads.
pub spec fn has_each_link_once(passages: [Passage]) -> Bool {
  every j in 0..passages.size {
    every i in 0..j { passages[i].link_id != passages[j].link_id }
  }
}

spec fn is_closed(leg: Leg, closure_id: Int, passages: [Passage]) -> Bool {
  any passage in passages { passage.is_closed_for(leg, closure_id) }
}

// Whether it's not yet a day since the trip should have arrived.
spec fn Trip.is_recent(self, now: Moment) -> Bool {
  now.micros() < minutes.micros(@route.arrival() + 1440)
}

// Whether this leg's minutes have passed, but a closure may have kept the traveler from making it.
spec fn Trip.is_held_at(self, leg: Leg, passages: [Passage], now: Moment) -> Bool {
  not is_ahead(leg, now)
    and @is_recent(now)
    and any passage in passages { passage.is_closed_during(leg) }
}

spec fn Trip.is_held(self, passages: [Passage], now: Moment) -> Bool {
  any leg in @route.legs { @is_held_at(leg, passages, now) }
}

spec fn Trip.is_first_held_at(self, index: Int, passages: [Passage], now: Moment) -> Bool {
  0 <= index < @route.legs.size
    and @is_held_at(@route.legs[index], passages, now)
    and every before in 0..index { not @is_held_at(@route.legs[before], passages, now) }
}

pub fn Trip.is_finished(self, passages: [Passage], now: Moment) -> Bool {
  spec has_passed = minutes.micros(@route.departure) <= now.micros()
    and every leg in @route.legs { not is_ahead(leg, now) }

  claim if result { has_passed }
  claim if has_each_link_once(passages) { result == (has_passed and not @is_held(passages, now)) }

  @route.arrival() <= minutes.round_down(now) and @held_leg(passages, now) is none
}

// Whether the trip has a deadline or a limit on its minutes, and the traveler hasn't set off. Here
// and below, `said` is where they say that they are, if they do.
pub spec fn Trip.is_planned_afresh(self, said: Int?, now: Moment) -> Bool {
  @timing is not none
    and (said == @home()
      or (@progress is :not_begun and now.micros() <= minutes.micros(@route.departure)))
}

// A replan may save a route that leaves in a moment, so its departure alone doesn't tell.
pub fn Trip.has_begun(self, said: Int?, now: Moment) -> Bool {
  claim result
    == (said != @home()
      and (@progress is not :not_begun or minutes.micros(@route.departure) < now.micros()))

  if said == @home() { return false }
  @progress is not :not_begun or @route.departure < minutes.round_up(now)
}

pub fn Trip.home(self) -> Int {
  match @progress {
    :not_begun | :begun_at_home => @route.origin
    :on_the_way_out(kept) => kept.home
    :off_the_way_out(home) => home
  }
}

// Returns none if it isn't known how the traveler got to the start of their route.
pub fn Trip.way_out(self) -> WayOut? {
  claim if result is some(out) { out.home == @home() and out.end() == @route.destination() }
  claim if @progress is :not_begun | :begun_at_home {
    result is some(out) and out.home == @route.origin and out.consists_of([], @route)
  }

  match @progress {
    :not_begun | :begun_at_home => WayOut { home: @route.origin }.followed_by(@route)
    :on_the_way_out(kept) => kept.followed_by(@route)
    :off_the_way_out(_) => none
  }
}

// Returns the trip as it is once a replan has saved `way`.
pub fn Trip.with_route(self, way: Route, said: Int?, now: Moment) -> Trip {
  claim result.route == way
  claim result.home() == if @has_begun(said, now) { @home() } else { way.origin }

  // The way out is kept as far as it first reaches the new route, and is lost if it never does.
  claim if result.way_out() returns after {
    if way.origin == result.home() {
      after is some(out) and out.consists_of([], way)
    } else if @way_out() is some(before) and before.steps.any(step => step.to_place == way.origin) {
      after is some(out) and any at in 0..before.steps.size {
        before.first_reaches(way.origin, at) and out.consists_of(before.steps[..at + 1], way)
      }
    } else {
      after is none
    }
  }

  progress: Progress = if not @has_begun(said, now) {
    :not_begun
  } else if way.origin == @home() {
    :begun_at_home
  } else if @way_out()?.as_far_as(way.origin) is some(kept) {
    :on_the_way_out(kept)
  } else {
    :off_the_way_out(@home())
  }

  Trip { ..self, route: way, progress }
}

// Someone who's already out just wants to arrive, so their deadline and limit no longer steer them.
pub fn Trip.timing_in_force(self, said: Int?, now: Moment) -> Timing? {
  claim result == if @is_planned_afresh(said, now) { @timing } else { none }

  if @has_begun(said, now) { none } else { @timing }
}

pub fn Trip.arrives_by(self) -> Moment? { minutes.moment(try @timing?.deadline) }

// Whether `shown` is 0 for a route that's on time, and otherwise its minutes past the deadline.
pub spec fn Trip.tells_lateness(self, shown: Int?, way: Itinerary) -> Bool {
  due = @timing?.deadline else return shown is none
  late = shown else return false
  late >= 0
    and way.arrives_at.micros() <= minutes.micros(due + late)
    and (late == 0 or way.arrives_at.micros() > minutes.micros(due + late - 1))
}

// Returns none if the trip has no deadline.
pub fn Trip.late_minutes(self, way: Itinerary) -> Int? {
  claim @tells_lateness(result, way)

  max(minutes.round_up(way.arrives_at) - (try @timing?.deadline), 0)
}

pub fn Trip.outlook(self, passages: [Passage], now: Moment) -> Outlook {
  claim (result.status == :finished) == @is_finished(passages, now)

  // A trip is broken just when a leg that's still ahead is unsafe, or a closure holds the traveler.
  spec is_sound = every leg in @route.legs {
    if is_ahead(leg, now) { planner.is_safe(leg, @limits, passages) }
  }

  claim if result.status != :broken { is_sound }
  claim if has_each_link_once(passages) {
    (result.status == :broken) == (not is_sound or @is_held(passages, now))
  }

  claim (result.status == :broken) == not result.problems.is_empty()

  // Nobody is taken to have passed a closure, until a day after they should have arrived.
  claim every leg in @route.legs {
    every id: Int {
      if has_each_link_once(passages) and @is_recent(now) and is_closed(leg, id, passages) {
        result.status == :broken
      }
    }
  }

  // Its problems name just the closures that are in force on its legs, until a day after it.
  claim every link_id: Int {
    every id: Int {
      if has_each_link_once(passages) {
        result.problems.has(Problem { link_id, cause: :closure(Notice { id }) })
          == any leg in @route.legs {
            leg.link_id == link_id and @is_recent(now) and is_closed(leg, id, passages)
          }
      }
    }
  }

  // A broken trip's alternative is the route that `Trip.alternative` finds. No other trip has one.
  claim if result.status == :broken and @alternative(passages, now) is some(found) {
    result.alternative == found.itinerary()
  } else {
    result.alternative is none
  }

  if @is_finished(passages, now) {
    return Outlook { status: :finished, problems: [], alternative: none }
  }

  this_minute = minutes.round_down(now)
  var problems = List<Problem>()
  for at, leg in @route.legs {
    invariant if problems.is_empty() {
      every done in @route.legs[..at] {
        done.end <= this_minute or planner.is_safe(done, @limits, passages)
      }
    }

    found = if leg.end > this_minute {
      causes(leg, @limits, passages)
    } else {
      @holds_on(leg, passages, now)
    }

    problems.append(found.map(cause => Problem { link_id: leg.link_id, cause }))
  }

  if problems.is_empty() {
    return Outlook { status: :on_track, problems, alternative: none }
  }

  alternative = @alternative(passages, now).map(found => found.itinerary())
  Outlook { status: :broken, problems, alternative }
}

// Whether this is the next whole minute, or the trip's departure if that's later.
spec fn Trip.can_first_leave_at(self, minute: Int, now: Moment) -> Bool {
  minute == max(@route.departure, (now.micros() + 59_999_999).floor_div(60_000_000))
}

// Where and when someone sets off on another way, if they've kept to the plan as far as closures
// let them.
spec fn Trip.resumes_at(self, passages: [Passage], now: Moment, place: Int, minute: Int) -> Bool {
  legs = @route.legs
  is_soonest = @can_first_leave_at(minute, now)
  if @is_held(passages, now) {
    return is_soonest and any i in 0..legs.size {
      @is_first_held_at(i, passages, now) and place == legs[i].from_place
    }
  }

  if legs.is_empty() or not is_ahead(legs[legs.size - 1], now) {
    return place == @route.destination() and is_soonest
  }

  any i in 0..legs.size {
    is_ahead(legs[i], now)
      and (i == 0 or not is_ahead(legs[i - 1], now))
      and if minutes.micros(legs[i].start) < now.micros()
          and planner.is_safe(legs[i], @limits, passages) {
            place == legs[i].to_place and minute == legs[i].end
          } else {
            place == legs[i].from_place and is_soonest
          }
  }
}

// Whether a route finishes the trip within a day, by legs that are safe for the trip's own limits.
spec fn Trip.is_way_to_destination(self, way: Route, passages: [Passage]) -> Bool {
  way.destination() == @route.destination() and every leg in way.legs {
    planner.is_safe(leg, @limits, passages) and leg.end <= way.departure + 1440
  }
}

// Whether the traveler is partway along this leg, and can go on to its end.
spec fn Trip.is_crossing(self, leg: Leg, passages: [Passage], now: Moment) -> Bool {
  minutes.micros(leg.start) < now.micros()
    and is_ahead(leg, now)
    and planner.is_safe(leg, @limits, passages)
    and if has_each_link_once(passages) { not @is_held(passages, now) } else { true }
}

// Whether a route still has the leg that the traveler is on, so that a closure there would break
// it.
pub spec fn Trip.is_continued_by(self, way: Route, passages: [Passage], now: Moment) -> Bool {
  every leg in @route.legs {
    if has_each_link_once(passages) and @is_crossing(leg, passages, now) { way.legs.has(leg) }
  }
}

// Whether `offer` is what the trip's timing settles for, from `place`. It may leave from the next
// whole minute, or from the departure that was asked for if that's later.
pub spec fn Trip.is_offered_afresh(
  self,
  offer: Route?,
  place: Int,
  passages: [Passage],
  now: Moment,
) -> Bool {
  next_minute = (now.micros() + 59_999_999).floor_div(60_000_000)
  journey = Journey {
    origin: place,
    destination: @route.destination(),
    departure: max(@not_before else next_minute, next_minute),
    limits: @limits,
  }

  @timing is some(wanted) and wanted.settles_for(offer, journey, passages)
}

// Whether the traveler could take this route: it's safe, it's still to come, and it isn't too long.
spec fn Trip.could_take(self, way: Route, passages: [Passage], now: Moment) -> Bool {
  way.destination() == @route.destination()
    and (every leg in way.legs { planner.is_safe(leg, @limits, passages) })
    and now.micros() <= minutes.micros(way.departure)
    and (if @not_before is some(asked) { asked <= way.departure } else { true })
    and @timing is some(wanted)
    and way.arrival() - way.departure <= wanted.max_minutes
}

// Someone who hasn't set off is never kept out too long, or made late when they needn't be.
pub spec fn Trip.is_not_let_down_by(
  self,
  way: Route,
  said: Int?,
  passages: [Passage],
  now: Moment,
) -> Bool {
  if not @is_planned_afresh(said, now) { return true }
  @could_take(way, passages, now) and every other: Route {
    if @timing?.deadline is some(due)
        and other.origin == way.origin
        and @could_take(other, passages, now)
        and due - 1440 <= other.departure
        and other.arrival() <= due {
      way.arrival() <= due
    }
  }
}

// Returns the best route for the rest of the trip, within the same limits.
pub fn Trip.alternative(self, passages: [Passage], now: Moment) -> Route? {
  claim if result is some(found) { @is_way_to_destination(found, passages) }
  claim if result is some(found) { @is_not_let_down_by(found, none, passages, now) }

  spec is_afresh = @is_planned_afresh(none, now)
  claim if is_afresh { @is_offered_afresh(result, @route.origin, passages, now) }
  claim if not is_afresh and result is some(found) and has_each_link_once(passages) {
    @resumes_at(passages, now, found.origin, found.departure)
  }

  // It's found whenever there's one, and none arrives sooner.
  claim every other: Route {
    if not is_afresh
        and has_each_link_once(passages)
        and @resumes_at(passages, now, other.origin, other.departure)
        and @is_way_to_destination(other, passages) {
      result is some(found) and found.arrival() <= other.arrival()
    }
  }

  // Nobody is told to leave in the past, or sooner than planned unless they gave a timing.
  claim if result is some(found) {
    minutes.micros(found.departure) >= now.micros()
      and (is_afresh or found.departure >= @route.departure)
  }

  // Someone who hasn't left yet starts where they meant to, and unless they gave a timing, when.
  claim if result is some(found) and now.micros() <= minutes.micros(@route.departure) {
    found.origin == @route.origin and (is_afresh or found.departure == @route.departure)
  }

  if @timing_in_force(none, now) is some(wanted) {
    return wanted.best_or_least_late(passages, @journey_afresh(@route.origin, now))
  }

  (origin, departure) = @next_stop(passages, now)
  @best_route_from(origin, departure, passages)
}

// Whether a route finishes the trip from `place`, and leaves as soon as the traveler may, unless
// their timing says when.
pub spec fn Trip.is_way_from_place(
  self,
  way: Route,
  place: Int,
  passages: [Passage],
  now: Moment,
) -> Bool {
  way.origin == place
    and (@is_planned_afresh(place, now) or @can_first_leave_at(way.departure, now))
    and @is_way_to_destination(way, passages)
}

// Returns the best route for a traveler who says that they're at `place`.
pub fn Trip.route_from_place(self, place: Int, passages: [Passage], now: Moment) -> Route? {
  claim if result is some(found) { @is_way_from_place(found, place, passages, now) }
  claim if result is some(found) { @is_not_let_down_by(found, place, passages, now) }
  claim if @is_planned_afresh(place, now) { @is_offered_afresh(result, place, passages, now) }

  // It's found whenever there's one, and none arrives sooner.
  claim every other: Route {
    if not @is_planned_afresh(place, now) and @is_way_from_place(other, place, passages, now) {
      result is some(found) and found.arrival() <= other.arrival()
    }
  }

  if @timing_in_force(place, now) is some(wanted) {
    return wanted.best_or_least_late(passages, @journey_afresh(place, now))
  }

  @best_route_from(place, @soonest_departure(now), passages)
}

// This goes by the departure that was asked for, and not by the saved route's.
fn Trip.journey_afresh(self, origin: Int, now: Moment) -> Journey {
  next_minute = minutes.round_up(now)
  departure = if @not_before is some(asked) { max(asked, next_minute) } else { next_minute }
  Journey { origin, destination: @route.destination(), departure, limits: @limits }
}

fn Trip.best_route_from(self, origin: Int, departure: Minute, passages: [Passage]) -> Route? {
  destination = @route.destination()
  planner.find_route(passages, Journey { origin, destination, departure, limits: @limits })
}

fn Trip.soonest_departure(self, now: Moment) -> Minute {
  max(@route.departure, minutes.round_up(now))
}

// Whether `way` is `alternative`, with nothing in front but a leg that the traveler is crossing.
pub spec fn Trip.joins(
  self,
  way: Route,
  alternative: Route,
  passages: [Passage],
  now: Moment,
) -> Bool {
  way == alternative or any leg in @route.legs {
    @is_crossing(leg, passages, now)
      and way.origin == leg.from_place
      and way.departure == leg.start
      and way.legs == [leg] + alternative.legs
  }
}

// Returns the route to save for a traveler who takes the alternative.
pub fn Trip.route_by_alternative(self, passages: [Passage], now: Moment) -> Route? {
  claim if result is some(way) { @is_continued_by(way, passages, now) }
  claim if result is some(way) { @is_not_let_down_by(way, none, passages, now) }
  claim if @alternative(passages, now) is some(found) {
    result is some(way) and @joins(way, found, passages, now)
  } else {
    result is none
  }

  found = try @alternative(passages, now)
  leg = @leg_to_finish(passages, now) else return found
  Route { origin: leg.from_place, departure: leg.start, legs: [leg] + found.legs }
}

// Someone who's on a link goes on to its end, unless it's out of use or they're held before it.
fn Trip.leg_to_finish(self, passages: [Passage], now: Moment) -> Leg? {
  claim if result is some(leg) { @route.legs.has(leg) and @is_crossing(leg, passages, now) }
  claim every leg in @route.legs {
    if has_each_link_once(passages) and @is_crossing(leg, passages, now) { result == leg }
  }

  proof route.legs_are_in_order(@route)
  if @held_leg(passages, now) is not none { return none }
  leg = try @next_leg(now)
  is_on_it = leg.start < minutes.round_up(now)
  if is_on_it and causes(leg, @limits, passages).is_empty() { leg } else { none }
}

// The first leg whose minutes haven't passed.
fn Trip.next_leg(self, now: Moment) -> read Leg? {
  @route.legs.first_where(leg => leg.end > minutes.round_down(now))
}

// The first leg whose minutes have passed, but which a closure may have kept the traveler from.
fn Trip.held_leg(self, passages: [Passage], now: Moment) -> read Leg? {
  claim if result is not none { minutes.micros(@route.departure) < now.micros() }
  claim if has_each_link_once(passages) { (result is not none) == @is_held(passages, now) }
  claim if has_each_link_once(passages) and result is some(leg) {
    any i in 0..@route.legs.size {
      @route.legs[i] == leg and @is_first_held_at(i, passages, now)
    }
  }

  proof route.legs_are_in_order(@route)
  @route.legs.first_where(leg => not @holds_on(leg, passages, now).is_empty())
}

// The closures that hold the traveler at a leg whose minutes have passed. Nothing else does.
fn Trip.holds_on(self, leg: Leg, passages: [Passage], now: Moment) -> List<Cause> {
  proved require leg.start < leg.end
  claim if is_ahead(leg, now) { result.is_empty() }
  claim if has_each_link_once(passages) {
    result.is_empty() == not @is_held_at(leg, passages, now) and every id: Int {
      result.has(:closure(Notice { id }))
        == (not is_ahead(leg, now) and @is_recent(now) and is_closed(leg, id, passages))
    }
  }

  if not (leg.end <= minutes.round_down(now) < @route.arrival() + max_hold_minutes) { return [] }
  used = passages.first_where(each => each.link_id == leg.link_id) else return []
  used.closures_during(leg)
}

// Where and when the traveler can next change course.
fn Trip.next_stop(self, passages: [Passage], now: Moment) -> (Int, Minute) {
  claim every place: Int {
    every minute: Int {
      if has_each_link_once(passages) {
        @resumes_at(passages, now, place, minute) == (result == (place, minute))
      }
    }
  }

  proof route.legs_are_in_order(@route)
  if @leg_to_finish(passages, now) is some(leg) { return (leg.to_place, leg.end) }
  next = @held_leg(passages, now) else @next_leg(now)
  (next?.from_place else @route.destination(), @soonest_departure(now))
}

fn causes(leg: Leg, limits: Limits, passages: [Passage]) -> List<Cause> {
  proved require leg.start < leg.end
  claim if result.is_empty() { planner.is_safe(leg, limits, passages) }
  claim if has_each_link_once(passages) {
    result.is_empty() == planner.is_safe(leg, limits, passages) and every id: Int {
      result.has(:closure(Notice { id })) == is_closed(leg, id, passages)
    }
  }

  used = passages.first_where(each => each.link_id == leg.link_id) else return [:link_removed]
  used.objections_to(leg, limits)
}
