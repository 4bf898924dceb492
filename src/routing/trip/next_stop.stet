// Where a traveler is taken to be, and so where and when another route can start.
part of trip

// Whether this is the next whole minute, or the trip's departure if that's later.
spec fn Trip.can_first_leave_at(self, minute: Int, now: Moment) -> Bool {
  minute == max(@route.departure, minutes.first_not_before(now))
}

fn Trip.soonest_departure(self, now: Moment) -> Minute {
  max(@route.departure, minutes.round_up(now))
}

// The first leg whose minutes haven't passed.
fn Trip.next_leg(self, now: Moment) -> read Leg? {
  @route.legs.first_where(leg => leg.end > minutes.round_down(now))
}

// Whether the traveler is partway along this leg, and can go on to its end.
spec fn Trip.is_crossing(self, leg: Leg, passages: [Passage], now: Moment) -> Bool {
  minutes.micros(leg.start) < now.micros()
    and is_ahead(leg, now)
    and planner.is_safe(leg, @limits, passages)
    and if has_each_link_once(passages) { not @is_held(passages, now) } else { true }
}

// Someone who's on a link goes on to its end, unless it's out of use or they're held before it.
fn Trip.leg_to_finish(self, passages: [Passage], now: Moment) -> Leg? {
  claim if result is some(leg) { @route.legs.has(leg) and @is_crossing(leg, passages, now) }
  claim every leg in @route.legs {
    if has_each_link_once(passages) and @is_crossing(leg, passages, now) { result == leg }
  }

  proof route.legs_are_in_order(@route)
  if @held_leg(passages, now) is not none { return none }
  leg = try @next_leg(now)
  is_on_it = leg.start < minutes.round_up(now)
  if is_on_it and causes(leg, @limits, passages).is_empty() { leg } else { none }
}

// Where and when someone sets off on another way, if they've kept to the plan as far as closures
// let them.
spec fn Trip.resumes_at(self, passages: [Passage], now: Moment, place: Int, minute: Int) -> Bool {
  legs = @route.legs
  is_soonest = @can_first_leave_at(minute, now)
  if @is_held(passages, now) {
    return is_soonest and any i in 0..legs.size {
      @is_first_held_at(i, passages, now) and place == legs[i].from_place
    }
  }

  if legs.is_empty() or not is_ahead(legs[legs.size - 1], now) {
    return place == @route.destination() and is_soonest
  }

  any i in 0..legs.size {
    is_ahead(legs[i], now)
      and (i == 0 or not is_ahead(legs[i - 1], now))
      and if minutes.micros(legs[i].start) < now.micros()
          and planner.is_safe(legs[i], @limits, passages) {
            place == legs[i].to_place and minute == legs[i].end
          } else {
            place == legs[i].from_place and is_soonest
          }
  }
}

// Where and when the traveler can next change course.
fn Trip.next_stop(self, passages: [Passage], now: Moment) -> (Int, Minute) {
  claim every place: Int {
    every minute: Int {
      if has_each_link_once(passages) {
        @resumes_at(passages, now, place, minute) == (result == (place, minute))
      }
    }
  }

  proof route.legs_are_in_order(@route)
  if @leg_to_finish(passages, now) is some(leg) { return (leg.to_place, leg.end) }
  next = @held_leg(passages, now) else @next_leg(now)
  (next?.from_place else @route.destination(), @soonest_departure(now))
}
