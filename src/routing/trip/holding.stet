// A closure on a leg whose minutes have passed holds the traveler at the start of that leg.
part of trip

// How long after a trip's planned arrival a closure can still hold its traveler. `is_recent` spells
// it out as 1440 on purpose, so that a slip here fails a proof.
pub const max_hold_minutes = 24 * 60

spec fn is_closed(leg: Leg, closure_id: Int, passages: [Passage]) -> Bool {
  any passage in passages { passage.is_closed_for(leg, closure_id) }
}

// Whether it's not yet a day since the trip should have arrived.
spec fn Trip.is_recent(self, now: Moment) -> Bool {
  now.micros() < minutes.micros(@route.arrival() + 1440)
}

// Whether this leg's minutes have passed, but a closure may have kept the traveler from making it.
spec fn Trip.is_held_at(self, leg: Leg, passages: [Passage], now: Moment) -> Bool {
  not is_ahead(leg, now)
    and @is_recent(now)
    and any passage in passages { passage.is_closed_during(leg) }
}

// The closures that hold the traveler at a leg whose minutes have passed. Nothing else does.
fn Trip.holds_on(self, leg: Leg, passages: [Passage], now: Moment) -> List<Cause> {
  proved require leg.start < leg.end
  claim if is_ahead(leg, now) { result.is_empty() }
  claim if has_each_link_once(passages) {
    result.is_empty() == not @is_held_at(leg, passages, now) and every id: Int {
      result.has(:closure(Notice { id }))
        == (not is_ahead(leg, now) and @is_recent(now) and is_closed(leg, id, passages))
    }
  }

  if not (leg.end <= minutes.round_down(now) < @route.arrival() + max_hold_minutes) { return [] }
  used = passages.first_where(each => each.link_id == leg.link_id) else return []
  used.closures_during(leg)
}

spec fn Trip.is_held(self, passages: [Passage], now: Moment) -> Bool {
  any leg in @route.legs { @is_held_at(leg, passages, now) }
}

spec fn Trip.is_first_held_at(self, index: Int, passages: [Passage], now: Moment) -> Bool {
  0 <= index < @route.legs.size
    and @is_held_at(@route.legs[index], passages, now)
    and every before in 0..index { not @is_held_at(@route.legs[before], passages, now) }
}

// The first leg whose minutes have passed, but which a closure may have kept the traveler from.
fn Trip.held_leg(self, passages: [Passage], now: Moment) -> read Leg? {
  claim if result is not none { minutes.micros(@route.departure) < now.micros() }
  claim if has_each_link_once(passages) { (result is not none) == @is_held(passages, now) }
  claim if has_each_link_once(passages) and result is some(leg) {
    any i in 0..@route.legs.size {
      @route.legs[i] == leg and @is_first_held_at(i, passages, now)
    }
  }

  proof route.legs_are_in_order(@route)
  @route.legs.first_where(leg => not @holds_on(leg, passages, now).is_empty())
}
