// Whether a trip is on track, broken or finished, and what's wrong with it.
part of trip

pub type Status = on_track | broken | finished

pub data Problem { link_id: Int, cause: Cause }

pub data Outlook { status: Status, problems: List<Problem>, alternative: Itinerary? }
pub Outlook is Json { writes_null = true }

pub fn Trip.is_finished(self, passages: [Passage], now: Moment) -> Bool {
  spec has_passed = minutes.micros(@route.departure) <= now.micros()
    and every leg in @route.legs { not is_ahead(leg, now) }

  claim if result { has_passed }
  claim if has_each_link_once(passages) { result == (has_passed and not @is_held(passages, now)) }

  @route.arrival() <= minutes.round_down(now) and @held_leg(passages, now) is none
}

pub fn Trip.outlook(self, passages: [Passage], now: Moment) -> Outlook {
  claim (result.status == :finished) == @is_finished(passages, now)

  // A trip is broken just when a leg that's still ahead is unsafe, or a closure holds the traveler.
  spec is_sound = every leg in @route.legs {
    if is_ahead(leg, now) { planner.is_safe(leg, @limits, passages) }
  }

  claim if result.status != :broken { is_sound }
  claim if has_each_link_once(passages) {
    (result.status == :broken) == (not is_sound or @is_held(passages, now))
  }

  claim (result.status == :broken) == not result.problems.is_empty()

  // Nobody is taken to have passed a closure, until a day after they should have arrived.
  claim every leg in @route.legs {
    every id: Int {
      if has_each_link_once(passages) and @is_recent(now) and is_closed(leg, id, passages) {
        result.status == :broken
      }
    }
  }

  // Its problems name just the closures that are in force on its legs, until a day after it.
  claim every link_id: Int {
    every id: Int {
      if has_each_link_once(passages) {
        result.problems.has(Problem { link_id, cause: :closure(Notice { id }) })
          == any leg in @route.legs {
            leg.link_id == link_id and @is_recent(now) and is_closed(leg, id, passages)
          }
      }
    }
  }

  // A broken trip's alternative is the route that `Trip.alternative` finds. No other trip has one.
  claim if result.status == :broken and @alternative(passages, now) is some(found) {
    result.alternative == found.itinerary()
  } else {
    result.alternative is none
  }

  if @is_finished(passages, now) {
    return Outlook { status: :finished, problems: [], alternative: none }
  }

  this_minute = minutes.round_down(now)
  var problems = List<Problem>()
  for at, leg in @route.legs {
    invariant if problems.is_empty() {
      every done in @route.legs[..at] {
        done.end <= this_minute or planner.is_safe(done, @limits, passages)
      }
    }

    found = if leg.end > this_minute {
      causes(leg, @limits, passages)
    } else {
      @holds_on(leg, passages, now)
    }

    problems.append(found.map(cause => Problem { link_id: leg.link_id, cause }))
  }

  if problems.is_empty() {
    return Outlook { status: :on_track, problems, alternative: none }
  }

  alternative = @alternative(passages, now).map(found => found.itinerary())
  Outlook { status: :broken, problems, alternative }
}

fn causes(leg: Leg, limits: Limits, passages: [Passage]) -> List<Cause> {
  proved require leg.start < leg.end
  claim if result.is_empty() { planner.is_safe(leg, limits, passages) }
  claim if has_each_link_once(passages) {
    result.is_empty() == planner.is_safe(leg, limits, passages) and every id: Int {
      result.has(:closure(Notice { id })) == is_closed(leg, id, passages)
    }
  }

  used = passages.first_where(each => each.link_id == leg.link_id) else return [:link_removed]
  used.objections_to(leg, limits)
}
