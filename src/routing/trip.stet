// Checks a saved route against what's known now, and finds another if it no longer works.
import json { Json }
import ./minutes { Minute }
import ./network { Limits }
import ./passage { Cause, Notice, Passage }
import ./planner { Journey }
import ./route { Itinerary, Leg, Route }

pub data Trip { route: Route, limits: Limits }

pub type Status = on_track | broken | finished

pub data Problem { link_id: Int, cause: Cause }

pub data Outlook { status: Status, problems: List<Problem>, alternative: Itinerary? }
pub Outlook is Json { writes_null = true }

spec fn is_ahead(leg: Leg, now: Moment) -> Bool { now.micros() < minutes.micros(leg.end) }

// The database's key makes this true of the passages that the server reads.
spec fn has_each_link_once(passages: [Passage]) -> Bool {
  every j in 0..passages.size {
    every i in 0..j { passages[i].link_id != passages[j].link_id }
  }
}

spec fn is_closed(leg: Leg, closure_id: Int, passages: [Passage]) -> Bool {
  any passage in passages { passage.is_closed_for(leg, closure_id) }
}

pub fn Trip.is_finished(self, now: Moment) -> Bool {
  claim result
    == (minutes.micros(@route.departure) <= now.micros()
      and every leg in @route.legs { not is_ahead(leg, now) })

  @route.arrival() <= minutes.round_down(now)
}

pub fn Trip.outlook(self, passages: [Passage], now: Moment) -> Outlook {
  claim (result.status == :finished) == @is_finished(now)

  // A trip is always called broken if a leg that's still ahead is unsafe, and never otherwise.
  spec is_sound = every leg in @route.legs {
    if is_ahead(leg, now) { planner.is_safe(leg, @limits, passages) }
  }

  claim if result.status != :broken { is_sound }
  claim if result.status == :broken and has_each_link_once(passages) { not is_sound }
  claim (result.status == :broken) == not result.problems.is_empty()

  // Its problems name just the closures that are in force on a leg that's still ahead.
  claim every link_id: Int {
    every id: Int {
      if has_each_link_once(passages) {
        result.problems.has(Problem { link_id, cause: :closure(Notice { id }) })
          == any leg in @route.legs {
            leg.link_id == link_id and is_ahead(leg, now) and is_closed(leg, id, passages)
          }
      }
    }
  }

  // Any alternative is the route that `replanned` vouches for.
  claim if result.alternative is some(offered) {
    @replanned(passages, now) is some(found) and offered == found.itinerary()
  }

  if @is_finished(now) {
    return Outlook { status: :finished, problems: [], alternative: none }
  }

  this_minute = minutes.round_down(now)
  var problems = List<Problem>()
  for at, leg in @route.legs {
    invariant if problems.is_empty() {
      every done in @route.legs[..at] {
        done.end <= this_minute or planner.is_safe(done, @limits, passages)
      }
    }

    if leg.end <= this_minute { continue }
    problems.append(causes(leg, @limits, passages)
      .map(cause => Problem { link_id: leg.link_id, cause }))
  }

  if problems.is_empty() {
    return Outlook { status: :on_track, problems, alternative: none }
  }

  alternative = @replanned(passages, now).map(found => found.itinerary())
  Outlook { status: :broken, problems, alternative }
}

// Returns the best route for the rest of the trip, within the same limits.
pub fn Trip.replanned(self, passages: [Passage], now: Moment) -> Route? {
  claim if result is some(found) {
    found.destination() == @route.destination()
      and minutes.micros(found.departure) >= now.micros()
      and every leg in found.legs { planner.is_safe(leg, @limits, passages) }
  }

  (origin, departure) = @next_stop(passages, now)
  destination = @route.destination()
  planner.find_route(passages, Journey { origin, destination, departure, limits: @limits })
}

// Where and when the traveler can next change course, if they've kept to the plan so far. Someone
// who's on a link goes on to its end, unless that's the link that's out of use.
fn Trip.next_stop(self, passages: [Passage], now: Moment) -> (Int, Minute) {
  ready = max(@route.departure, minutes.round_up(now))
  leg = @route.legs.first_where(each => each.end > minutes.round_down(now))
    else return (@route.destination(), ready)

  if leg.start < ready and causes(leg, @limits, passages).is_empty() {
    (leg.to_place, leg.end)
  } else {
    (leg.from_place, ready)
  }
}

fn causes(leg: Leg, limits: Limits, passages: [Passage]) -> List<Cause> {
  proved require leg.start < leg.end
  claim if result.is_empty() { planner.is_safe(leg, limits, passages) }
  claim if has_each_link_once(passages) {
    result.is_empty() == planner.is_safe(leg, limits, passages) and every id: Int {
      result.has(:closure(Notice { id })) == is_closed(leg, id, passages)
    }
  }

  used = passages.first_where(each => each.link_id == leg.link_id) else return [:link_removed]
  used.objections_to(leg, limits)
}
