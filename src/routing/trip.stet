// Checks a saved route against what's known now, and finds another if it no longer works.
import json { Json }
import ./minutes { Minute }
import ./network { Limits }
import ./passage { Cause, Passage }
import ./planner { Journey }
import ./route { Itinerary, Leg, Route }

pub data Trip { route: Route, limits: Limits }

pub type Status = on_track | broken | finished

pub data Problem { link_id: Int, cause: Cause }

pub data Outlook { status: Status, problems: List<Problem>, alternative: Itinerary? }
pub Outlook is Json { writes_null = true }

pub fn Trip.is_finished(self, now: Moment) -> Bool { @route.arrival() <= minutes.round_down(now) }

pub fn Trip.outlook(self, passages: [Passage], now: Moment) -> Outlook {
  // A trip is never called on track if a leg that's still ahead is unsafe.
  claim if result.status == :on_track {
    every leg in @route.legs {
      if now.micros() < minutes.micros(leg.end) { planner.is_safe(leg, @limits, passages) }
    }
  }

  // Any alternative is the route that `replanned` vouches for.
  claim if result.alternative is some(offered) {
    @replanned(passages, now) is some(found) and offered == found.itinerary()
  }

  if @is_finished(now) {
    return Outlook { status: :finished, problems: [], alternative: none }
  }

  this_minute = minutes.round_down(now)
  var problems = List<Problem>()
  for at, leg in @route.legs {
    invariant if problems.is_empty() {
      every done in @route.legs[..at] {
        done.end <= this_minute or planner.is_safe(done, @limits, passages)
      }
    }

    if leg.end <= this_minute { continue }
    problems.append(causes(leg, @limits, passages)
      .map(cause => Problem { link_id: leg.link_id, cause }))
  }

  if problems.is_empty() {
    return Outlook { status: :on_track, problems, alternative: none }
  }

  alternative = @replanned(passages, now).map(found => found.itinerary())
  Outlook { status: :broken, problems, alternative }
}

// Returns the best route for the rest of the trip, within the same limits.
pub fn Trip.replanned(self, passages: [Passage], now: Moment) -> Route? {
  claim if result is some(found) {
    found.destination() == @route.destination()
      and minutes.micros(found.departure) >= now.micros()
      and every leg in found.legs { planner.is_safe(leg, @limits, passages) }
  }

  (origin, departure) = @next_stop(passages, now)
  destination = @route.destination()
  planner.find_route(passages, Journey { origin, destination, departure, limits: @limits })
}

// Where and when the traveler can next change course, if they've kept to the plan so far. Someone
// who's on a link goes on to its end, unless that's the link that's out of use.
fn Trip.next_stop(self, passages: [Passage], now: Moment) -> (Int, Minute) {
  ready = max(@route.departure, minutes.round_up(now))
  leg = @route.legs.first_where(each => each.end > minutes.round_down(now))
    else return (@route.destination(), ready)

  if leg.start < ready and causes(leg, @limits, passages).is_empty() {
    (leg.to_place, leg.end)
  } else {
    (leg.from_place, ready)
  }
}

fn causes(leg: Leg, limits: Limits, passages: [Passage]) -> List<Cause> {
  claim if result.is_empty() { planner.is_safe(leg, limits, passages) }

  used = passages.first_where(each => each.link_id == leg.link_id) else return [:link_removed]
  used.objections_to(leg, limits)
}
