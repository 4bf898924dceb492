// A route, and the itinerary that a traveler is given for it.
import json { Json }
import ./minutes { Minute, Span }

// The traveler is on the link from `start` up to `end`. Any time before `start` is spent waiting
// at `from_place`.
pub data Leg {
  link_id: Int,
  link_name: Text,
  from_place: Int,
  to_place: Int,
  start: Minute,
  end: Minute,
}

pub fn Leg.span(self) -> Span { Span { start: @start, end: @end } }

pub fn Leg.follows(self, place: Int, ready: Minute) -> Bool {
  @from_place == place and ready <= @start < @end
}

pub spec fn Leg.leaves_within(self, place: Int, window: Span) -> Bool {
  @from_place == place and window.start <= @start < @end <= window.end
}

// Each leg starts where the one before it ended, and no earlier.
pub data Route { origin: Int, departure: Minute, legs: List<Leg> }
  where legs.is_empty() or legs[0].follows(origin, departure),
    every i in 1..legs.size { legs[i].follows(legs[i - 1].to_place, legs[i - 1].end) }

pub proof fn legs_are_in_order(route: Route) {
  claim every leg in route.legs { route.departure <= leg.start < leg.end }
  claim every j in 0..route.legs.size {
    every i in 0..j { route.legs[i].end <= route.legs[j].start }
  }
}

pub spec fn Route.visits_no_place_twice(self) -> Bool {
  every j, leg in @legs {
    leg.to_place != @origin and every i in 0..j { @legs[i].to_place != leg.to_place }
  }
}

pub fn Route.destination(self) -> Int {
  claim result == if @legs.is_empty() { @origin } else { @legs[@legs.size - 1].to_place }

  @legs.last()?.to_place else @origin
}

pub fn Route.arrival(self) -> Minute {
  claim result == if @legs.is_empty() { @departure } else { @legs[@legs.size - 1].end }

  @legs.last()?.end else @departure
}

pub data Itinerary is Json {
  from_place: Int,
  to_place: Int,
  departs_at: Moment,
  arrives_at: Moment,
  total_minutes: Int,
  travel_minutes: Int,
  wait_minutes: Int,
  legs: List<ItineraryLeg>,
}

pub data ItineraryLeg {
  link_id: Int,
  link_name: Text,
  from_place: Int,
  to_place: Int,
  wait_minutes: Int,
  starts_at: Moment,
  travel_minutes: Int,
  ends_at: Moment,
}

spec fn ItineraryLeg.shows(self, leg: Leg) -> Bool {
  @link_id == leg.link_id
    and @link_name == leg.link_name
    and @from_place == leg.from_place
    and @to_place == leg.to_place
    and @starts_at.micros() == minutes.micros(leg.start)
    and @ends_at.micros() == minutes.micros(leg.end)
    and @travel_minutes == leg.end - leg.start
}

spec fn ItineraryLeg.waits_from(self, ready: Moment) -> Bool {
  @starts_at.micros() - ready.micros() == minutes.micros(@wait_minutes)
}

pub fn Route.itinerary(self) -> Itinerary {
  // The minutes add up, and the total is the time between the stated departure and arrival.
  claim result.travel_minutes + result.wait_minutes == result.total_minutes
  claim result.travel_minutes == result.legs.sum(leg => leg.travel_minutes)
  claim result.wait_minutes == result.legs.sum(leg => leg.wait_minutes)
  claim result.arrives_at.micros() - result.departs_at.micros()
    == minutes.micros(result.total_minutes)

  // No negative minutes make the sum come out, and the legs are the ones that were planned.
  claim every leg in result.legs { leg.wait_minutes >= 0 and leg.travel_minutes >= 1 }
  claim result.legs.size == @legs.size
  claim every i in 0..@legs.size { result.legs[i].shows(@legs[i]) }

  // It leaves where and when the route does, and arrives as its last leg ends.
  claim result.from_place == @origin and result.departs_at.micros() == minutes.micros(@departure)
  claim if result.legs.last() is some(last) {
    result.to_place == last.to_place and result.arrives_at == last.ends_at
  } else {
    result.to_place == result.from_place and result.arrives_at == result.departs_at
  }

  // A leg's wait is the time from the end of the leg before it, or the departure, to its start.
  claim every i, leg in result.legs {
    leg.waits_from(if i == 0 { result.departs_at } else { result.legs[i - 1].ends_at })
  }

  var legs = List<ItineraryLeg>(), ready = @departure
  for at, leg in @legs {
    invariant ready == if at == 0 { @departure } else { @legs[at - 1].end }
    invariant legs.sum(done => done.travel_minutes) + legs.sum(done => done.wait_minutes)
      == ready - @departure

    legs.push(ItineraryLeg {
      link_id: leg.link_id,
      link_name: leg.link_name,
      from_place: leg.from_place,
      to_place: leg.to_place,
      wait_minutes: leg.start - ready,
      starts_at: minutes.moment(leg.start),
      travel_minutes: leg.end - leg.start,
      ends_at: minutes.moment(leg.end),
    })

    ready = leg.end
  }

  Itinerary {
    from_place: @origin,
    to_place: @destination(),
    departs_at: minutes.moment(@departure),
    arrives_at: minutes.moment(@arrival()),
    total_minutes: @arrival() - @departure,
    travel_minutes: legs.sum(leg => leg.travel_minutes),
    wait_minutes: legs.sum(leg => leg.wait_minutes),
    legs,
  }
}
