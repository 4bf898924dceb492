// What a traveler is shown of one of their own trips.
import format { Flat }
import json { Json }
import ./routing/minutes
import ./routing/network { Limits }
import ./routing/passage { Passage }
import ./routing/route { Itinerary }
import ./routing/timing { MaxMinutes }
import ./routing/trip { Outlook, Trip }

pub data NamedTrip { id: Int, name: Text, trip: Trip }

pub data TripView {
  id: Int,
  name: Text,
  limits: Limits,
  arrives_by: Moment?,
  max_minutes: MaxMinutes?,
  route: Itinerary,
  late_minutes: Int?,
  outlook: Flat<Outlook>,
  alternative_late_minutes: Int?,
}

pub TripView is Json { writes_null = true }

// Nothing about a trip's status is stored, so it's never out of date.
pub fn NamedTrip.view(self, passages: [Passage], now: Moment) -> TripView {
  claim result.limits == @trip.limits and result.route == @trip.route.itinerary()
  claim result.outlook.value == @trip.outlook(passages, now)

  // Neither route is shown without how late it is, by the deadline that's shown.
  claim @trip.tells_lateness(result.late_minutes, result.route)
  claim if result.outlook.value.alternative is some(way) {
    @trip.tells_lateness(result.alternative_late_minutes, way)
  } else {
    result.alternative_late_minutes is none
  }

  claim result.max_minutes == @trip.timing?.max_minutes
  claim if @trip.timing?.deadline is some(due) {
    result.arrives_by is some(shown) and shown.micros() == minutes.micros(due)
  } else {
    result.arrives_by is none
  }

  planned = @trip.route.itinerary()
  outlook = @trip.outlook(passages, now)
  late_minutes = @trip.late_minutes(planned)
  alternative_late_minutes = if outlook.alternative is some(way) {
    @trip.late_minutes(way)
  } else {
    none
  }

  TripView {
    id: @id,
    name: @name,
    limits: @trip.limits,
    arrives_by: @trip.arrives_by(),
    max_minutes: @trip.timing?.max_minutes,
    route: planned,
    late_minutes,
    outlook: Flat(outlook),
    alternative_late_minutes,
  }
}
