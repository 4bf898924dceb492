// How late a route is for the trip's deadline.
part of trip

pub fn Trip.arrives_by(self) -> Moment? { minutes.moment(try @timing?.deadline) }

// Whether `shown` is 0 for a route that's on time, and otherwise its minutes past the deadline.
pub spec fn Trip.tells_lateness(self, shown: Int?, way: Itinerary) -> Bool {
  due = @timing?.deadline else return shown is none
  late = shown else return false
  late >= 0
    and way.arrives_at.micros() <= minutes.micros(due + late)
    and (late == 0 or way.arrives_at.micros() > minutes.micros(due + late - 1))
}

// Returns none if the trip has no deadline.
pub fn Trip.late_minutes(self, way: Itinerary) -> Int? {
  claim @tells_lateness(result, way)

  max(minutes.round_up(way.arrives_at) - (try @timing?.deadline), 0)
}
