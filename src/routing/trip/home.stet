// Whether a trip has begun, where its home is, and how a replan keeps its way out.
part of trip

// How far the traveler had got when the trip's route was saved. A trip also begins as that route's
// departure passes, so ask `has_begun` about the present.
pub type Progress =
  | not_begun
  | begun_at_home               // They had set off, but the route starts at home.
  | on_the_way_out(WayOut)      // They came by these steps, which end where the route starts.
  | off_the_way_out(home: Int)  // It isn't known how they got to where the route starts.

// A replan may save a route that leaves in a moment, so its departure alone doesn't tell.
pub fn Trip.has_begun(self, now: Moment) -> Bool {
  claim result == (@progress is not :not_begun or minutes.micros(@route.departure) < now.micros())

  @progress is not :not_begun or @route.departure < minutes.round_up(now)
}

pub fn Trip.home(self) -> Int {
  match @progress {
    :not_begun | :begun_at_home => @route.origin
    :on_the_way_out(kept) => kept.home
    :off_the_way_out(home) => home
  }
}

// Returns none if it isn't known how the traveler got to the start of their route.
pub fn Trip.way_out(self) -> WayOut? {
  claim if result is some(out) { out.home == @home() and out.end() == @route.destination() }
  claim if @progress is :not_begun | :begun_at_home {
    result is some(out) and out.home == @route.origin and out.consists_of([], @route)
  }

  match @progress {
    :not_begun | :begun_at_home => WayOut { home: @route.origin }.followed_by(@route)
    :on_the_way_out(kept) => kept.followed_by(@route)
    :off_the_way_out(_) => none
  }
}

// Returns the trip as it is once a replan has saved `way`. `is_out` is whether the traveler has
// set off by then.
pub fn Trip.with_route(self, way: Route, is_out: Bool) -> Trip {
  claim result.route == way
  claim result.home() == if is_out { @home() } else { way.origin }

  // The way out is kept as far as it first reaches the new route, and is lost if it never does.
  claim if result.way_out() returns after {
    if way.origin == result.home() {
      after is some(out) and out.consists_of([], way)
    } else if @way_out() is some(before) and before.steps.any(step => step.to_place == way.origin) {
      after is some(out) and any at in 0..before.steps.size {
        before.first_reaches(way.origin, at) and out.consists_of(before.steps[..at + 1], way)
      }
    } else {
      after is none
    }
  }

  progress: Progress = if not is_out {
    :not_begun
  } else if way.origin == @home() {
    :begun_at_home
  } else if @way_out()?.as_far_as(way.origin) is some(kept) {
    :on_the_way_out(kept)
  } else {
    :off_the_way_out(@home())
  }

  Trip { ..self, route: way, progress }
}
