// The links by which a traveler is taken to have come from home, without their times.
import json { Json }
import ./route { Route }

pub data Step { link_id: Int, from_place: Int, to_place: Int }

pub data WayOut { home: Int, steps: List<Step> = [] }
pub WayOut is Json

pub fn WayOut.end(self) -> Int { @steps.last()?.to_place else @home }

// Whether step `at` is the one that first brings the traveler to `place`. They start out at home,
// so none does that for home.
pub spec fn WayOut.first_reaches(self, place: Int, at: Int) -> Bool {
  place != @home
    and 0 <= at < @steps.size
    and @steps[at].to_place == place
    and every before in 0..at { @steps[before].to_place != place }
}

pub spec fn WayOut.first_came_by(self, step: Step) -> Bool {
  any at in 0..@steps.size { @steps[at] == step and @first_reaches(step.to_place, at) }
}

pub fn WayOut.is_first_visit(self, step: Step) -> Bool {
  claim result == @first_came_by(step)

  step.to_place != @home and @steps.first_where(each => each.to_place == step.to_place) == step
}

// Returns the part up to the first step that leads to `place`, or none if no step does.
pub fn WayOut.as_far_as(self, place: Int) -> WayOut? {
  at = try @steps.find_where(step => step.to_place == place)
  WayOut { home: @home, steps: @steps[..at + 1] }
}

// Whether it's just the steps `earlier`, and then the legs of `way`.
pub spec fn WayOut.consists_of(self, earlier: [Step], way: Route) -> Bool {
  @steps.size == earlier.size + way.legs.size
    and (every i, step in earlier { @steps[i] == step })
    and every i, leg in way.legs {
      step = @steps[earlier.size + i]
      (step.link_id, step.from_place, step.to_place) == (leg.link_id, leg.from_place, leg.to_place)
    }
}

// Returns none if `way` doesn't start where this ends.
pub fn WayOut.followed_by(self, way: Route) -> WayOut? {
  if way.origin != @end() { return none }
  added = way.legs.map(leg => {
    Step { link_id: leg.link_id, from_place: leg.from_place, to_place: leg.to_place }
  })

  WayOut { home: @home, steps: @steps + added }
}
