// The links by which a traveler is taken to have come from home, without their times.
import ./route { Route }

pub data Step { link_id: Int, from_place: Int, to_place: Int }

pub data WayOut { home: Int, steps: List<Step> = [] }

pub fn WayOut.of(way: Route) -> WayOut {
  steps = way.legs.map(leg => {
    Step { link_id: leg.link_id, from_place: leg.from_place, to_place: leg.to_place }
  })

  WayOut { home: way.origin, steps }
}

pub fn WayOut.end(self) -> Int { @steps.last()?.to_place else @home }

// Whether step `at` is the one that first brings the traveler to `place`. They start out at home,
// so none does that for home.
pub spec fn WayOut.first_reaches(self, place: Int, at: Int) -> Bool {
  place != @home
    and 0 <= at < @steps.size
    and @steps[at].to_place == place
    and every before in 0..at { @steps[before].to_place != place }
}

pub spec fn WayOut.first_came_by(self, step: Step) -> Bool {
  any at in 0..@steps.size { @steps[at] == step and @first_reaches(step.to_place, at) }
}

pub fn WayOut.is_first_visit(self, step: Step) -> Bool {
  claim result == @first_came_by(step)

  step.to_place != @home and @steps.first_where(each => each.to_place == step.to_place) == step
}
