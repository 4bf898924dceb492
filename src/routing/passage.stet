// A link together with all that's known about when it can't be used.
import json { Json }
import ./hours
import ./minutes { Minute, Span }
import ./network { Limits, Link }
import ./notices { Closure, Report }
import ./route { Leg }

pub data Passage {
  link_id: Int,
  link: Link,
  closures: List<Closure> = [],
  reports: List<Report> = [],
}

// What a traveler relies on for each leg. It's worded apart from the code that plans one.
pub spec fn Passage.is_safe_for(self, limits: Limits, leg: Leg) -> Bool {
  leg.link_id == @link_id
    and ((leg.from_place, leg.to_place) == (@link.from_place, @link.to_place)
      or (leg.from_place, leg.to_place) == (@link.to_place, @link.from_place))
    and leg.end - leg.start == @link.minutes
    and not (@link.slope_percent > limits.max_slope_percent)
    and not (@link.curb_mm > limits.max_curb_mm)
    and not (@link.width_mm < limits.min_width_mm)
    and @is_usable(leg.start, leg.end)
}

pub spec fn Passage.is_usable(self, start: Int, end: Int) -> Bool {
  (every minute in start..end { hours.is_open_in(@link.hours.value, minute) })
    and (every closure in @closures { not closure.is_in_force_during(start, end) })
    and (every report in @reports { not report.is_in_force_during(start, end) })
}

// Whether this is the leg's link, and the closure with this id is in force during the leg.
pub spec fn Passage.is_closed_for(self, leg: Leg, closure_id: Int) -> Bool {
  leg.link_id == @link_id and any closure in @closures {
    closure.id == closure_id and closure.is_in_force_during(leg.start, leg.end)
  }
}

pub spec fn Passage.is_closed_during(self, leg: Leg) -> Bool {
  leg.link_id == @link_id
    and any closure in @closures { closure.is_in_force_during(leg.start, leg.end) }
}

pub data Notice { id: Int }

// Why a leg can't be made.
pub type Cause =
  | closure(Notice)
  | report(Notice)
  | opening_hours
  | beyond_limits
  | link_changed
  | link_removed

pub Cause is Json { tag = :member("type") }

// A time in which nobody may be on the link.
data Block { span: Span, cause: Cause }

spec fn Block.touches(self, start: Int, end: Int) -> Bool {
  start < @span.end and @span.start < end
}

spec fn is_free(blocks: [Block], start: Int, end: Int) -> Bool {
  every block in blocks { not block.touches(start, end) }
}

// Returns every block that overlaps `window`, and perhaps others.
fn Passage.blocks(self, window: Span) -> List<Block> {
  claim every start in window.start..window.end {
    every end in start + 1..window.end + 1 { is_free(result, start, end) == @is_usable(start, end) }
  }

  claim every id: Int {
    if window.start < window.end {
      (any block in result {
        block.cause == :closure(Notice { id }) and block.touches(window.start, window.end)
      })
        == any closure in @closures {
          closure.id == id and closure.is_in_force_during(window.start, window.end)
        }
    }
  }

  closed = hours.closed_spans(@link.hours.value, window)
  prove every start in window.start..window.end {
    every end in start + 1..window.end + 1 {
      every span in closed {
        if start < span.end and span.start < end {
          not hours.is_open_in(@link.hours.value, max(start, span.start))
        }
      }
    }
  }

  standing = @reports.filter(report => not report.is_cleared())
  closed.map(span => Block { span, cause: :opening_hours })
    + @closures.map(closure => Block {
      span: closure.span(window),
      cause: :closure(Notice { id: closure.id }),
    })
    + standing.map(report => Block {
      span: report.span(),
      cause: :report(Notice { id: report.id }),
    })
}

// Returns the earliest crossing from `place` that fits inside `window`, if the traveler can make
// one.
pub fn Passage.first_leg(self, limits: Limits, place: Int, window: Span) -> Leg? {
  claim if result is some(leg) {
    @is_safe_for(limits, leg) and leg.leaves_within(place, window)
  }

  claim every other: Leg {
    if @is_safe_for(limits, other) and other.leaves_within(place, window) {
      result is some(leg) and leg.to_place == other.to_place and leg.end <= other.end
    }
  }

  if not limits.allow(@link) { return none }
  to_place = try @link.other_end(place)
  start = first_gap(@blocks(window), window.start, @link.minutes)
  end = start + @link.minutes
  if end > window.end { return none }
  Leg { link_id: @link_id, link_name: @link.name, from_place: place, to_place, start, end }
}

// For each minute at which a crossing could start and still end inside `window`, says whether the
// link is usable for all of that crossing.
pub fn Passage.usable_starts(self, window: Span) -> List<Bool> {
  claim result.size == max(window.end - window.start - @link.minutes + 1, 0)
  claim every i, can_start in result {
    can_start == @is_usable(window.start + i, window.start + i + @link.minutes)
  }

  var usable = List.filled(max(window.end - window.start - @link.minutes + 1, 0), true)
  blocks = @blocks(window)
  for at, block in blocks {
    invariant every i, can_start in usable {
      can_start == is_free(blocks[..at], window.start + i, window.start + i + @link.minutes)
    }

    first = max(block.span.start - @link.minutes + 1 - window.start, 0)
    end = min(block.span.end - window.start, usable.size)
    if first < end { usable[first..end].fill(false) }
  }

  usable
}

// Returns all that's wrong with a leg that was planned earlier on this link.
pub fn Passage.objections_to(self, leg: Leg, limits: Limits) -> List<Cause> {
  require leg.link_id == @link_id
  proved require leg.start < leg.end
  claim result.is_empty() == @is_safe_for(limits, leg)
  claim every id: Int {
    result.has(:closure(Notice { id })) == @is_closed_for(leg, id)
  }

  in_the_way = @blocks(leg.span()).filter(block => block.span.overlaps(leg.span()))
  var causes = in_the_way.map(block => block.cause)
  if not limits.allow(@link) { causes.push(:beyond_limits) }
  if @link.other_end(leg.from_place) != leg.to_place or leg.end - leg.start != @link.minutes {
    causes.push(:link_changed)
  }

  causes.dedup()
  causes
}

// Returns just the closures among `objections_to`, without the cost of looking for the rest.
pub fn Passage.closures_during(self, leg: Leg) -> List<Cause> {
  require leg.link_id == @link_id
  proved require leg.start < leg.end
  claim result.is_empty() == not @is_closed_during(leg)
  claim every id: Int {
    result.has(:closure(Notice { id })) == @is_closed_for(leg, id)
  }

  in_the_way = @closures.filter(closure => closure.span(leg.span()).overlaps(leg.span()))
  in_the_way.map(closure => :closure(Notice { id: closure.id }))
}

// Returns the first minute, from `ready` on, that begins `length` minutes with no block in them.
fn first_gap(blocks: [Block], ready: Minute, length: Int) -> Minute {
  claim result >= ready
  claim is_free(blocks, result, result + length)
  claim every sooner in ready..result { not is_free(blocks, sooner, sooner + length) }

  in_order = blocks.sorted_by(block => block.span.start)
  var start = ready

  // Every block so far is behind `start`. Once one leaves room before it, so do all the later ones.
  for at, block in in_order {
    invariant every done in in_order[..at] { done.span.end <= start }

    if start + length <= block.span.start { break }
    start = max(start, block.span.end)
  }

  start
}
