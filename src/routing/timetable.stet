// Works out when to leave, for each minute at which someone might want to arrive. Searching from
// each departure in turn would take up to 1,440 searches, so this makes one pass through the
// minutes instead. Its cost is the number of links times the window's length, whether or not
// there's a way.
part proofs/timetable

import ./minutes { Minute, Span }
import ./network { Limits }
import ./passage { Passage }
import ./planner { Journey }
import ./route { Leg, Route }

// Whether a route goes from the journey's origin to `place` by safe legs, leaving no sooner than
// the journey's departure.
pub spec fn leads_to(way: Route, place: Int, journey: Journey, passages: [Passage]) -> Bool {
  way.origin == journey.origin
    and way.destination() == place
    and way.departure >= journey.departure
    and every leg in way.legs { planner.is_safe(leg, journey.limits, passages) }
}

// Whether someone can leave at one minute, and be at `place` by another.
pub spec fn can_reach(
  place: Int,
  leaves: Int,
  arrives: Int,
  journey: Journey,
  passages: [Passage],
) -> Bool {
  any way: Route {
    leads_to(way, place, journey, passages) and way.departure == leaves and way.arrival() <= arrives
  }
}

// For each minute from the journey's departure to `last`, returns the span from the latest
// departure that gets to the destination by then, if there's one.
pub fn latest_departures(passages: [Passage], journey: Journey, last: Minute) -> List<Span> {
  claim every span in result {
    span.end <= last and can_reach(journey.destination, span.start, span.end, journey, passages)
  }

  claim every way: Route {
    if leads_to(way, journey.destination, journey, passages) and way.arrival() <= last {
      any span in result { span.start >= way.departure and span.end == way.arrival() }
    }
  }

  window = Span { start: journey.departure, end: last }
  columns = number_places(passages, journey)
  crossings = crossings_in(window, passages, journey.limits, columns)
  rows = fill_rows(crossings, columns[journey.origin], columns.size, last - window.start + 1)
  proof rows_follow_legs(rows, crossings, columns, passages, journey, last)

  goal = columns[journey.destination]
  var spans = List<Span>()
  for minute, row in rows {
    invariant every done in 0..minute {
      rows[done][goal] == unreached or any span in spans {
        span.start == window.start + rows[done][goal] and span.end == window.start + done
      }
    }

    if row[goal] == unreached { continue }
    proof entry_has_route(rows, columns, passages, journey, minute, journey.destination)
    spans.push(Span { start: window.start + row[goal], end: window.start + minute })
  }

  prove every way: Route {
    if leads_to(way, journey.destination, journey, passages) and way.arrival() <= last {
      way.departure <= way.arrival()
        and window.start + rows[way.arrival() - window.start][goal] >= way.departure
    }
  } by {
    route_has_entry(rows, columns, passages, journey, way, way.legs.size)
  }

  spans
}

// A minute, counted from the start of the window. It's small because each place has one for each
// minute, and no window is over two days.
type Offset = i16
const unreached: Offset = -1

// Returns a row for each minute, which says how late someone can have left `origin` and be at each
// place by then.
fn fill_rows(crossings: [Crossing], origin: Int, width: Int, count: Int) -> List<List<Offset>> {
  proved require 0 <= origin < width and every crossing in crossings { crossing.fits(width) }
  claim result.size == max(count, 0)
  claim every row in result { row.size == width }
  claim every minute in 0..result.size { is_right(result, minute, crossings, origin) }

  var rows = List<List<Offset>>()
  for minute in 0..count {
    invariant rows.size == minute
    invariant every row in rows { row.size == width }
    invariant every done in 0..rows.size { is_right(rows, done, crossings, origin) }

    var row = copy rows.last() else List.filled(width, unreached)
    row[origin] = Offset(minute)
    add_arrivals(edit row, rows, crossings)
    rows.push(row)
  }

  rows
}

// Brings in whoever steps off a link in the minute that follows `earlier`.
fn add_arrivals(edit row: [Offset], earlier: [List<Offset>], crossings: [Crossing]) {
  proved require every crossing in crossings { crossing.fits(row.size) }
  proved require every before in earlier { before.size == row.size }
  claim row.size == old row.size
  claim every to in 0..row.size { row[to] >= (old row)[to] }
  claim every crossing in crossings { crossing.is_counted_in(row, earlier, earlier.size) }
  claim every to in 0..row.size {
    row[to] == (old row)[to]
      or any crossing in crossings { crossing.brings(row[to], to, earlier, earlier.size) }
  }

  for crossing in crossings {
    start = earlier.size - crossing.minutes
    if start < 0 or not crossing.can_start[start] { continue }
    row[crossing.one] = max(row[crossing.one], earlier[start][crossing.other])
    row[crossing.other] = max(row[crossing.other], earlier[start][crossing.one])
  }
}

// A link that the traveler can manage, with its two places as positions in a row.
data Crossing { one: Int, other: Int, minutes: Int, can_start: List<Bool> }

fn crossings_in(
  window: Span,
  passages: [Passage],
  limits: Limits,
  columns: Map<Int, Int>,
) -> List<Crossing> {
  claim every crossing in result {
    any passage in passages { crossing.stands_for(passage, window, limits, columns) }
  }

  claim every passage in passages {
    if limits.allow(passage.link) {
      any crossing in result { crossing.stands_for(passage, window, limits, columns) }
    }
  }

  passages.filter_map(each => {
    if not limits.allow(each.link) { return none }
    Crossing {
      one: columns[each.link.from_place],
      other: columns[each.link.to_place],
      minutes: each.link.minutes,
      can_start: each.usable_starts(window),
    }
  })
}

// Gives each place a position in a row.
fn number_places(passages: [Passage], journey: Journey) -> Map<Int, Int> {
  claim is_numbering(result)

  ends = passages.flat_map(each => [each.link.from_place, each.link.to_place])
  var columns = Map<Int, Int>()
  for place in ends + [journey.origin, journey.destination] {
    if not columns.has(place) { columns[place] = columns.size }
  }

  columns
}
