// Works out when to leave, for each minute at which someone might want to arrive. Searching from
// each departure in turn would take up to 1,440 searches, so this makes one pass through the
// minutes instead. Its cost is the number of links times the window's length, whether or not
// there's a way.
import ./minutes { Minute, Span }
import ./passage { Passage }
import ./planner { Journey }

// A minute, counted from the start of the window. It's small because each place has one for each
// minute.
type Offset = i16
const unreached: Offset = -1

// A link that the traveler can manage, with its two places as positions in a row.
data Crossing { one: Int, other: Int, minutes: Int, can_start: List<Bool> }

// For each minute from the journey's departure to `last`, returns the span from the latest
// departure that gets to the destination by then, if there's one.
pub fn latest_departures(passages: [Passage], journey: Journey, last: Minute) -> List<Span> {
  window = Span { start: journey.departure, end: last }
  columns = number_places(passages, journey)
  crossings = passages.filter_map(each => {
    if not journey.limits.allow(each.link) { return none }
    Crossing {
      one: columns[each.link.from_place],
      other: columns[each.link.to_place],
      minutes: each.link.minutes,
      can_start: each.usable_starts(window),
    }
  })

  // Each row says, for one minute, how late someone can have left and be at each place by then.
  var rows = List<List<Offset>>(), spans = List<Span>()
  for minute in 0..window.end - window.start + 1 {
    var row = copy rows.last() else List.filled(columns.size, unreached)
    row[columns[journey.origin]] = Offset(minute)
    add_arrivals(edit row, rows, crossings)

    left = row[columns[journey.destination]]
    if left != unreached {
      spans.push(Span { start: window.start + left, end: window.start + minute })
    }

    rows.push(row)
  }

  spans
}

// Brings in whoever steps off a link in the minute that follows `earlier`.
fn add_arrivals(edit row: [Offset], earlier: [List<Offset>], crossings: [Crossing]) {
  for crossing in crossings {
    start = earlier.size - crossing.minutes
    if start < 0 or not crossing.can_start[start] { continue }
    row[crossing.one] = max(row[crossing.one], earlier[start][crossing.other])
    row[crossing.other] = max(row[crossing.other], earlier[start][crossing.one])
  }
}

// Gives each place a position in a row.
fn number_places(passages: [Passage], journey: Journey) -> Map<Int, Int> {
  ends = passages.flat_map(each => [each.link.from_place, each.link.to_place])
  var columns = Map<Int, Int>()
  for place in ends + [journey.origin, journey.destination] {
    if not columns.has(place) { columns[place] = columns.size }
  }

  columns
}
