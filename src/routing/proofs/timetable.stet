// Why the timetable has the latest departure for each arrival, and only ones that can be made.
part of timetable

// ## The rows, in terms of crossings

spec fn is_numbering(columns: Map<Int, Int>) -> Bool {
  (every _, column in columns { 0 <= column < columns.size }) and every one, column in columns {
    every other, same in columns {
      if column == same { one == other }
    }
  }
}

spec fn Crossing.fits(self, width: Int) -> Bool {
  0 <= @one < width and 0 <= @other < width and @minutes >= 1
}

spec fn Crossing.can_end_at(self, minute: Int) -> Bool {
  @minutes >= 1 and 0 <= minute - @minutes < @can_start.size and @can_start[minute - @minutes]
}

spec fn entry(rows: [List<Offset>], minute: Int, column: Int) -> Int {
  if 0 <= minute < rows.size and 0 <= column < rows[minute].size {
    rows[minute][column]
  } else {
    -1
  }
}

// Whether the row for `minute` does as well as those who step off this link then, at either end.
spec fn Crossing.is_counted_in(self, row: [Offset], rows: [List<Offset>], minute: Int) -> Bool {
  @fits(row.size)
    and if @can_end_at(minute) {
      row[@one] >= entry(rows, minute - @minutes, @other)
        and row[@other] >= entry(rows, minute - @minutes, @one)
    } else {
      true
    }
}

// Whether someone who left at `left` can step off this link at `column` in this minute.
spec fn Crossing.brings(self, left: Int, column: Int, rows: [List<Offset>], minute: Int) -> Bool {
  @can_end_at(minute)
    and ((column == @one and left == entry(rows, minute - @minutes, @other))
      or (column == @other and left == entry(rows, minute - @minutes, @one)))
}

// Each entry is the best of setting off, waiting and stepping off a link.
spec fn is_right(rows: [List<Offset>], minute: Int, crossings: [Crossing], origin: Int) -> Bool {
  0 <= minute < rows.size
    and entry(rows, minute, origin) >= minute
    and (every crossing in crossings { crossing.is_counted_in(rows[minute], rows, minute) })
    and every column, left in rows[minute] {
      entry(rows, minute - 1, column) <= left <= minute
        and ((column == origin and left == minute)
          or left == entry(rows, minute - 1, column)
          or any crossing in crossings { crossing.brings(left, column, rows, minute) })
    }
}

spec fn Crossing.stands_for(
  self,
  passage: Passage,
  window: Span,
  limits: Limits,
  columns: Map<Int, Int>,
) -> Bool {
  limits.allow(passage.link)
    and columns.get(passage.link.from_place) == @one
    and columns.get(passage.link.to_place) == @other
    and @minutes == passage.link.minutes
    and @can_start.size == max(window.end - window.start - @minutes + 1, 0)
    and every i, can_start in @can_start {
      can_start == passage.is_usable(window.start + i, window.start + i + @minutes)
    }
}

// ## The rows, in terms of legs

spec fn latest(rows: [List<Offset>], columns: Map<Int, Int>, minute: Int, place: Int) -> Int {
  if columns.get(place) is some(column) { entry(rows, minute, column) } else { -1 }
}

// No way of setting off, waiting or taking a leg does better than the rows.
spec fn misses_nothing(
  rows: [List<Offset>],
  columns: Map<Int, Int>,
  passages: [Passage],
  journey: Journey,
) -> Bool {
  (every minute in 0..rows.size { latest(rows, columns, minute, journey.origin) >= minute })
    and (every minute in 1..rows.size {
      every place: Int {
        latest(rows, columns, minute - 1, place) <= latest(rows, columns, minute, place)
      }
    })
    and every leg: Leg {
      if planner.is_safe(leg, journey.limits, passages)
          and journey.departure <= leg.start
          and leg.end < journey.departure + rows.size {
        latest(rows, columns, leg.start - journey.departure, leg.from_place)
          <= latest(rows, columns, leg.end - journey.departure, leg.to_place)
      }
    }
}

spec fn is_last_leg(
  leg: Leg,
  rows: [List<Offset>],
  columns: Map<Int, Int>,
  passages: [Passage],
  journey: Journey,
  minute: Int,
  place: Int,
) -> Bool {
  planner.is_safe(leg, journey.limits, passages)
    and leg.to_place == place
    and journey.departure <= leg.start < leg.end
    and leg.end == journey.departure + minute
    and latest(rows, columns, minute, place)
      == latest(rows, columns, leg.start - journey.departure, leg.from_place)
}

// Each entry comes from setting off, waiting or taking a leg.
spec fn invents_nothing(
  rows: [List<Offset>],
  columns: Map<Int, Int>,
  passages: [Passage],
  journey: Journey,
) -> Bool {
  every minute in 0..rows.size {
    every place: Int {
      left = latest(rows, columns, minute, place)
      (place == journey.origin and left == minute)
        or left == latest(rows, columns, minute - 1, place)
        or any leg: Leg {
          is_last_leg(leg, rows, columns, passages, journey, minute, place)
        }
    }
  }
}

proof fn rows_follow_legs(
  rows: [List<Offset>],
  crossings: [Crossing],
  columns: Map<Int, Int>,
  passages: [Passage],
  journey: Journey,
  last: Minute,
) {
  spec window = Span { start: journey.departure, end: last }

  require is_numbering(columns) and columns.has(journey.origin)
  require rows.size == max(last - journey.departure + 1, 0)
  require every row in rows { row.size == columns.size }
  require every minute in 0..rows.size {
    is_right(rows, minute, crossings, columns[journey.origin])
  }

  require every crossing in crossings {
    any passage in passages {
      crossing.stands_for(passage, window, journey.limits, columns)
    }
  }

  require every passage in passages {
    if journey.limits.allow(passage.link) {
      any crossing in crossings {
        crossing.stands_for(passage, window, journey.limits, columns)
      }
    }
  }

  claim misses_nothing(rows, columns, passages, journey)
  claim invents_nothing(rows, columns, passages, journey)

  prove every minute in 0..rows.size {
    every place, column in columns {
      every crossing in crossings {
        every passage in passages {
          if crossing.stands_for(passage, window, journey.limits, columns)
              and crossing.brings(entry(rows, minute, column), column, rows, minute) {
            any leg: Leg {
              is_last_leg(leg, rows, columns, passages, journey, minute, place)
            }
          }
        }
      }
    }
  } by {
    spec link = passage.link
    spec leg = Leg {
      link_id: passage.link_id,
      link_name: "",
      from_place: if place == link.from_place { link.to_place } else { link.from_place },
      to_place: place,
      start: journey.departure + minute - link.minutes,
      end: journey.departure + minute,
    }

    prove is_last_leg(leg, rows, columns, passages, journey, minute, place)
  }
}

// ## The rows, in terms of routes

proof fn route_has_entry(
  rows: [List<Offset>],
  columns: Map<Int, Int>,
  passages: [Passage],
  journey: Journey,
  way: Route,
  count: Int,
) {
  require misses_nothing(rows, columns, passages, journey)
  require leads_to(way, journey.destination, journey, passages) and 0 <= count <= way.legs.size

  spec place = if count == 0 { way.origin } else { way.legs[count - 1].to_place }
  spec ready = if count == 0 { way.departure } else { way.legs[count - 1].end }
  claim way.departure <= ready
  claim every minute in ready - journey.departure..rows.size {
    journey.departure + latest(rows, columns, minute, place) >= way.departure
  }

  if count > 0 {
    route_has_entry(rows, columns, passages, journey, way, count - 1)
  }
}

proof fn entry_has_route(
  rows: [List<Offset>],
  columns: Map<Int, Int>,
  passages: [Passage],
  journey: Journey,
  minute: Int,
  place: Int,
) {
  require invents_nothing(rows, columns, passages, journey)
  require journey.departure + minute <= Int.max_value() and minute < 1 << 48

  spec left = latest(rows, columns, minute, place)

  require left != -1

  claim can_reach(place, journey.departure + left, journey.departure + minute, journey, passages)

  decreases minute

  if place == journey.origin and left == minute {
    spec staying = Route { origin: place, departure: journey.departure + minute, legs: [] }
    prove leads_to(staying, place, journey, passages) and staying.arrival() == staying.departure
  } else if left == latest(rows, columns, minute - 1, place) {
    entry_has_route(rows, columns, passages, journey, minute - 1, place)
  } else {
    prove every leg: Leg {
      if is_last_leg(leg, rows, columns, passages, journey, minute, place) {
        can_reach(place, journey.departure + left, journey.departure + minute, journey, passages)
      }
    } by {
      entry_has_route(
        rows,
        columns,
        passages,
        journey,
        leg.start - journey.departure,
        leg.from_place,
      )
      one_more_leg(leg, journey.departure + left, journey, passages)
    }
  }
}

proof fn one_more_leg(leg: Leg, leaves: Int, journey: Journey, passages: [Passage]) {
  require can_reach(leg.from_place, leaves, leg.start, journey, passages)
  require planner.is_safe(leg, journey.limits, passages) and leg.end - journey.departure < 1 << 48
  claim can_reach(leg.to_place, leaves, leg.end, journey, passages)

  prove every way: Route {
    if leads_to(way, leg.from_place, journey, passages)
        and way.departure == leaves
        and way.arrival() <= leg.start {
      can_reach(leg.to_place, leaves, leg.end, journey, passages)
    }
  } by {
    each_leg_takes_a_minute(way)
    spec longer = Route { ..way, legs: way.legs + [leg] }
    prove leads_to(longer, leg.to_place, journey, passages) and longer.arrival() == leg.end
  }
}

proof fn each_leg_takes_a_minute(way: Route) {
  claim every i, leg in way.legs { way.departure + i < leg.end }
}
