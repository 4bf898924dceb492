// How a saved trip is kept in the tables `trip` and `trip_leg`.
import json
import sql { Row }
import server/db { Tx }
import server/row
import ./access { Traveler }
import ./routing/minutes
import ./routing/network { Limits }
import ./routing/route { Leg, Route }
import ./routing/timing { MaxMinutes, Timing }
import ./routing/trip { Progress, Trip }
import ./routing/way_out { WayOut }

// This leaves out the trip's owner and its name.
pub data TripRow is Row {
  id: Int,
  from_place: Int,
  departs_at: Moment,
  limits: Limits,
  arrives_by: Moment?,
  max_minutes: MaxMinutes?,
  not_before: Moment?,
  had_begun: Bool,
  kept_way: json.AsText<WayOut>?,
}

pub data LegRow is Row {
  link_id: Int,
  link_name: Text,
  from_place: Int,
  to_place: Int,
  starts_at: Moment,
  ends_at: Moment,
}

pub data LegOfTrip is Row { trip_id: Int, leg: LegRow }

fn LegRow.of(leg: Leg) -> LegRow {
  LegRow {
    link_id: leg.link_id,
    link_name: leg.link_name,
    from_place: leg.from_place,
    to_place: leg.to_place,
    starts_at: minutes.moment(leg.start),
    ends_at: minutes.moment(leg.end),
  }
}

fn LegRow.leg(self) -> Leg {
  Leg {
    link_id: @link_id,
    link_name: @link_name,
    from_place: @from_place,
    to_place: @to_place,
    start: minutes.round_down(@starts_at),
    end: minutes.round_down(@ends_at),
  }
}

pub fn TripRow.with_legs(self, edit tx: Tx, legs: sql.Rows<LegOfTrip>) -> Trip {
  rows = tx.all<LegRow>("select * from {legs} where trip_id = {@id} order by starts_at")

  // allow(slow-guard): the legs come from the database, so this is where to check that they join up.
  planned = Route {
    origin: @from_place,
    departure: minutes.round_down(@departs_at),
    legs: rows.map(each => each.leg()),
  }

  deadline = @arrives_by.map(moment => minutes.round_down(moment))
  Trip {
    route: planned,
    limits: @limits,
    timing: @max_minutes.map(max_minutes => Timing { deadline, max_minutes }),
    not_before: @not_before.map(moment => minutes.round_down(moment)),
    progress: @progress(),
  }
}

// Returns what the column `kept_way` holds for the trip. `TripRow.progress` reads it back.
fn kept_way_of(trip: Trip) -> WayOut? {
  match trip.progress {
    :not_begun => none
    :on_the_way_out(kept) => kept
    :begun_at_home | :off_the_way_out(_) => WayOut { home: trip.home() }
  }
}

fn TripRow.progress(self) -> Progress {
  if not @had_begun { return :not_begun }

  // A trip that was last replanned before ways out were kept has no record of its first home, so
  // its route's start stands in for that.
  kept = @kept_way?.value else return :begun_at_home
  if kept.end() != @from_place { return :off_the_way_out(kept.home) }
  if kept.steps.is_empty() { :begun_at_home } else { :on_the_way_out(kept) }
}

// Returns the new trip's id.
pub fn add(edit tx: Tx, traveler: Traveler, name: Str, trip: Trip) -> Int {
  require trip.progress is :not_begun

  Trip { route: planned, limits, .. } = trip
  not_before = trip.not_before.map(minute => minutes.moment(minute))
  id = row.required(tx.execute_one<Int>("""
    insert into {access.own_trips(traveler)}
      (name, from_place, departs_at, max_slope_percent, max_curb_mm, min_width_mm, arrives_by,
       max_minutes, not_before)
    values ({name}, {planned.origin}, {minutes.moment(planned.departure)},
      {limits.max_slope_percent}, {limits.max_curb_mm}, {limits.min_width_mm}, {trip.arrives_by()},
      {trip.timing?.max_minutes}, {not_before})
    returning id
    """))
  add_legs(edit tx, traveler, id, planned)
  id
}

pub fn replace_route(edit tx: Tx, traveler: Traveler, id: Int, trip: Trip) {
  planned = trip.route
  had_begun = trip.progress is not :not_begun
  tx.must_change("""
    update {access.own_trips(traveler)}
    set from_place = {planned.origin}, departs_at = {minutes.moment(planned.departure)},
      had_begun = {had_begun}, kept_way = {kept_way_of(trip).map(way => json.AsText(way))}
    where id = {id}
    """)
  tx.execute("delete from {access.own_legs(traveler)} where trip_id = {id}")
  add_legs(edit tx, traveler, id, planned)
}

fn add_legs(edit tx: Tx, traveler: Traveler, id: Int, planned: Route) {
  rows = planned.legs.map(leg => LegRow.of(leg))
  _ = tx.insert_all(access.own_legs(traveler).under_parent(id), rows)
}
