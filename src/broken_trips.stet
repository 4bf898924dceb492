// Lists the saved trips that a closure breaks, each with an alternative.
import error
import json { Json }
import sql
import server/db { Page }
import server/http
import server/owned
import server/verbs { Verbs }
import ./access { Bearer, Traveler }
import ./conditions
import ./routing/passage { Passage }
import ./routing/planner
import ./routing/route { Itinerary }
import ./routing/trip { Trip }
import ./trip_rows { TripRow }

pub fn add_routes(edit router: http.Router<Bearer>) {
  router.read("GET /closures/:id/broken-trips", list_broken_trips)
}

// An operator may see this, so it has no owner, name, limits, deadline or lateness.
data BrokenTrip { trip_id: Int, route: Itinerary, alternative: Itinerary? }
BrokenTrip is Json { writes_null = true }

fn BrokenTrip.of(trip_id: Int, trip: Trip, passages: [Passage], now: Moment) -> BrokenTrip {
  claim result.trip_id == trip_id and result.route == trip.route.itinerary()

  // The list offers what the trip's owner is offered.
  claim if trip.outlook(passages, now) returns outlook {
    if outlook.status == :broken { result.alternative == outlook.alternative }
  }

  alternative = trip.alternative(passages, now).map(found => found.itinerary())
  BrokenTrip { trip_id, route: trip.route.itinerary(), alternative }
}

// An entry tells nothing of a traveler's limits or timing, beyond what its two routes do.
pub proof fn limits_are_hidden(id: Int, one: Trip, other: Trip, passages: [Passage], now: Moment) {
  claim if BrokenTrip.of(id, one, passages, now) returns entry {
    if BrokenTrip.of(id, other, passages, now) returns other_entry {
      if one.route == other.route and entry.alternative == other_entry.alternative {
        entry == other_entry
      }
    }
  }
}

const max_hold = 1m * trip.max_hold_minutes

// No leg ends more than a longest journey before its trip does, so the index can skip older ones.
const max_leg_age = max_hold + 1m * planner.max_journey_minutes

// This has to start from the link's recent legs, since old trips pile up without limit. Postgres
// would turn an `in` or an `exists` into a join, and may start that from the first trip ever saved.
// It can't do that with an `array`, or with a subquery that gives one value.
fn trips_broken_by(closure_id: Int, visible: access.TripRows) -> sql.Rows<TripRow> {
  closure = access.closures().where("id = {closure_id}").where(conditions.has_not_ended())
  """
    select * from {visible.trips} where id = any(array(
      select leg.trip_id from (select * from {visible.legs}) leg, {closure}
      where leg.link_id = closure.link_id and leg.ends_at > now() - {max_leg_age}::interval
        and leg.ends_at > closure.starts_at
        and (closure.ends_at is null or leg.starts_at < closure.ends_at)
        and now() - {max_hold}::interval < (
          select late.ends_at from (select * from {visible.legs}) late
          where late.trip_id = leg.trip_id order by late.starts_at desc limit 1)))
    """
}

// The searches are made here, and not as the closure is posted, so that they can never hold it up.
fn list_broken_trips(
  caller: Traveler,
  request: http.Request,
  id: Int,
  paging: owned.Wanted<20>,
) -> Page<BrokenTrip> {
  (now, trips, next, passages) = db.snapshot(tx => {
    operator_id =
      error.found(tx.one<Int>("select operator_id from {access.closures()} where id = {id}"))
    visible = access.trip_rows_for_closure(caller, operator_id)
    page = tx.page<TripRow>(trips_broken_by(id, visible), "id", paging.page())
    loaded = page.items.map(each => (each.id, each.with_legs(edit tx, visible.legs)))
    (conditions.now(edit tx), loaded, page.next, conditions.passages(edit tx))
  })

  items = request.compute(
    () => trips.map(((trip_id, trip)) => BrokenTrip.of(trip_id, trip, passages, now))
  )

  Page { items, next }
}
