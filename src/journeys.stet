// Plans a route for anyone who asks.
import error
import format
import json { Json }
import url
import server/db { Tx }
import server/http { Anyone }
import server/verbs { Verbs }
import ./access { Bearer }
import ./conditions
import ./places
import ./replies
import ./routing/minutes { Instant, Minute }
import ./routing/network { Limits, Millimeters, SlopePercent }
import ./routing/planner { Journey }
import ./routing/route { Itinerary }
import ./routing/timing { MaxMinutes, Timing }

pub fn add_routes(edit router: http.Router<Bearer>) { router.read("GET /route", show_route) }

pub data JourneyRequest is Json {
  from_place: Int,
  to_place: Int,
  departs_at: Instant? = none,
  arrives_by: Instant? = none,
  max_minutes: MaxMinutes? = none,
  max_slope_percent: SlopePercent,
  max_curb_mm: Millimeters,
  min_width_mm: Millimeters,
}

// Otherwise an empty field would be read as none, so that an empty `departs_at` would mean now.
pub JourneyRequest is http.Query { null_is_none = false }

const field_names: List<Text> =
  format.names_of<JourneyRequest, http.InQuery>().map(name => copy name)

// The library refuses an unknown field in a body, but ignores one in a query.
fn check_field_names(request: http.Request) {
  (_, query) = request.target().cut('?')
  for field in url.parse_query(query else "") {
    if not field_names.has(field.name) {
      fail error.with_field(
        error.bad_request("isn't a known field", code: "unknown_name"),
        field.name,
      )
    }
  }
}

pub spec fn JourneyRequest.asks_for(self, journey: Journey) -> Bool {
  journey.origin == @from_place
    and journey.destination == @to_place
    and journey.limits.max_slope_percent == @max_slope_percent
    and journey.limits.max_curb_mm == @max_curb_mm
    and journey.limits.min_width_mm == @min_width_mm
    and if @departs_at is some(wanted) {
      journey.departure == minutes.round_up(wanted)
    } else {
      true
    }
}

pub spec fn JourneyRequest.asks_for_timing(self, times: Timing?) -> Bool {
  wanted = times else return @arrives_by is none and @max_minutes is none
  if @arrives_by is some(asked) {
    wanted.max_minutes == (@max_minutes else 180)
      and wanted.deadline is some(due)
      and minutes.micros(due) <= asked.micros() < minutes.micros(due + 1)
  } else {
    wanted.deadline is none and @max_minutes == wanted.max_minutes
  }
}

// `asks_for_timing` spells this out as 180 on purpose, so that a slip here fails a proof.
const max_minutes_with_deadline = 180

// Returns none if the traveler just wants to leave at the time that they gave.
pub fn JourneyRequest.timing(self) -> Timing? {
  claim @asks_for_timing(result)

  if @arrives_by is none and @max_minutes is none { return none }
  Timing {
    deadline: @arrives_by.map(moment => minutes.round_down(moment)),
    max_minutes: @max_minutes else max_minutes_with_deadline,
  }
}

// Fails with 400 if the departure has passed.
pub fn checked_departure(asked: Instant?, now: Moment) -> Minute {
  claim fails == (asked is some(moment) and moment < now)
  claim if succeeds { result == minutes.round_up(asked else now) }

  departs_at: Moment = asked else now
  if departs_at < now {
    fail replies.invalid("departs_at", "has passed; leave it out to go now")
  }

  minutes.round_up(departs_at)
}

// Fails with 400 if a place doesn't exist, if the departure has passed, or if the deadline is
// before it.
pub fn JourneyRequest.checked(self, edit tx: Tx, now: Moment) -> Journey {
  claim if succeeds {
    @asks_for(result) and minutes.micros(result.departure) >= now.micros()
  }

  claim if succeeds and @departs_at is none { result.departure == minutes.round_up(now) }

  places.check_exists(edit tx, "from_place", @from_place)
  places.check_exists(edit tx, "to_place", @to_place)
  departure = checked_departure(@departs_at, now)
  if @timing()?.deadline is some(deadline) and deadline < departure {
    fail replies.invalid("arrives_by", "has passed, or is before departs_at")
  }

  Journey {
    origin: @from_place,
    destination: @to_place,
    departure,
    limits: Limits {
      max_slope_percent: @max_slope_percent,
      max_curb_mm: @max_curb_mm,
      min_width_mm: @min_width_mm,
    },
  }
}

pub fn no_route(is_timed: Bool) -> error.Error {
  if is_timed {
    return error.new(422, "no route within these limits fits these times", code: "no_route")
  }

  error.new(422, "no route within these limits arrives within 24 hours", code: "no_route")
}

// The names come first, so that a misspelled field is named as it was sent, and not as missing.
fn show_route(_: Anyone, request: http.Request, wanted: http.Later<JourneyRequest>) -> Itinerary {
  claim if succeeds {
    any http.Later<JourneyRequest>.read(_) returned sent {
      any plan_route(_, asked) returned planned { asked == sent and result == planned }
    }
  }

  check_field_names(request)
  plan_route(request, wanted.read())
}

fn plan_route(request: http.Request, wanted: JourneyRequest) -> Itinerary {
  // The planner is given what was asked for, and the whole of the network that was read.
  claim before timing.new_route(given, asked, times) {
    wanted.asks_for(asked)
      and wanted.asks_for_timing(times)
      and any conditions.passages(_) returned loaded { identical(given, loaded[..]) }
  }

  claim if succeeds {
    any timing.new_route(_, _, _) returned some(best) { result == best.itinerary() }
  }

  (journey, passages) = db.snapshot(tx => {
    now = conditions.now(edit tx)
    (wanted.checked(edit tx, now), conditions.passages(edit tx))
  })

  wanted_timing = wanted.timing()
  found = request.compute(() => timing.new_route(passages, journey, wanted_timing))
    else fail no_route(is_timed: wanted_timing is not none)
  found.itinerary()
}
