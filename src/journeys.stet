// Plans a route for anyone who asks.
import error
import json { Json }
import url
import server/db { Tx }
import server/http { Anyone }
import server/verbs { Verbs }
import ./access { Bearer }
import ./conditions
import ./places
import ./replies
import ./routing/minutes { Instant }
import ./routing/network { Limits, Millimeters, SlopePercent }
import ./routing/planner { Journey }
import ./routing/route { Itinerary }

pub fn add_routes(edit router: http.Router<Bearer>) { router.read("GET /route", show_route) }

pub data JourneyRequest is Json {
  from_place: Int,
  to_place: Int,
  departs_at: Instant? = none,
  max_slope_percent: SlopePercent,
  max_curb_mm: Millimeters,
  min_width_mm: Millimeters,
}

// Otherwise an empty `departs_at` would be read as none, which means now.
pub JourneyRequest is http.Query { null_is_none = false }

const field_names: List<Text> = [
  "from_place", "to_place", "departs_at", "max_slope_percent", "max_curb_mm", "min_width_mm",
]

// The library refuses an unknown field in a body, but ignores one in a query.
fn check_field_names(request: http.Request) {
  (_, query) = request.target().cut('?')
  for field in url.parse_query(query else "") {
    if not field_names.has(field.name) {
      fail error.with_field(
        error.bad_request("isn't a known field", code: "unknown_name"),
        field.name,
      )
    }
  }
}

pub spec fn JourneyRequest.asks_for(self, journey: Journey) -> Bool {
  journey.origin == @from_place
    and journey.destination == @to_place
    and journey.limits.max_slope_percent == @max_slope_percent
    and journey.limits.max_curb_mm == @max_curb_mm
    and journey.limits.min_width_mm == @min_width_mm
    and if @departs_at is some(wanted) {
      journey.departure == minutes.round_up(wanted)
    } else {
      true
    }
}

// Fails with 400 if a place doesn't exist, or if the departure has passed.
pub fn JourneyRequest.checked(self, edit tx: Tx, now: Moment) -> Journey {
  claim if succeeds {
    @asks_for(result) and minutes.micros(result.departure) >= now.micros()
  }

  claim if succeeds and @departs_at is none { result.departure == minutes.round_up(now) }

  places.check_exists(edit tx, "from_place", @from_place)
  places.check_exists(edit tx, "to_place", @to_place)
  departs_at: Moment = @departs_at else now
  if departs_at < now {
    fail replies.invalid("departs_at", "has passed; leave it out to go now")
  }

  Journey {
    origin: @from_place,
    destination: @to_place,
    departure: minutes.round_up(departs_at),
    limits: Limits {
      max_slope_percent: @max_slope_percent,
      max_curb_mm: @max_curb_mm,
      min_width_mm: @min_width_mm,
    },
  }
}

pub fn no_route() -> error.Error {
  error.new(422, "no route within these limits arrives within 24 hours", code: "no_route")
}

// The names come first, so that a misspelled field is named as it was sent, and not as missing.
fn show_route(_: Anyone, request: http.Request, wanted: http.Later<JourneyRequest>) -> Itinerary {
  claim if succeeds {
    any http.Later<JourneyRequest>.read(_) returned sent {
      any plan_route(_, asked) returned planned { asked == sent and result == planned }
    }
  }

  check_field_names(request)
  plan_route(request, wanted.read())
}

fn plan_route(request: http.Request, wanted: JourneyRequest) -> Itinerary {
  // The planner is given what was asked for, and the whole of the network that was read.
  claim before planner.find_route(given, asked) {
    wanted.asks_for(asked)
      and any conditions.passages(_) returned loaded { identical(given, loaded[..]) }
  }

  claim if succeeds {
    any planner.find_route(_, _) returned some(best) { result == best.itinerary() }
  }

  (journey, passages) = db.snapshot(tx => {
    now = conditions.now(edit tx)
    (wanted.checked(edit tx, now), conditions.passages(edit tx))
  })

  found = request.compute(() => planner.find_route(passages, journey)) else fail no_route()
  found.itinerary()
}
