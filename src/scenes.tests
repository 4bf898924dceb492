// Helpers for tests that run the real server beside a new database, on a simulated network and
// clock. The clock starts on Monday 2027-03-01, just after 09:00, when Lisbon is on UTC.
import json
import keys { FakeKeys }
import time
import server/db { Schema }
import server/scenarios { Reply, TestClient, anonymous, as_user, wait }
import server/test_db
import ./access { Role }
import ./database
import ./main as server
import ./routing/network { Limits }

const admin_token: Str = "the admin's token for tests"

// The test database accepts any client, so its password is empty.
pub fn test_keys() -> FakeKeys {
  FakeKeys.with_keys([("DATABASE_URL", "".bytes), ("ADMIN_TOKEN", admin_token.bytes)])
}

pub fn with_server(scene: fn()) { test_db.run(server.main, database.Migrations.steps, scene) }

pub fn with_token(name: Str, token: Str) -> TestClient {
  as_user(name).with_header("authorization", "Bearer {token}")
}

pub fn moderator() -> TestClient { with_token("admin", admin_token) }

pub fn add_account(name: Str, role: Role) -> TestClient {
  body = json.object().text("name", name).text("role", role.name).finish()
  id = moderator().post("/accounts", body).int_at("id")
  with_token(name, moderator().post("/accounts/{id}/token", "").text_at("token"))
}

pub fn add_place(name: Str) -> Int {
  moderator().post("/places", json.object().text("name", name).finish()).int_at("id")
}

// A five-minute ramp that most wheelchairs can take.
pub fn ramp_json(from_place: Int, to_place: Int) -> Text {
  """
    \{"name": "Ramp", "kind": "ramp", "from_place": {from_place}, "to_place": {to_place},
     "minutes": 5, "slope_percent": 4.5, "curb_mm": 10, "width_mm": 1200, "hours": []}
    """
}

// ## The sample network

pub const rossio = 1
pub const carmo = 3
pub const castle = 10

pub const santa_justa = 2  // The elevator, open from 07:00 to 23:00.
pub const baixa = 10       // The elevator that's the only way up to the castle.

pub const usual_limits: Str = "max_slope_percent=6&max_curb_mm=20&min_width_mm=800"

// The elevator as it is now, in the form that a moderator sends to change it.
pub fn santa_justa_json() -> Text {
  anonymous().get("/links/{santa_justa}").body.replace(`"id":2,`, "")
}

// A time of day such as "09:30", on the day that the scene begins.
pub fn today(clock: Str) -> Text { "2027-03-01T{clock}:00.000Z" }

pub fn tomorrow(clock: Str) -> Text { "2027-03-02T{clock}:00.000Z" }

// Requests take time, so none can be made on the dot. By default the next is made just after.
pub fn wait_until(moment: Str, offset: Duration = 10ms) {
  wait((time.parse(moment) else panic("the test gives a time")) + offset - Clock.now(), jumps: 1)
}

// By Santa Justa, that's links 1 and 2, and the traveler is in the elevator 4 to 7 minutes after
// leaving. By the Chiado's elevator, which opens at 10:00, it's links 1, 4, 5 and 6, in 21 minutes.
pub fn route_to_carmo(clock: Str, limits: Str = usual_limits) -> Reply {
  anonymous().get("/route?from_place={rossio}&to_place={carmo}&departs_at={today(clock)}&{limits}")
}

// The times at which the itinerary at `path` leaves and arrives.
pub fn times_of(reply: Reply, path: Str = "") -> (Text, Text) {
  (reply.text_at("{path}departs_at"), reply.text_at("{path}arrives_at"))
}

// The links of the itinerary at `path` in the reply, which is empty or ends in a dot.
pub fn links_of(reply: Reply, path: Str = "") -> List<Int> {
  List.filled_by(reply.int_at("{path}legs.size"), i => reply.int_at("{path}legs.{i}.link_id"))
}

pub fn expect_no_route(reply: Reply, why: Str) {
  expect reply.status() == 422 and reply.text_at("code") == "no_route"
  expect reply.text_at("error") == why
}

pub fn closure_json(start: Str, end: Str?) -> Text {
  ends_at = end.map(clock => today(clock))
  json.object()
    .put("starts_at", today(start))
    .put("ends_at", ends_at)
    .put("reason", "Repairs")
    .finish()
}

// Returns the closure's id.
pub fn close(operator: TestClient, link_id: Int, start: Str, end: Str?) -> Int {
  operator.post("/links/{link_id}/closures", closure_json(start, end)).int_at("id")
}

pub fn report(traveler: TestClient, link_id: Int) -> Reply {
  traveler.post("/links/{link_id}/reports", `{"note": "A van is parked across the door"}`)
}

// Saves the journey of `route_to_carmo`, unless it's given other places or limits. A time that
// isn't given is left out of the body. `raw_members` is JSON, for a value that no other parameter
// can hold.
pub fn save_trip(
  traveler: TestClient,
  clock: Str? = none,
  name: Str = "To the dentist",
  from_place: Int = rossio,
  to_place: Int = carmo,
  limits: Limits = Limits { max_slope_percent: 6, max_curb_mm: 20, min_width_mm: 800 },
  arrives_by: Str? = none,
  max_minutes: Int? = none,
  raw_members: Str? = none,
) -> Reply {
  var members = """
    "name": {json.quote(name)}, "from_place": {from_place}, "to_place": {to_place},
    "max_slope_percent": {limits.max_slope_percent}, "max_curb_mm": {limits.max_curb_mm},
    "min_width_mm": {limits.min_width_mm}
    """
  if clock is some(at) { members.add(", \"departs_at\": \"{today(at)}\"") }
  if arrives_by is some(due) { members.add(", \"arrives_by\": \"{due}\"") }
  if max_minutes is some(most) { members.add(", \"max_minutes\": {most}") }
  if raw_members is some(raw) { members.add(", {raw}") }
  traveler.post("/trips", "\{{members}}")
}

pub fn path_of(trip: Reply) -> Text { "/trips/{trip.int_at("id")}" }

// Saves the way back from the trip that `first` shows. With no `clock`, it leaves now.
pub fn save_return(
  traveler: TestClient,
  first: Reply,
  clock: Str?,
  max_minutes: Int? = none,
) -> Reply {
  body = json.object().put("name", "Home").put("departs_at", clock.map(at => today(at)))
  traveler.post("{path_of(first)}/return", body.put("max_minutes", max_minutes).finish())
}

// A deadline, which is rounded down to 14:00.
pub const by_two: Str = "2027-03-01T14:00:30Z"

pub const timing_fields: List<Text> = [
  "arrives_by", "max_minutes", "late_minutes", "alternative_late_minutes",
]

pub fn timing_of(reply: Reply) -> Text {
  timing_fields.map(field => reply.json_at(field)).join(" ")
}

// Replans just before `clock`, so that a new route can leave then.
pub fn replan_at(clock: Str, traveler: TestClient, first: Reply, from_place: Int? = none) -> Reply {
  wait_until(today(clock), offset: -5s)
  traveler.post("{path_of(first)}/replan", json.object().put("from_place", from_place).finish())
}

// The ids of the trips on the closure's list.
pub fn broken_by(closure_id: Int, caller: TestClient) -> List<Int> {
  reply = caller.get("/closures/{closure_id}/broken-trips")
  List.filled_by(reply.int_at("items.size"), i => reply.int_at("items.{i}.trip_id"))
}
