// Helpers for tests that run the real server beside a new database, on a simulated network and
// clock. The clock starts on Monday 2027-03-01, just after 09:00, when Lisbon is on UTC.
import json
import keys { FakeKeys }
import server/db { Schema }
import server/scenarios { TestClient, as_user }
import server/test_db
import ./access { Role }
import ./database
import ./main as server

const admin_token: Str = "the admin's token for tests"

// The test database accepts any client, so its password is empty.
pub fn test_keys() -> FakeKeys {
  FakeKeys.with_keys([("DATABASE_URL", "".bytes), ("ADMIN_TOKEN", admin_token.bytes)])
}

pub fn with_server(scene: fn()) { test_db.run(server.main, database.Migrations.steps, scene) }

fn with_token(name: Str, token: Str) -> TestClient {
  as_user(name).with_header("authorization", "Bearer {token}")
}

pub fn moderator() -> TestClient { with_token("admin", admin_token) }

pub fn add_account(name: Str, role: Role) -> TestClient {
  body = json.object().text("name", name).text("role", role.name).finish()
  id = moderator().post("/accounts", body).int_at("id")
  with_token(name, moderator().post("/accounts/{id}/token", "").text_at("token"))
}

pub fn add_place(name: Str) -> Int {
  moderator().post("/places", json.object().text("name", name).finish()).int_at("id")
}

// A five-minute ramp that most wheelchairs can take.
pub fn ramp_json(from_place: Int, to_place: Int) -> Text {
  """
    \{"name": "Ramp", "kind": "ramp", "from_place": {from_place}, "to_place": {to_place},
     "minutes": 5, "slope_percent": 4.5, "curb_mm": 10, "width_mm": 1200}
    """
}
