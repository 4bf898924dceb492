import keys
import server/access_test { Customer }
import server/scenarios
import server/test_db
import ./scenes { add_account, moderator, santa_justa, with_server }

with scenarios
with keys.Keys, keys.KeyChecks = scenes.test_keys()

fn set_up_traveler(name: Str) -> Customer {
  traveler = add_account(name, :traveler)

  // Each has their own hour, or the second's trips would be planned around the first's closure.
  hour = if name == access_test.names[0] { 12 } else { 14 }
  for minute in [10, 20] {
    _ = scenes.save_trip(traveler, "{hour}:{minute}", "{name} goes out")
  }

  _ = traveler.get("/trips?after={traveler.get("/trips?limit=1").text_at("next")}")

  closure_id = scenes.close(moderator(), santa_justa, "{hour}:00", "{hour}:59")
  broken = "/closures/{closure_id}/broken-trips"
  _ = traveler.get("{broken}?after={traveler.get("{broken}?limit=1").text_at("next")}")
  _ = moderator().post("/links/1/all-clears", `{"checked_at": "2027-03-01T08:00:00Z"}`)

  Customer {
    people: [traveler],
    staff: [moderator()],
    staff_only: [
      "/accounts/*",
      "POST PUT DELETE /places/*",
      "POST /links",
      "PUT DELETE /links/:id",
      "/links/:link_id/closures",
      "/links/:link_id/all-clears",
      "PUT DELETE /closures/:id",
    ],
    never_changes: [
      ([traveler], "select account::text from account"),
      ([traveler], "select * from place"),
      ([traveler], "select * from link"),
      ([traveler], "select * from closure"),
      ([traveler], "select * from all_clear"),
    ],
  }
}

// This finds each route by itself, including any that's added later.
test "each route keeps travelers apart, and out of what operators and moderators keep" {
  set_time_limit(5m)
  access_test.run(with_server, set_up_traveler, read_rows: test_db.rows, [
    :shared("/places/*"),
    :shared("/links/*"),
    :shared("/reports/*"),
    :shared("/route"),
    :shared("GET /closures"),
    :shared("GET /closures/:id"),
    :shared_input("GET /closures/:id/broken-trips", "id"),
    :shared_input("POST /trips", "from_place"),
    :shared_input("POST /trips", "to_place"),
  ])
}
