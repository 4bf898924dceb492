import keys
import server/access_test { Customer }
import server/scenarios { anonymous }
import server/test_db
import server/two_worlds
import ./routing/network { Limits }
import ./scenes { add_account, moderator, santa_justa, with_server }

with scenarios
with keys.Keys, keys.KeyChecks = scenes.test_keys()

fn set_up_traveler(name: Str) -> Customer {
  traveler = add_account(name, :traveler)

  // Each has their own hour, or the second's trips would be planned around the first's closure.
  hour = if name == access_test.names[0] { 12 } else { 14 }
  for minute in [10, 20] {
    out = scenes.save_trip(traveler, "{hour}:{minute}", "{name} goes out")
    expect scenes.save_return(traveler, out, "{hour}:{minute + 20}").status() == 201
  }

  _ = traveler.get("/trips?after={traveler.get("/trips?limit=1").text_at("next")}")

  closure_id = scenes.close(moderator(), santa_justa, "{hour}:00", "{hour}:59")
  broken = "/closures/{closure_id}/broken-trips"
  _ = traveler.get("{broken}?after={traveler.get("{broken}?limit=1").text_at("next")}")
  _ = moderator().post("/links/1/all-clears", `{"checked_at": "2027-03-01T08:00:00Z"}`)

  Customer {
    people: [traveler],
    staff: [moderator()],
    staff_only: [
      "POST /accounts",
      "POST PUT DELETE /places/*",
      "POST /links",
      "PUT DELETE /links/:id",
      "/links/:link_id/closures",
      "/links/:link_id/all-clears",
      "PUT DELETE /closures/:id",
    ],
    never_changes: [
      ([traveler], "select id, name, role from account"),
      ([traveler], "select account::text from account where name <> {name}"),
      ([traveler], "select * from place"),
      ([traveler], "select * from link"),
      ([traveler], "select * from closure"),
      ([traveler], "select * from all_clear"),
    ],
  }
}

// This finds each route by itself, including any that's added later.
test "each route keeps travelers apart, and out of what operators and moderators keep" {
  set_time_limit(5m)
  access_test.run(with_server, set_up_traveler, read_rows: test_db.rows, [
    :shared("/places/*"),
    :shared("/links/*"),
    :shared("/reports/*"),
    :shared("/route"),
    :shared("GET /closures"),
    :shared("GET /closures/:id"),
    :shared_input("GET /closures/:id/broken-trips", "id"),
    :shared_input("POST /trips", "from_place"),
    :shared_input("POST /trips", "to_place"),
  ])
}

test "someone who doesn't run a closure can't tell whether another traveler has a trip" {
  set_time_limit(5m)
  two_worlds.run(with_server, worlds => {
    (ann, bo) = (add_account("ann", :traveler), add_account("bo", :traveler))
    emel = add_account("emel", :operator)
    _ = scenes.save_trip(bo, "12:00")

    // Ids count all the trips that were ever saved (see NOTES.md), so both worlds use one up.
    _ = worlds.secretly_either(
      owner: ann,
      outsiders: [bo, emel, anonymous()],
      () => scenes.save_trip(ann, "12:00"),
      () => ann.delete(scenes.path_of(scenes.save_trip(ann, "18:00", "Never mind"))),
    )

    closure_id = scenes.close(moderator(), santa_justa, "12:00", "14:00")
    worlds.also_get(["/trips?limit=1", "/closures/{closure_id}/broken-trips?limit=1"])
  })
}

test "those who run a closure can't tell a trip's owner, name, limits or deadline" {
  set_time_limit(5m)
  two_worlds.run(with_server, worlds => {
    (ann, bo) = (add_account("ann", :traveler), add_account("bo", :traveler))
    carris = add_account("carris", :operator)

    // These limits and times lead to the same route and the same alternative as the usual ones.
    limits = Limits { max_slope_percent: 7, max_curb_mm: 25, min_width_mm: 750 }
    due = scenes.today("12:07")
    _ = worlds.secretly_either(
      owner: ann,
      outsiders: [carris, moderator()],
      () => scenes.save_trip(ann, "12:00"),
      () => scenes.save_trip(
        bo,
        "12:00",
        "Chemotherapy",
        limits: limits,
        arrives_by: due,
        max_minutes: 45,
      ),
    )

    closure_id = scenes.close(carris, santa_justa, "12:00", "14:00")
    listed = carris.get("/closures/{closure_id}/broken-trips")
    expect scenes.links_of(listed, "items.0.alternative.") == [1, 4, 5, 6]
  })
}
