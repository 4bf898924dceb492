import keys
import tasks
import server/db { Schema }
import server/scenarios { anonymous, wait }
import server/test_db
import ./database
import ./main as server
import ./scenes {
  add_account, close, closure_json, links_of, moderator, route_to_carmo, santa_justa, today,
  with_server, baixa, broken_by, castle, save_trip, times_of, tomorrow, wait_until,
}

with scenarios
with keys.Keys, keys.KeyChecks = scenes.test_keys()

test "a route beats a closure, goes round it or waits it out" {
  with_server(() => {
    _ = close(add_account("carris", :operator), santa_justa, "12:00", "14:00")
    expect links_of(route_to_carmo("11:53")) == [1, 2]
    expect links_of(route_to_carmo("11:54")) == [1, 4, 5, 6]

    nearly_over = route_to_carmo("13:50")
    expect links_of(nearly_over) == [1, 2] and nearly_over.int_at("legs.1.wait_minutes") == 6
  })
}

test "a closure with no end lasts until it's amended or lifted" {
  with_server(() => {
    carris = add_account("carris", :operator)
    path = "/closures/{close(carris, santa_justa, "08:00", none)}"
    _ = close(carris, 5, "08:00", none)
    expect anonymous().get(path).json_at("ends_at") == "null"
    expect route_to_carmo("12:00").status() == 422

    expect carris.put(path, closure_json("08:00", "13:00")).status() == 204
    expect route_to_carmo("12:00").text_at("arrives_at") == today("13:03")
    expect carris.delete(path).status() == 204
    expect route_to_carmo("12:00").text_at("arrives_at") == today("12:07")
  })
}

test "only a closure's operator or a moderator changes it" {
  with_server(() => {
    path = "/closures/{close(add_account("carris", :operator), santa_justa, "12:00", none)}"
    (ann, emel) = (add_account("ann", :traveler), add_account("emel", :operator))
    shorter = closure_json("12:00", "12:01")
    expect ann.post("/links/{santa_justa}/closures", shorter).status() == 403
    expect ann.put(path, shorter).status() == 403 and ann.delete(path).status() == 403
    expect emel.put(path, shorter).status() == 404 and emel.delete(path).status() == 404
    expect moderator().put(path, shorter).status() == 204
    expect moderator().delete(path).status() == 204
  })
}

test "a closure needs a real link, and an end that's still to come" {
  with_server(() => {
    expect moderator().post("/links/99/closures", closure_json("12:00", none)).status() == 404
    for (start, end) in [("12:00", "12:00"), ("12:00", "11:00"), ("07:00", "08:00")] {
      expect moderator().post("/links/1/closures", closure_json(start, end)).text_at("field")
        == "ends_at"
    }
  })
}

test "a closure that has ended leaves the list, and after a day can't be amended" {
  with_server(() => {
    id = close(moderator(), santa_justa, "09:00", "09:05")
    _ = close(moderator(), 5, "12:00", none)
    expect anonymous().get("/closures").int_at("items.size") == 2
    expect anonymous().get("/closures?link_id={santa_justa}").int_at("items.size") == 1

    wait(5m)
    expect anonymous().get("/closures?link_id={santa_justa}").int_at("items.size") == 0

    wait_until(tomorrow("09:05"))
    expect moderator().put("/closures/{id}", closure_json("09:00", none)).text_at("code") == "ended"
  })
}

test "a retry posts one closure, even if a reply is lost" {
  with_server(() => {
    carris = add_account("carris", :operator).with_header("idempotency-key", "k")
    body = closure_json("12:00", none)
    _ = simulate(only: [:lost_reply], () => carris.post("/links/{santa_justa}/closures", body))
    expect carris.post("/links/{santa_justa}/closures", body).status() == 201
    expect anonymous().get("/closures").int_at("items.size") == 1
  })
}

test "the list ignores a field that it doesn't know" {
  with_server(() => {
    id = close(moderator(), 7, "11:00", none)
    listed = anonymous().get("/closures?link=10")
    expect listed.int_at("items.size") == 1 and listed.int_at("items.0.id") == id
  })
}

// ## Extending a closure that has ended

test "extending a closure that overran holds its traveler again" {
  with_server(() => {
    (ann, carris) = (add_account("ann", :traveler), add_account("carris", :operator))
    trip_id = save_trip(ann, "12:00", to_place: castle).int_at("id")
    id = close(carris, baixa, "11:00", "12:40")
    wait_until(today("12:45"), offset: -5s)
    expect ann.get("/trips/{trip_id}").text_at("status") == "finished"

    expect carris.put("/closures/{id}", closure_json("11:00", "13:30")).status() == 204
    expect anonymous().get("/closures").int_at("items.0.id") == id
    expect broken_by(id, carris) == [trip_id]

    held = ann.get("/trips/{trip_id}")
    expect held.text_at("status") == "broken" and held.int_at("alternative.from_place") == 7
    expect times_of(held, "alternative.") == (today("12:45"), today("13:39"))
    expect held.int_at("alternative.wait_minutes") == 45
    expect links_of(held, "alternative.") == [10, 11, 12]
  })
}

test "an extended closure covers the time since its end, so it holds a traveler who came then" {
  with_server(() => {
    (ann, carris) = (add_account("ann", :traveler), add_account("carris", :operator))
    path = scenes.path_of(save_trip(ann, "12:00", to_place: castle))
    id = close(carris, baixa, "10:30", "11:40")
    wait_until(today("12:30"), offset: 30s)
    expect ann.get(path).text_at("status") == "finished"

    expect carris.put("/closures/{id}", closure_json("10:30", "13:00")).status() == 204
    held = ann.get(path)
    expect held.text_at("status") == "broken" and held.int_at("alternative.from_place") == 7
    expect times_of(held, "alternative.") == (today("12:31"), today("13:09"))
    expect links_of(held, "alternative.") == [10, 11, 12]
  })
}

test "a closure's operator can extend it until 24 hours after its end" {
  with_server(() => {
    (carris, emel) = (add_account("carris", :operator), add_account("emel", :operator))
    paths = [baixa, 12].map(link_id => "/closures/{close(carris, link_id, "11:00", "12:40")}")
    no_end = closure_json("11:00", none)

    wait_until(tomorrow("12:40"), offset: -5s)
    passed = carris.put(paths[0], closure_json("11:00", "13:30"))
    expect passed.status() == 400 and passed.text_at("field") == "ends_at"
    expect emel.put(paths[0], no_end).status() == 404
    expect carris.put(paths[0], no_end).status() == 204

    wait_until(tomorrow("12:40"))
    too_late = carris.put(paths[1], no_end)
    expect too_late.status() == 409 and too_late.text_at("code") == "ended"
  })
}

// Account 2 has closures 1 and 2, which have ended, and 999 more that haven't.
const nearly_full_quota: Sql = """
  insert into account (name, role) values ('carris', 'operator');
  insert into closure (link_id, operator_id, starts_at, ends_at, reason)
  select 13, 2, now() - interval '1 hour', case when i <= 2 then now() end, 'Repairs'
  from generate_series(1, 1001) i order by i
  """

test "an extended closure counts toward its own operator's quota, even in a race" {
  test_db.run(server.main, database.Migrations.steps, inserts: [nearly_full_quota], () => {
    carris = scenes.with_token("carris", moderator().post("/accounts/2/token", "").text_at("token"))
    no_end = closure_json("07:00", none)
    statuses = tasks.map_index(2, i => carris.put("/closures/{1 + i}", no_end).status())
    expect statuses.sorted() == [204, 409]

    one_more = carris.post("/links/13/closures", no_end)
    expect one_more.text_at("code") == "over_quota"

    still_ended = "/closures/{if statuses[0] == 409 { 1 } else { 2 }}"
    for caller in [carris, moderator()] {
      refused = caller.put(still_ended, no_end)
      expect refused.status() == 409 and refused.body == one_more.body
      expect caller.put("/closures/3", closure_json("07:00", "18:00")).status() == 204
    }

    expect carris.delete("/closures/3").status() == 204
    expect moderator().put(still_ended, no_end).status() == 204
  })
}
