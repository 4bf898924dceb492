import keys
import server/scenarios { anonymous, wait }
import ./scenes {
  add_account, close, closure_json, links_of, moderator, route_to_carmo, santa_justa, today,
  with_server,
}

with scenarios
with keys.Keys, keys.KeyChecks = scenes.test_keys()

test "a route beats a closure, goes round it or waits it out" {
  with_server(() => {
    _ = close(add_account("carris", :operator), santa_justa, "12:00", "14:00")
    expect links_of(route_to_carmo("11:53")) == [1, 2]
    expect links_of(route_to_carmo("11:54")) == [1, 4, 5, 6]

    nearly_over = route_to_carmo("13:50")
    expect links_of(nearly_over) == [1, 2] and nearly_over.int_at("legs.1.wait_minutes") == 6
  })
}

test "a closure with no end lasts until it's amended or lifted" {
  with_server(() => {
    carris = add_account("carris", :operator)
    path = "/closures/{close(carris, santa_justa, "08:00", none)}"
    _ = close(carris, 5, "08:00", none)
    expect anonymous().get(path).json_at("ends_at") == "null"
    expect route_to_carmo("12:00").status() == 422

    expect carris.put(path, closure_json("08:00", "13:00")).status() == 204
    expect route_to_carmo("12:00").text_at("arrives_at") == today("13:03")
    expect carris.delete(path).status() == 204
    expect route_to_carmo("12:00").text_at("arrives_at") == today("12:07")
  })
}

test "only a closure's operator or a moderator changes it" {
  with_server(() => {
    path = "/closures/{close(add_account("carris", :operator), santa_justa, "12:00", none)}"
    (ann, emel) = (add_account("ann", :traveler), add_account("emel", :operator))
    shorter = closure_json("12:00", "12:01")
    expect ann.post("/links/{santa_justa}/closures", shorter).status() == 403
    expect ann.put(path, shorter).status() == 403 and ann.delete(path).status() == 403
    expect emel.put(path, shorter).status() == 404 and emel.delete(path).status() == 404
    expect moderator().put(path, shorter).status() == 204
    expect moderator().delete(path).status() == 204
  })
}

test "a closure needs a real link, and an end that's still to come" {
  with_server(() => {
    expect moderator().post("/links/99/closures", closure_json("12:00", none)).status() == 404
    for (start, end) in [("12:00", "12:00"), ("12:00", "11:00"), ("07:00", "08:00")] {
      expect moderator().post("/links/1/closures", closure_json(start, end)).text_at("field")
        == "ends_at"
    }
  })
}

test "a closure that has ended leaves the list, and can't be amended" {
  with_server(() => {
    id = close(moderator(), santa_justa, "09:00", "09:05")
    _ = close(moderator(), 5, "12:00", none)
    expect anonymous().get("/closures").int_at("items.size") == 2
    expect anonymous().get("/closures?link_id={santa_justa}").int_at("items.size") == 1

    wait(5m)
    expect anonymous().get("/closures?link_id={santa_justa}").int_at("items.size") == 0
    expect moderator().put("/closures/{id}", closure_json("09:00", none)).text_at("code") == "ended"
  })
}

test "a retry posts one closure, even if a reply is lost" {
  with_server(() => {
    carris = add_account("carris", :operator).with_header("idempotency-key", "k")
    body = closure_json("12:00", none)
    _ = simulate(only: [:lost_reply], () => carris.post("/links/{santa_justa}/closures", body))
    expect carris.post("/links/{santa_justa}/closures", body).status() == 201
    expect anonymous().get("/closures").int_at("items.size") == 1
  })
}
