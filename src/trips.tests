import keys
import tasks
import server/scenarios { kill, start }
import ./scenes {
  add_account, close, moderator, route_to_carmo, santa_justa, save_trip, with_server,
}

with scenarios
with keys.Keys, keys.KeyChecks = scenes.test_keys()

test "a trip keeps the route that was planned, until it's deleted" {
  with_server(() => {
    ann = add_account("ann", :traveler)
    saved = save_trip(ann, "22:54")
    expect saved.status() == 201 and saved.json_at("route") == route_to_carmo("22:54").body
    expect saved.int_at("limits.max_curb_mm") == 20

    kill()
    start([])
    path = "/trips/{saved.int_at("id")}"
    expect ann.get(path).body == saved.body and ann.get("/trips").json_at("items.0") == saved.body
    expect ann.delete(path).status() == 204 and ann.get(path).status() == 404
  })
}

test "a trip with no route isn't saved" {
  with_server(() => {
    ann = add_account("ann", :traveler)
    for link_id in [santa_justa, 5] { _ = close(moderator(), link_id, "08:00", none) }
    expect save_trip(ann, "12:00").text_at("code") == "no_route"
    expect save_trip(ann, "08:00").text_at("field") == "departs_at"
    expect ann.get("/trips").int_at("items.size") == 0
  })
}

test "nobody else sees or deletes a trip" {
  with_server(() => {
    path = "/trips/{save_trip(add_account("ann", :traveler), "12:00").int_at("id")}"
    for other in [add_account("bo", :traveler), moderator()] {
      expect other.get(path).status() == 404 and other.delete(path).status() == 404
      expect other.get("/trips").int_at("items.size") == 0
    }
  })
}

test "of two trips that are saved at once, only one takes the last room in the quota" {
  set_time_limit(120s)
  with_server(() => {
    ann = add_account("ann", :traveler)
    for _ in 1..max_trips_per_traveler { expect save_trip(ann, "12:00").status() == 201 }
    expect tasks.map_index(2, _ => save_trip(ann, "12:00").status()).sorted() == [201, 409]
  })
}
