import json
import keys
import tasks
import server/scenarios { anonymous }
import ./scenes {
  add_account, broken_by, close, links_of, moderator, santa_justa, save_trip, today, tomorrow,
  wait_until, with_server,
}

with scenarios
with keys.Keys, keys.KeyChecks = scenes.test_keys()

test "a closure breaks just the trips that are on its link during it" {
  with_server(() => {
    (ann, carris) = (add_account("ann", :traveler), add_account("carris", :operator))
    ids = ["11:53", "11:54", "13:55", "13:56"].map(clock => save_trip(ann, clock).int_at("id"))
    expect broken_by(close(carris, 7, "12:00", none), carris).is_empty()

    closure_id = close(carris, santa_justa, "12:00", "14:00")
    expect broken_by(closure_id, carris) == [ids[1], ids[2]]
    expect ids.map(id => ann.get("/trips/{id}").text_at("status"))
      == ["on_track", "broken", "broken", "on_track"]

    // One goes round, and the other waits a minute.
    listed = carris.get("/closures/{closure_id}/broken-trips")
    expect links_of(listed, "items.0.route.") == [1, 2]
    expect links_of(listed, "items.0.alternative.") == [1, 4, 5, 6]
    expect listed.text_at("items.1.alternative.arrives_at") == today("14:03")

    // An alternative avoids other closures too.
    _ = close(carris, 4, "12:00", none)
    open_ended = close(carris, santa_justa, "14:00", none)
    expect broken_by(open_ended, carris) == [ids[2], ids[3]]
    expect carris.get("/closures/{open_ended}/broken-trips").json_at("items.0.alternative")
      == "null"
  })
}

test "the list and a trip's own status agree to the microsecond" {
  with_server(() => {
    ann = add_account("ann", :traveler)
    trip_id = save_trip(ann, "12:00").int_at("id")
    closure_id = close(moderator(), santa_justa, "12:00", none)

    // She's in the elevator from the second of these times up to the fifth.
    edges = ["03:59.999999", "04:00", "04:00.000001", "06:59.999999", "07:00", "07:00.000001"].map(
      clock => "2027-03-01T12:{clock}Z"
    )
    for start in 0..edges.size {
      for end in start + 1..=edges.size {
        dates = json.object().put("starts_at", edges[start]).put("ends_at", edges.get(end))
        amended = moderator().put("/closures/{closure_id}", dates.put("reason", "Repairs").finish())
        expect amended.status() == 204

        is_broken = start < 4 and end > 1
        expect broken_by(closure_id, moderator()).has(trip_id) == is_broken
        expect (ann.get("/trips/{trip_id}").text_at("status") == "broken") == is_broken
      }
    }
  })
}

test "only those who run a closure see other people's trips, and not whose they are" {
  with_server(() => {
    (ann, bo) = (add_account("ann", :traveler), add_account("bo", :traveler))
    (carris, emel) = (add_account("carris", :operator), add_account("emel", :operator))
    ids = [save_trip(ann, "12:00").int_at("id"), save_trip(bo, "12:00").int_at("id")]
    closure_id = close(carris, santa_justa, "12:00", "14:00")
    expect broken_by(closure_id, carris) == ids and broken_by(closure_id, moderator()) == ids
    expect broken_by(closure_id, ann) == [ids[0]] and broken_by(closure_id, emel).is_empty()

    path = "/closures/{closure_id}/broken-trips"
    for private in ["dentist", "traveler", "max_"] { expect not carris.get(path).contains(private) }
    expect anonymous().get(path).status() == 401
    expect carris.get("/closures/99/broken-trips").status() == 404
  })
}

test "the list has pages, and drops a trip a day after it should have arrived" {
  with_server(() => {
    ann = add_account("ann", :traveler)
    ids = ["22:54", "12:00"].map(clock => save_trip(ann, clock).int_at("id"))
    closure_id = close(moderator(), 1, "09:00", none)
    path = "/closures/{closure_id}/broken-trips?limit=1"
    expect ann.get("{path}&after={ann.get(path).text_at("next")}").int_at("items.0.trip_id")
      == ids[1]

    // The first waits overnight for the elevator, so its closed leg grows well over a day old.
    expect ann.get("/trips/{ids[0]}").text_at("route.arrives_at") == tomorrow("07:03")
    wait_until(tomorrow("12:07"), offset: -5s)
    expect broken_by(closure_id, ann) == ids
    wait_until(tomorrow("12:07"))
    expect broken_by(closure_id, ann) == [ids[0]]
    wait_until("2027-03-03T07:03:00Z", offset: -5s)
    expect broken_by(closure_id, ann) == [ids[0]]
    wait_until("2027-03-03T07:03:00Z")
    expect broken_by(closure_id, ann).is_empty()
  })
}

test "a trip that's saved as a closure is posted either avoids it or is listed" {
  with_server(() => {
    (ann, carris) = (add_account("ann", :traveler), add_account("carris", :operator))
    (trip_id, closure_id) = simulate(only: [], () => {
      tasks.all(
        () => save_trip(ann, "12:00").int_at("id"),
        () => close(carris, santa_justa, "12:00", "14:00"),
      )
    })

    uses_elevator = links_of(ann.get("/trips/{trip_id}"), "route.").has(santa_justa)
    expect uses_elevator == broken_by(closure_id, carris).has(trip_id)
  })
}
