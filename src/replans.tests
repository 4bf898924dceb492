import json
import keys
import server/scenarios { Reply, TestClient, wait }
import ./scenes {
  add_account, baixa, broken_by, by_two, castle, close, expect_no_route, links_of, moderator,
  path_of, replan_at, report, santa_justa, save_trip, times_of, timing_fields, timing_of, today,
  tomorrow, wait_until, with_server,
}

with scenarios
with keys.Keys, keys.KeyChecks = scenes.test_keys()

// ## A plain replan

test "replanning takes the alternative, and keeps the old route if there's none" {
  with_server(() => {
    ann = add_account("ann", :traveler)
    path = path_of(save_trip(ann, "12:00"))
    closure_ids = [santa_justa, 5].map(link_id => close(moderator(), link_id, "09:00", none))
    expect ann.post("{path}/replan", "").text_at("code") == "no_route"
    expect links_of(ann.get(path), "route.") == [1, 2]

    _ = moderator().delete("/closures/{closure_ids[1]}")
    offered = ann.get(path).json_at("alternative")
    expect add_account("bo", :traveler).post("{path}/replan", "").status() == 404
    replanned = ann.post("{path}/replan", "")
    expect replanned.json_at("route") == offered and replanned.text_at("status") == "on_track"
    expect ann.get("/closures/{closure_ids[0]}/broken-trips").int_at("items.size") == 0
  })
}

test "a trip that has begun is replanned from its next stop, and one that's over isn't" {
  with_server(() => {
    ann = add_account("ann", :traveler)
    path = path_of(save_trip(ann, "09:01"))
    planned = ann.get(path).json_at("route")
    wait(2m)
    replanned = ann.post("{path}/replan", "")
    expect replanned.json_at("route") == planned

    // She finishes the first link, and goes round from there.
    _ = close(moderator(), santa_justa, "09:00", none)
    detour = ann.post("{path}/replan", "")
    expect links_of(detour, "route.") == [1, 4, 5, 6] and detour.text_at("status") == "on_track"
    expect detour.text_at("route.legs.1.starts_at") == today("09:05")

    wait(3m)
    expect links_of(ann.post("{path}/replan", ""), "route.") == [4, 5, 6]

    wait(68m)
    expect ann.post("{path}/replan", "").text_at("code") == "finished"
  })
}

test "the link that a traveler is on can still break their trip after they replan" {
  with_server(() => {
    ann = add_account("ann", :traveler)
    path = path_of(save_trip(ann, "09:01"))
    (link_id, minutes) = each((1, 2), (santa_justa, 6))
    wait(1m * minutes)
    expect ann.post("{path}/replan", "").text_at("status") == "on_track"

    closure_id = close(moderator(), link_id, "09:00", none)
    expect ann.get(path).text_at("status") == "broken"
    expect moderator().get("/closures/{closure_id}/broken-trips").int_at("items.size") == 1
  })
}

test "a traveler who's held is replanned from below the closure, with no leg in front" {
  with_server(() => {
    ann = add_account("ann", :traveler)
    trip_id = save_trip(ann, "12:00").int_at("id")
    closure_id = close(moderator(), santa_justa, "11:00", none)

    wait_until(today("12:10"), offset: -5s)
    held = ann.get("/trips/{trip_id}")
    expect held.text_at("status") == "broken" and links_of(held, "alternative.") == [4, 5, 6]
    expect held.int_at("alternative.from_place") == 2
    expect held.text_at("alternative.departs_at") == today("12:10")
    expect held.text_at("alternative.arrives_at") == today("12:27")

    replanned = ann.post("/trips/{trip_id}/replan", "")
    expect replanned.json_at("route") == held.json_at("alternative")
    expect replanned.text_at("status") == "on_track"
    expect broken_by(closure_id, moderator()).is_empty()
  })
}

test "from_place in the query is ignored, so that's a plain replan" {
  with_server(() => {
    ann = add_account("ann", :traveler)
    path = path_of(save_trip(ann, "12:00"))
    _ = close(moderator(), 7, "11:00", none)
    replanned = ann.post("{path}/replan?from_place=5", "")
    expect links_of(replanned, "route.") == [1, 2] and replanned.int_at("route.from_place") == 1
  })
}

// ## Saying where the traveler is

test "a traveler who got past a closure says so, and is no longer held" {
  with_server(() => {
    ann = add_account("ann", :traveler)
    path = path_of(save_trip(ann, "12:00", to_place: castle))
    wait_until(today("12:17"), offset: -5s)
    closure_id = close(moderator(), baixa, "12:15", none)
    expect ann.get(path).text_at("status") == "on_track"
    _ = moderator().put("/closures/{closure_id}", scenes.closure_json("12:14", none))
    expect ann.get(path).text_at("status") == "broken"

    replanned = ann.post("{path}/replan", `{"from_place": 9}`)
    expect links_of(replanned, "route.") == [12] and replanned.text_at("status") == "on_track"
    expect replanned.text_at("route.departs_at") == today("12:17")
    expect replanned.text_at("route.arrives_at") == today("12:20")
  })
}

test "a report doesn't hold a traveler, but they can start a finished trip again" {
  with_server(() => {
    (ann, bo) = (add_account("ann", :traveler), add_account("bo", :traveler))
    path = path_of(save_trip(ann, "12:00"))
    wait_until(today("12:05"))
    _ = report(ann, santa_justa)

    wait_until(today("12:10"), offset: -5s)
    expect ann.get(path).text_at("status") == "finished"
    for body in ["", `{}`, `{"from_place": null}`] {
      expect ann.post("{path}/replan", body).status() == 409
    }

    expect ann.post("{path}/replan", `{"from_place": 99}`).status() == 400

    replanned = ann.post("{path}/replan", `{"from_place": 2}`)
    expect links_of(replanned, "route.") == [4, 5, 6] and replanned.text_at("status") == "on_track"
    expect replanned.text_at("route.arrives_at") == today("12:27")
    expect bo.post("{path}/replan", `{"from_place": 2}`).status() == 404
  })
}

test "from a given place a route leaves no sooner than planned, and from its end it's empty" {
  with_server(() => {
    ann = add_account("ann", :traveler)
    path = path_of(save_trip(ann, "12:00"))
    for (place, link_ids) in [(scenes.carmo, List<Int>()), (2, [santa_justa])] {
      replanned = ann.post("{path}/replan", json.object().put("from_place", place).finish())
      expect links_of(replanned, "route.") == link_ids
      expect replanned.int_at("route.to_place") == scenes.carmo
      expect replanned.text_at("route.departs_at") == today("12:00")
    }
  })
}

test "a replan that's refused changes nothing" {
  with_server(() => {
    ann = add_account("ann", :traveler)
    saved = save_trip(ann, "12:00")
    path = path_of(saved)
    for (body, field) in [
      (`{"from_place": 99}`, "from_place"),
      (`{"from_place": ""}`, "from_place"),
      (`{"from_place": 2, "to_place": 4}`, "to_place"),
      (`{"form_place": 2}`, "form_place"),
    ] {
      refused = ann.post("{path}/replan", body)
      expect refused.status() == 400 and refused.text_at("field") == field
    }

    expect ann.post("{path}/replan", `{"from_place": 2`).status() == 400
    _ = close(moderator(), baixa, "11:00", none)
    expect ann.post("{path}/replan", `{"from_place": 10}`).status() == 422
    expect ann.get(path).body == saved.body
  })
}

// ## With a deadline, or a limit on the time out

test "before it has begun, a trip may be replanned to leave earlier" {
  with_server(() => {
    ann = add_account("ann", :traveler)
    path = path_of(save_trip(ann, arrives_by: by_two))
    closure_id = close(moderator(), santa_justa, "13:00", none)

    broken = ann.get(path)
    expect broken.text_at("status") == "broken" and links_of(broken, "alternative.") == [1, 4, 5, 6]
    expect broken.text_at("alternative.departs_at") == today("13:39")
    expect broken.int_at("alternative_late_minutes") == 0

    listed = moderator().get("/closures/{closure_id}/broken-trips")
    expect listed.json_at("items.0.alternative") == broken.json_at("alternative")
    for field in timing_fields { expect not listed.contains(field) }

    expect ann.post("{path}/replan", "").json_at("route") == broken.json_at("alternative")
    nearer = ann.post("{path}/replan", `{"from_place": 5}`)
    expect nearer.text_at("route.departs_at") == today("13:47")
    expect links_of(nearer, "route.") == [5, 6]
    expect ann.post("{path}/replan", "").body == nearer.body
  })
}

test "if nothing is on time, the least late route is offered, and says how late it is" {
  with_server(() => {
    ann = add_account("ann", :traveler)
    saved = save_trip(ann, "13:45", arrives_by: by_two)
    expect saved.text_at("route.departs_at") == today("13:53")

    path = path_of(saved)
    closure_id = close(moderator(), santa_justa, "13:00", none)
    broken = ann.get(path)
    expect times_of(broken, "alternative.") == (today("13:45"), today("14:06"))
    expect broken.int_at("late_minutes") == 0 and broken.int_at("alternative_late_minutes") == 6

    late = ann.post("{path}/replan", "")
    expect late.text_at("status") == "on_track" and late.int_at("late_minutes") == 6

    _ = moderator().delete("/closures/{closure_id}")
    expect ann.post("{path}/replan", "").body == saved.body
  })
}

test "a late route still keeps max_minutes" {
  with_server(() => {
    ann = add_account("ann", :traveler)
    saved = save_trip(ann, "13:45", arrives_by: by_two, max_minutes: 20)
    path = path_of(saved)
    closure_id = close(moderator(), santa_justa, "13:00", none)
    stuck = ann.get(path)
    expect stuck.text_at("status") == "broken" and stuck.json_at("alternative") == "null"
    expect stuck.json_at("alternative_late_minutes") == "null"
    expect ann.post("{path}/replan", "").status() == 422

    _ = moderator().put("/closures/{closure_id}", scenes.closure_json("13:00", "14:30"))
    later = ann.get(path)
    expect times_of(later, "alternative.") == (today("14:26"), today("14:33"))
    expect links_of(later, "alternative.") == [1, 2]
    expect later.int_at("alternative_late_minutes") == 33
  })
}

test "with max_minutes alone, a trip goes back to an earlier time when that reopens" {
  with_server(() => {
    ann = add_account("ann", :traveler)
    closure_id = close(moderator(), santa_justa, "13:00", "15:00")
    saved = save_trip(ann, "13:45", max_minutes: 10)
    expect times_of(saved, "route.") == (today("14:56"), today("15:03"))

    _ = moderator().delete("/closures/{closure_id}")
    replanned = ann.post("{path_of(saved)}/replan", "")
    expect times_of(replanned, "route.") == (today("13:45"), today("13:52"))
    expect timing_of(replanned) == "null 10 null null"
  })
}

test "once a trip has begun it goes on as soon as it can, however it's replanned" {
  with_server(() => {
    ann = add_account("ann", :traveler)
    path = path_of(save_trip(ann, arrives_by: by_two, max_minutes: 10))
    wait_until(today("13:55"))
    _ = close(moderator(), santa_justa, "13:00", none)
    broken = ann.get(path)
    expect broken.int_at("alternative.from_place") == 2
    expect links_of(broken, "alternative.") == [4, 5, 6]
    expect times_of(broken, "alternative.") == (today("13:57"), today("14:14"))
    expect broken.int_at("alternative_late_minutes") == 14

    wait_until(today("14:04"), offset: 30s)
    moved = ann.post("{path}/replan", `{"from_place": 5}`)
    expect links_of(moved, "route.") == [5, 6] and moved.int_at("late_minutes") == 18
    expect times_of(moved, "route.") == (today("14:05"), today("14:18"))
    for _ in 0..2 { expect ann.post("{path}/replan", "").body == moved.body }
  })
}

// ## Still at home

// Its alternative leaves at 07:47 the next day, until its own departure has passed.
fn broken_evening_trip(traveler: TestClient) -> Reply {
  saved = save_trip(traveler, "19:58", to_place: castle, max_minutes: 60)
  _ = close(moderator(), 12, "19:00", "21:00")
  saved
}

test "a replan from home keeps max_minutes, and the trip begins at its new departure" {
  with_server(() => {
    ann = add_account("ann", :traveler)
    saved = broken_evening_trip(ann)

    // Home is still home after a replan from another place, on the way out or off it.
    if each(true, false) {
      expect replan_at("20:05", ann, saved, each(2, 6)).status() == 200
    }

    morning = replan_at("20:10", ann, saved, 1)
    expect times_of(morning, "route.") == (tomorrow("07:47"), tomorrow("08:09"))
    expect morning.int_at("route.wait_minutes") == 0
    expect replan_at("20:15", ann, saved).body == morning.body

    wait_until(tomorrow("07:47"))
    _ = report(ann, 12)
    expect ann.get(path_of(saved)).int_at("alternative.from_place") == 2
    expect ann.get(path_of(saved)).int_at("alternative.total_minutes") == 120
  })
}

test "a replan from another place goes on at once, even if the route now starts there" {
  with_server(() => {
    ann = add_account("ann", :traveler)
    saved = broken_evening_trip(ann)
    for (clock, wait_minutes) in [("20:10", 695), ("20:11", 694)] {
      onward = replan_at(clock, ann, saved, 2)
      expect times_of(onward, "route.") == (today(clock), tomorrow("08:03"))
      expect onward.int_at("route.wait_minutes") == wait_minutes
    }
  })
}

test "a replan from home is the least late, if it can't be on time" {
  with_server(() => {
    ann = add_account("ann", :traveler)
    late = replan_at("13:55", ann, save_trip(ann, arrives_by: by_two), 1)
    expect late.text_at("route.departs_at") == today("13:55") and late.int_at("late_minutes") == 2
  })
}

test "a replan from home may be a day late and no more, but one from elsewhere still goes on" {
  with_server(() => {
    ann = add_account("ann", :traveler)
    paths = List.filled_by(2, _ => path_of(save_trip(ann, arrives_by: today("14:00"))))
    wait_until(tomorrow("13:52"), offset: 30s)
    last_chance = ann.post("{paths[0]}/replan", `{"from_place": 1}`)
    expect last_chance.text_at("route.departs_at") == tomorrow("13:53")
    expect last_chance.int_at("late_minutes") == 1440

    wait_until(tomorrow("13:53"), offset: 30s)
    expect_no_route(
      ann.post("{paths[1]}/replan", `{"from_place": 1}`),
      "no route within these limits fits these times",
    )

    onward = ann.post("{paths[1]}/replan", `{"from_place": 2}`)
    expect onward.text_at("route.departs_at") == tomorrow("13:54")
    expect onward.int_at("late_minutes") == 1437
  })
}

test "a replan from home that can't keep max_minutes changes nothing" {
  with_server(() => {
    ann = add_account("ann", :traveler)
    saved = save_trip(ann, arrives_by: by_two, max_minutes: 20)
    _ = close(moderator(), santa_justa, "13:00", none)
    wait_until(today("13:54"))
    before = ann.get(path_of(saved))
    expect links_of(before, "alternative.") == [4, 5, 6]

    refused = replan_at("13:55", ann, saved, 1)
    expect refused.status() == 422 and refused.text_at("code") == "no_route"
    expect ann.get(path_of(saved)).body == before.body
  })
}
