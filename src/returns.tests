import keys
import sql
import tasks
import server/db { Schema }
import server/scenarios { Reply, TestClient, anonymous, kill, start }
import server/test_db
import ./database
import ./main as server
import ./routing/network { Limits }
import ./scenes {
  add_account, broken_by, by_two, castle, close, links_of, moderator, path_of, replan_at, report,
  santa_justa, santa_justa_json, save_return, save_trip, times_of, timing_of, today, tomorrow,
  wait_until, with_server,
}

with scenarios
with keys.Keys, keys.KeyChecks = scenes.test_keys()

// ## The links and the times

test "a way back is a new trip by the same links, and the first is as it was" {
  with_server(() => {
    ann = add_account("ann", :traveler)
    first = save_trip(ann, "12:00")
    home = save_return(ann, first, "15:00")
    expect home.status() == 201 and home.int_at("id") != first.int_at("id")
    expect home.text_at("name") == "Home" and home.text_at("status") == "on_track"
    expect links_of(home, "route.") == [2, 1] and home.int_at("route.to_place") == 1
    expect times_of(home, "route.") == (today("15:00"), today("15:07"))
    expect home.text_at("route.legs.0.ends_at") == today("15:03")
    expect home.int_at("route.total_minutes") == 7 and home.int_at("route.wait_minutes") == 0
    expect home.json_at("limits") == first.json_at("limits")
    expect timing_of(home) == "null null null null"
    expect ann.get("/trips").json_at("items") == "[{first.body},{home.body}]"
  })
}

test "a way back leaves on a whole minute, and doesn't repeat the waits" {
  with_server(() => {
    ann = add_account("ann", :traveler)
    first = save_trip(ann, raw_members: `"departs_at": "2027-03-02T06:50:00Z"`)
    expect first.int_at("route.legs.1.wait_minutes") == 6

    body = `{"name": "Home", "departs_at": "2027-03-02T09:00:30Z"}`
    home = ann.post("{path_of(first)}/return", body)
    expect times_of(home, "route.") == (tomorrow("09:01"), tomorrow("09:08"))
    expect home.int_at("route.wait_minutes") == 0
  })
}

test "the way back from a finished trip leaves now, unless it's given a time" {
  with_server(() => {
    ann = add_account("ann", :traveler)
    path = path_of(save_trip(ann, "12:00"))
    wait_until(today("14:59"), offset: 30s)
    expect ann.get(path).text_at("status") == "finished"

    home =
      ann.post("{path}/return", each(`{"name": "Home"}`, `{"name": "Home", "departs_at": null}`))
    expect times_of(home, "route.") == (today("15:00"), today("15:07"))
  })
}

test "a way back may leave before the first trip has" {
  with_server(() => {
    ann = add_account("ann", :traveler)
    home = save_return(ann, save_trip(ann, "12:00"), "10:00")
    expect home.status() == 201 and links_of(home, "route.") == [2, 1]
    expect home.text_at("route.arrives_at") == today("10:07")
  })
}

test "the way back from a trip that goes nowhere is empty" {
  with_server(() => {
    ann = add_account("ann", :traveler)
    first = save_trip(ann, from_place: 3, to_place: 3, max_minutes: each(none, some(60)))
    home = save_return(ann, first, "15:00")
    expect links_of(home, "route.").is_empty() and home.int_at("route.to_place") == 3
    expect times_of(home, "route.") == (today("15:00"), today("15:00"))
  })
}

test "a way back keeps to a detour, until it's replanned" {
  with_server(() => {
    ann = add_account("ann", :traveler)
    _ = close(moderator(), santa_justa, "11:00", "13:00")
    first = save_trip(ann, "12:00")
    expect links_of(first, "route.") == [1, 4, 5, 6]

    home = save_return(ann, first, "15:00")
    expect links_of(home, "route.") == [6, 5, 4, 1]
    expect home.text_at("route.arrives_at") == today("15:21")

    replanned = ann.post("{path_of(home)}/replan", "")
    expect links_of(replanned, "route.") == [2, 1]
    expect replanned.text_at("route.arrives_at") == today("15:07")
    expect ann.get(path_of(first)).body == first.body
  })
}

test "a way back waits for a closure or a report, and is refused if it can't get through" {
  with_server(() => {
    ann = add_account("ann", :traveler)
    first = save_trip(ann, "12:00")
    closure_id = close(moderator(), santa_justa, "14:00", "16:00")
    waiting = save_return(ann, first, "15:00")
    expect links_of(waiting, "route.") == [2, 1] and waiting.text_at("status") == "on_track"
    expect times_of(waiting, "route.") == (today("15:00"), today("16:07"))

    _ = report(ann, 1)
    expect save_return(ann, first, "10:00").text_at("route.legs.1.starts_at") == today("11:01")

    // The Chiado's elevator is open, but she didn't come by it.
    _ = moderator().put("/closures/{closure_id}", scenes.closure_json("14:00", none))
    refused = save_return(ann, first, "15:00")
    expect refused.status() == 422 and refused.text_at("code") == "no_route"
    expect ann.get("/trips").int_at("items.size") == 3
  })
}

test "a way back goes by each link as it is now" {
  with_server(() => {
    ann = add_account("ann", :traveler)
    first = save_trip(ann, "12:00")
    path = "/links/{santa_justa}"
    elevator = santa_justa_json()
    _ = moderator().put(path, elevator.replace(`"minutes":3`, `"minutes":5`))
    expect times_of(save_return(ann, first, "15:00"), "route.") == (today("15:00"), today("15:09"))

    for (before, after) in [
      (`"curb_mm":10`, `"curb_mm":21`),
      (`"slope_percent":0.0`, `"slope_percent":6.1`),
      (`"width_mm":1100`, `"width_mm":799`),
      (`"from_place":2`, `"from_place":1`),
    ] {
      expect moderator().put(path, elevator.replace(before, after)).status() == 204
      expect save_return(ann, first, "15:00").status() == 422
    }

    _ = moderator().delete(path)
    expect save_return(ann, first, "15:00").status() == 422
  })
}

test "a way back outlasts the first trip, and a closure breaks it like any other" {
  with_server(() => {
    ann = add_account("ann", :traveler)
    first = save_trip(ann, "12:00")
    home = save_return(ann, first, "15:00")
    expect ann.delete(path_of(first)).status() == 204 and ann.get(path_of(home)).body == home.body

    closure_id = close(moderator(), santa_justa, "14:00", none)
    broken = ann.get(path_of(home))
    expect broken.text_at("status") == "broken" and links_of(broken, "alternative.") == [6, 5, 4, 1]
    expect broken.text_at("alternative.arrives_at") == today("15:21")
    expect broken_by(closure_id, moderator()) == [home.int_at("id")]
  })
}

// ## A limit on the time out

test "a way back has the first trip's max_minutes, but not its deadline" {
  with_server(() => {
    ann = add_account("ann", :traveler)
    home = save_return(ann, save_trip(ann, to_place: castle, arrives_by: by_two), "17:00")
    expect links_of(home, "route.") == [12, 11, 10, 8, 4, 1]
    expect times_of(home, "route.") == (today("17:00"), today("17:22"))
    expect timing_of(home) == "null 180 null null"
  })
}

test "with max_minutes, a way back leaves in the morning, and spends no night in the street" {
  with_server(() => {
    ann = add_account("ann", :traveler)
    patient = save_return(ann, save_trip(ann, "12:00", to_place: castle), "20:55")
    expect times_of(patient, "route.") == (today("20:55"), tomorrow("08:15"))

    first = save_trip(ann, to_place: castle, arrives_by: by_two)
    wait_until(today("13:50"))
    expect ann.post("{path_of(first)}/replan", `{"from_place": 1}`).int_at("late_minutes") == 13

    home = save_return(ann, first, "20:55")
    expect times_of(home, "route.") == (tomorrow("08:00"), tomorrow("08:22"))

    // It hasn't begun, though the first trip has, and it keeps the departure that was asked for.
    expect ann.post("{path_of(home)}/replan", "").body == home.body
    nearer = ann.post("{path_of(home)}/replan", `{"from_place": 7}`)
    expect nearer.text_at("route.departs_at") == today("20:55")
  })
}

test "a way back can be given a max_minutes of its own" {
  with_server(() => {
    ann = add_account("ann", :traveler)
    first = save_trip(ann, "12:00", to_place: castle)
    home = save_return(ann, first, "20:55", 60)
    expect times_of(home, "route.") == (tomorrow("08:00"), tomorrow("08:22"))
    expect timing_of(home) == "null 60 null null"
    expect save_return(ann, first, "20:55", 21).status() == 422

    body = `{"name": "Home", "departs_at": "2027-03-01T20:55:00Z", "max_minutes": null}`
    expect ann.post("{path_of(first)}/return", body).int_at("route.wait_minutes") == 658
  })
}

test "a way back's own max_minutes replaces the first trip's, even if it's longer" {
  with_server(() => {
    ann = add_account("ann", :traveler)
    first = save_trip(ann, "12:00", to_place: castle, max_minutes: 60)
    home = save_return(ann, first, "20:55", 1440)
    expect times_of(home, "route.") == (today("20:57"), tomorrow("08:15"))
    expect home.int_at("max_minutes") == 1440 and ann.get(path_of(first)).body == first.body

    body = `{"name": "Home", "max_minutes": null}`
    expect ann.post("{path_of(first)}/return", body).int_at("max_minutes") == 60
  })
}

test "a way back that can't keep max_minutes is refused, though a quicker way would" {
  with_server(() => {
    ann = add_account("ann", :traveler)
    first = save_trip(ann, arrives_by: by_two, max_minutes: 20)
    wait_until(today("13:55"))
    _ = close(moderator(), santa_justa, "13:00", "14:30")
    expect ann.post("{path_of(first)}/replan", "").int_at("route.total_minutes") == 21
    expect save_return(ann, first, "15:00").text_at("code") == "no_route"
  })
}

// ## Refusals, retries and races

test "a way back that's refused saves nothing" {
  with_server(() => {
    ann = add_account("ann", :traveler)
    first = save_trip(ann, "12:00")
    expect ann.post("/trips/999/return", `{"name": "Home"}`).status() == 404
    expect save_return(anonymous(), first, "15:00").status() == 401
    for other in [add_account("bo", :traveler), moderator()] {
      expect save_return(other, first, "15:00").status() == 404
      expect other.get("/trips").int_at("items.size") == 0
    }

    for (body, field) in [
      (`{}`, "name"),
      (`{"name": ""}`, "name"),
      (`{"name": "Home", "departs_at": "2027-03-01T08:59:00Z"}`, "departs_at"),
      (`{"name": "Home", "departs_at": "3000-01-01T00:00:00Z"}`, "departs_at"),
      (`{"name": "Home", "to_place": 1}`, "to_place"),
      (`{"name": "Home", "arrives_by": "2027-03-01T18:00:00Z"}`, "arrives_by"),
      (`{"name": "Home", "max_minutes": 0}`, "max_minutes"),
      (`{"name": "Home", "max_minutes": 1441}`, "max_minutes"),
    ] {
      refused = ann.post("{path_of(first)}/return", body)
      expect refused.status() == 400 and refused.text_at("field") == field
    }

    expect ann.get("/trips").json_at("items") == "[{first.body}]"
  })
}

test "a way back that's asked for twice with one key is saved once" {
  with_server(() => {
    ann = add_account("ann", :traveler)
    first = save_trip(ann, "12:00")
    retrying = ann.with_header("idempotency-key", "k")
    home = save_return(retrying, first, "15:00")
    expect ann.delete(path_of(first)).status() == 204
    expect save_return(retrying, first, "15:00").body == home.body
    expect ann.get("/trips").json_at("items") == "[{home.body}]"
  })
}

test "a way back that races with a replan has the whole of one route or the other" {
  with_server(() => {
    ann = add_account("ann", :traveler)
    first = save_trip(ann, "12:00")
    _ = close(moderator(), santa_justa, "11:00", "13:00")
    replanner = each(0..3)
    replies = tasks.map_index(3, i => {
      if i == replanner {
        ann.post("{path_of(first)}/replan", `{"from_place": 5}`)
      } else {
        save_return(ann, first, "15:00")
      }
    })

    for i, reply in replies {
      if i == replanner { continue }
      way = (reply.int_at("route.to_place"), links_of(reply, "route."))
      expect way == (1, [2, 1]) or way == (5, [6, 5])
    }

    expect ann.get(path_of(first)).body == replies[replanner].body
  })
}

// ## Home and the way out, once the first trip's route has changed

// The links of a way back at 15:00, and where and when it ends.
fn way_home(traveler: TestClient, first: Reply) -> (List<Int>, Int, Text) {
  home = save_return(traveler, first, "15:00")
  (links_of(home, "route."), home.int_at("route.to_place"), home.text_at("route.arrives_at"))
}

test "until a trip has begun, its way back leads to where its saved route starts" {
  with_server(() => {
    ann = add_account("ann", :traveler)
    path = path_of(save_trip(ann, "12:00"))
    by_santa_justa = ann.post("{path}/replan", `{"from_place": 5}`)
    expect links_of(by_santa_justa, "route.") == [4, 2]

    quick = save_return(ann, by_santa_justa, "15:00")
    expect (quick.int_at("route.from_place"), quick.int_at("route.to_place")) == (3, 5)
    expect links_of(quick, "route.") == [2, 4]
    expect quick.text_at("route.arrives_at") == today("15:07")

    _ = close(moderator(), santa_justa, "11:00", "13:00")
    by_chiado = ann.post("{path}/replan", `{"from_place": 5}`)
    expect links_of(by_chiado, "route.") == [5, 6]

    slow = save_return(ann, by_chiado, "15:00")
    expect (slow.int_at("route.from_place"), slow.int_at("route.to_place")) == (3, 5)
    expect links_of(slow, "route.") == [6, 5] and slow.text_at("route.arrives_at") == today("15:13")
  })
}

test "a replan before the trip has begun moves its home" {
  with_server(() => {
    ann = add_account("ann", :traveler)
    first = save_trip(ann, "12:00")
    expect links_of(replan_at("10:00", ann, first, 6), "route.") == [7, 2]
    expect way_home(ann, first) == ([2, 7], 6, today("15:12"))
    expect links_of(replan_at("12:10", ann, first), "route.") == [2]
    expect way_home(ann, first) == ([2, 7], 6, today("15:12"))
  })
}

test "a way back leads home after a replan in the elevator, and after one from the destination" {
  with_server(() => {
    ann = add_account("ann", :traveler)
    first = save_trip(ann, "12:00")
    expect links_of(replan_at("12:05", ann, first), "route.") == [2]
    expect way_home(ann, first) == ([2, 1], 1, today("15:07"))
    expect links_of(replan_at("12:10", ann, first, 3), "route.").is_empty()

    kill()
    start([])
    expect way_home(ann, first) == ([2, 1], 1, today("15:07"))
  })
}

test "the links that a replan keeps lead home, but can't break the trip" {
  with_server(() => {
    ann = add_account("ann", :traveler)
    first = save_trip(ann, "12:00")
    _ = close(moderator(), santa_justa, "11:00", "13:00")
    expect links_of(replan_at("12:10", ann, first), "route.") == [4, 5, 6]
    expect way_home(ann, first) == ([6, 5, 4, 1], 1, today("15:21"))

    wait_until(today("12:11"))
    closure_id = close(moderator(), 1, "11:00", "13:00")
    expect ann.get(path_of(first)).text_at("status") == "on_track"
    expect broken_by(closure_id, moderator()).is_empty()
  })
}

test "the way back from a route that doubles back leaves out the dead end" {
  with_server(() => {
    ann = add_account("ann", :traveler)
    limits = Limits { max_slope_percent: 15, max_curb_mm: 40, min_width_mm: 800 }
    path = path_of(save_trip(ann, "12:00", limits: limits))
    wait_until(today("12:01"))
    _ = close(moderator(), santa_justa, "12:00", none)
    first = ann.post("{path}/replan", "")
    expect links_of(first, "route.") == [1, 1, 3]

    home = save_return(ann, first, "15:00")
    expect links_of(home, "route.") == [3] and home.text_at("status") == "on_track"
    expect ann.get(path).body == first.body
  })
}

test "a way back leaves out a dead end, but a replan can go on from one" {
  with_server(() => {
    ann = add_account("ann", :traveler)
    first = save_trip(ann, "12:00", from_place: 5)
    closure_id = close(moderator(), santa_justa, "12:00", "14:00")
    expect links_of(replan_at("12:01", ann, first), "route.") == [4, 4, 5, 6]
    expect way_home(ann, first) == ([6, 5], 5, today("15:13"))

    _ = moderator().delete("/closures/{closure_id}")
    expect links_of(replan_at("12:04", ann, first, 2), "route.") == [2]
    expect way_home(ann, first) == ([2, 4], 5, today("15:07"))
  })
}

test "after a replan from off the way out, there's no way back until one from home" {
  with_server(() => {
    ann = add_account("ann", :traveler)
    first = save_trip(ann, "12:00")
    for (clock, place, link_ids) in [("12:10", 6, [7, 2][..]), ("12:20", 2, [2][..])] {
      expect links_of(replan_at(clock, ann, first, place), "route.") == link_ids
      refused = save_return(ann, first, "15:00")
      expect refused.status() == 422 and refused.text_at("code") == "no_route"
      expect ann.get("/trips").int_at("items.size") == 1
    }

    expect replan_at("12:30", ann, first, 1).status() == 200
    expect way_home(ann, first) == ([2, 1], 1, today("15:07"))
  })
}

test "a plain replan whose route starts at home mends the way out, but the trip stays begun" {
  with_server(() => {
    ann = add_account("ann", :traveler)
    first = save_trip(ann, "12:00", from_place: 2, max_minutes: 5)
    expect links_of(replan_at("12:10", ann, first, 6), "route.") == [7, 2]
    expect save_return(ann, first, "15:00").status() == 422

    _ = close(moderator(), santa_justa, "12:15", "12:30")
    expect times_of(replan_at("12:20", ann, first), "route.") == (today("12:20"), today("12:33"))
    expect way_home(ann, first) == ([2], 2, today("15:03"))
  })
}

// ## Rows that earlier versions wrote

// Rows outlast the program that wrote them, so these columns have to keep their meaning.
test "whether a trip had begun, and its way out, are stored as they always have been" {
  with_server(() => {
    ann = add_account("ann", :traveler)
    first = save_trip(ann, "12:00")
    for (clock, from_place, had_begun, kept_way) in [
      ("10:00", some(1), "false", "null"),
      ("12:01", none, "true", `{"home": 1, "steps": []}`),
      (
        "12:05",
        none,
        "true",
        `{"home": 1, "steps": [{"link_id": 1, "to_place": 2, "from_place": 1}]}`,
      ),
      ("12:10", some(6), "true", `{"home": 1, "steps": []}`),
      ("12:20", some(1), "false", "null"),
    ] {
      expect replan_at(clock, ann, first, from_place).status() == 200
      stored = test_db.rows("select had_begun::text, coalesce(kept_way, 'null')::text from trip")[0]
      expect stored[0] == had_begun and stored[1] == kept_way
    }
  })
}

// The tables as they were before the step `add_trip_kept_way`. The server runs the rest as it
// starts.
fn migrations_before_kept_way() -> List<db.Step> {
  steps = database.Migrations.steps
  at = steps.find_where(step => step.statement().with_placeholders().contains("kept_way"))
  copy steps[..at else panic("a step adds that column")]
}

// It was replanned from place 5 once it had begun, when no way out was kept.
const trip_from_before: Sql = """
  insert into trip
    (traveler_id, name, from_place, departs_at, max_slope_percent, max_curb_mm, min_width_mm, had_begun)
  values (1, 'Out', 5, '2027-03-01T09:00Z', 6, 20, 800, true);
  insert into trip_leg values
    (1, 4, 'Rua da Assunção', 5, 2, '2027-03-01T09:00Z', '2027-03-01T09:04Z'),
    (1, 2, 'Elevador de Santa Justa', 2, 3, '2027-03-01T09:04Z', '2027-03-01T09:07Z')
  """

test "a trip from before ways out were kept has its route's start as home" {
  test_db.run(server.main, migrations_before_kept_way(), inserts: [trip_from_before], () => {
    first = moderator().get("/trips/1")
    expect way_home(moderator(), first) == ([2, 4], 5, today("15:07"))
    expect links_of(replan_at("09:05", moderator(), first), "route.") == [2]
    expect way_home(moderator(), first) == ([2, 4], 5, today("15:07"))
  })
}
