import keys
import server/scenarios { kill, start, wait }
import ./scenes {
  add_account, baixa, broken_by, by_two, castle, close, links_of, moderator, path_of, report,
  route_to_carmo, santa_justa, santa_justa_json, save_return, save_trip, times_of, timing_of, today,
  tomorrow, wait_until, with_server,
}

with scenarios
with keys.Keys, keys.KeyChecks = scenes.test_keys()

// ## Showing and deleting

test "a trip keeps the route that was planned, until it's deleted" {
  with_server(() => {
    ann = add_account("ann", :traveler)
    saved = save_trip(ann, "22:54")
    expect saved.status() == 201 and saved.json_at("route") == route_to_carmo("22:54").body
    expect saved.int_at("limits.max_curb_mm") == 20

    kill()
    start([])
    path = path_of(saved)
    expect ann.get(path).body == saved.body and ann.get("/trips").json_at("items.0") == saved.body
    expect ann.delete(path).status() == 204 and ann.get(path).status() == 404
  })
}

test "nobody else sees or deletes a trip" {
  with_server(() => {
    path = path_of(save_trip(add_account("ann", :traveler), "12:00"))
    for other in [add_account("bo", :traveler), moderator()] {
      expect other.get(path).status() == 404 and other.delete(path).status() == 404
      expect other.get("/trips").int_at("items.size") == 0
    }
  })
}

test "a trip shows its deadline and max_minutes as they're applied, or null" {
  with_server(() => {
    ann = add_account("ann", :traveler)
    due = save_trip(ann, arrives_by: by_two)
    expect times_of(due, "route.") == (today("13:53"), today("14:00"))
    expect timing_of(due) == `"2027-03-01T14:00:00.000Z" 180 0 null`
    expect timing_of(save_trip(ann, max_minutes: 7)) == "null 7 null null"
    expect timing_of(save_trip(ann, "12:00")) == "null null null null"
    expect timing_of(save_trip(ann, raw_members: `"arrives_by": null, "max_minutes": null`))
      == "null null null null"

    kill()
    start([])
    expect ann.get("/trips").json_at("items.0") == due.body
  })
}

test "a leg keeps its link's old name, until it's planned again" {
  with_server(() => {
    ann = add_account("ann", :traveler)
    saved = save_trip(ann, "12:00")
    renamed = santa_justa_json().replace("Elevador de Santa Justa", "Lift")
    expect moderator().put("/links/{santa_justa}", renamed).status() == 204

    shown = ann.get(path_of(saved))
    expect shown.text_at("status") == "on_track"
    expect shown.text_at("route.legs.1.link_name") == "Elevador de Santa Justa"
    expect save_return(ann, saved, "15:00").text_at("route.legs.0.link_name") == "Lift"
    expect ann.post("{path_of(saved)}/replan", "").text_at("route.legs.1.link_name") == "Lift"
  })
}

// ## What breaks a trip

test "a trip is broken while a closure or a report is in its way" {
  with_server(() => {
    ann = add_account("ann", :traveler)
    path = path_of(save_trip(ann, "10:00"))
    expect ann.get(path).text_at("status") == "on_track"

    closure_id = close(moderator(), santa_justa, "10:06", "12:00")
    broken = ann.get(path)
    expect broken.text_at("status") == "broken" and links_of(broken, "route.") == [1, 2]
    expect broken.json_at("problems")
      == `[{"link_id":2,"cause":{"type":"closure","id":#}}]`.replace("#", "{closure_id}")
    expect broken.json_at("alternative") == route_to_carmo("10:00").body
    expect ann.get("/trips").json_at("items.0") == broken.body

    _ = moderator().delete("/closures/{closure_id}")
    expect ann.get(path).text_at("status") == "on_track"
    _ = report(ann, 1)
    expect ann.get(path).text_at("problems.0.cause.type") == "report"
  })
}

test "a moderator's change can break a trip too" {
  with_server(() => {
    ann = add_account("ann", :traveler)
    path = path_of(save_trip(ann, "12:00"))
    elevator = santa_justa_json()
    for (before, after, cause) in [
      (`"curb_mm":10`, `"curb_mm":21`, "beyond_limits"),
      ("23:00", "12:06", "opening_hours"),
      (`"minutes":3`, `"minutes":4`, "link_changed"),
      (`"to_place":3`, `"to_place":4`, "link_changed"),
    ] {
      expect moderator().put("/links/{santa_justa}", elevator.replace(before, after)).status()
        == 204
      expect ann.get(path).text_at("problems.0.cause.type") == cause
    }

    for link_id in [santa_justa, 5] { _ = moderator().delete("/links/{link_id}") }
    stranded = ann.get(path)
    expect stranded.text_at("problems.0.cause.type") == "link_removed"
    expect stranded.text_at("status") == "broken" and stranded.json_at("alternative") == "null"
  })
}

test "a leg's problems are its hours, its closures as they were posted, and then its link's edits" {
  with_server(() => {
    ann = add_account("ann", :traveler)
    path = path_of(save_trip(ann, "12:00"))
    closure_ids = ["12:05", "11:00"].map(start => close(moderator(), santa_justa, start, "13:00"))
    edited = santa_justa_json()
      .replace(`"curb_mm":10`, `"curb_mm":21`)
      .replace(`"minutes":3`, `"minutes":4`)
      .replace("23:00", "12:06")
    expect moderator().put("/links/{santa_justa}", edited).status() == 204

    broken = ann.get(path)
    causes = ["opening_hours", "closure", "closure", "beyond_limits", "link_changed"]
    expect broken.int_at("problems.size") == causes.size
    for at, cause in causes {
      expect broken.int_at("problems.{at}.link_id") == santa_justa
      expect broken.text_at("problems.{at}.cause.type") == cause
    }

    expect [1, 2].map(at => broken.int_at("problems.{at}.cause.id")) == closure_ids
    expect links_of(broken, "alternative.") == [1, 4, 5, 6]
    expect broken.text_at("alternative.arrives_at") == today("12:21")
  })
}

test "a trip outlasts its last link and its destination, but their closures and reports don't" {
  with_server(() => {
    ann = add_account("ann", :traveler)
    saved = save_trip(ann, "12:00", to_place: castle)
    closure_path = "/closures/{close(moderator(), 12, "11:00", none)}"
    report_path = "/reports/{report(ann, 12).int_at("id")}"
    for path in ["/links/12", "/links/13", "/places/10"] {
      expect moderator().delete(path).status() == 204
    }

    for path in [closure_path, "{closure_path}/broken-trips", report_path] {
      expect moderator().get(path).status() == 404
    }

    stranded = ann.get(path_of(saved))
    expect stranded.json_at("route") == saved.json_at("route")
    expect stranded.text_at("status") == "broken" and stranded.json_at("alternative") == "null"
    expect stranded.json_at("problems") == `[{"link_id":12,"cause":{"type":"link_removed"}}]`

    expect ann.post("{path_of(saved)}/replan", "").status() == 422
    expect save_return(ann, saved, "15:00").status() == 422
    refused = ann.post("{path_of(saved)}/replan", `{"from_place": 10}`)
    expect refused.status() == 400 and refused.text_at("field") == "from_place"
  })
}

// ## Where and when an alternative leaves

test "with neither field, an alternative leaves no earlier than planned" {
  with_server(() => {
    ann = add_account("ann", :traveler)
    path = path_of(save_trip(ann, "13:53"))
    _ = close(moderator(), santa_justa, "13:00", none)
    expect times_of(ann.get(path), "alternative.") == (today("13:53"), today("14:14"))
    expect timing_of(ann.get(path)) == "null null null null"
  })
}

test "an alternative never leaves in the past, and a trip begins as its departure passes" {
  with_server(() => {
    ann = add_account("ann", :traveler)
    path = path_of(save_trip(ann, arrives_by: by_two))
    _ = close(moderator(), santa_justa, "13:00", none)
    for (clock, offset, place, leaves) in [
      ("13:39", -5s, 1, "13:39"),
      ("13:39", 10ms, 1, "13:40"),
      ("13:53", -5s, 1, "13:53"),
      ("13:53", 10ms, 2, "13:57"),
    ] {
      wait_until(today(clock), offset)
      expect ann.get(path).int_at("alternative.from_place") == place
      expect ann.get(path).text_at("alternative.departs_at") == today(leaves)
    }
  })
}

test "once a trip has begun, an edit behind it doesn't count, and the alternative starts from its next stop" {
  with_server(() => {
    ann = add_account("ann", :traveler)
    path = path_of(save_trip(ann, "09:50"))
    closure_id = close(moderator(), santa_justa, "09:00", none)

    wait(51m)  // She's on the first link.
    expect ann.get(path).text_at("alternative.departs_at") == today("09:54")
    expect links_of(ann.get(path), "alternative.") == [4, 5, 6]

    wait(4m)  // She's at the elevator.
    _ = moderator().put("/links/1", scenes.ramp_json(scenes.rossio, 2))
    expect ann.get(path).int_at("problems.size") == 1
    expect ann.get(path).text_at("alternative.departs_at") == today("09:56")
    expect links_of(ann.get(path), "alternative.") == [4, 5, 6]

    wait(2m)
    _ = moderator().delete("/closures/{closure_id}")
    expect ann.get(path).text_at("status") == "finished"
  })
}

// ## Held by a closure, at a leg whose minutes have passed

test "a trip stays broken below a closed elevator, until a day after it should have arrived" {
  with_server(() => {
    ann = add_account("ann", :traveler)
    saved = save_trip(ann, "12:00", to_place: castle)
    expect saved.text_at("route.legs.3.starts_at") == today("12:13")
    expect saved.text_at("route.arrives_at") == today("12:22")

    path = path_of(saved)
    closure_id = close(moderator(), baixa, "11:00", none)
    for moment in [today("12:17"), today("12:24"), tomorrow("12:21")] {
      wait_until(moment)
      held = ann.get(path)
      expect held.text_at("status") == "broken" and held.json_at("alternative") == "null"
      expect held.json_at("problems")
        == `[{"link_id":10,"cause":{"type":"closure","id":#}}]`.replace("#", "{closure_id}")
      expect broken_by(closure_id, moderator()) == [saved.int_at("id")]
      expect ann.post("{path}/replan", "").status() == 422
    }

    wait_until(tomorrow("12:22"))
    expect ann.get(path).text_at("status") == "finished"
    expect broken_by(closure_id, moderator()).is_empty()
  })
}

test "a traveler who's held may wait for the closure to end, and isn't held after that" {
  with_server(() => {
    ann = add_account("ann", :traveler)
    path = path_of(save_trip(ann, "12:00", to_place: castle))
    _ = close(moderator(), baixa, "11:00", "12:40")

    wait_until(today("12:17"), offset: -5s)
    held = ann.get(path)
    expect held.int_at("alternative.from_place") == 7
    expect links_of(held, "alternative.") == [10, 11, 12]
    expect held.int_at("alternative.legs.0.wait_minutes") == 23
    expect held.text_at("alternative.arrives_at") == today("12:49")
    expect held.int_at("alternative.total_minutes") == 32

    wait_until(today("12:40"), offset: -5s)
    expect ann.get(path).text_at("status") == "broken"
    wait_until(today("12:40"))
    expect ann.get(path).text_at("status") == "finished"
  })
}

test "of several closures behind a traveler, the first on their route holds them" {
  with_server(() => {
    ann = add_account("ann", :traveler)
    path = path_of(save_trip(ann, "12:00", to_place: castle))
    wait_until(today("12:20"))
    closure_ids = [baixa, 4].map(link_id => close(moderator(), link_id, "11:00", "13:00"))
    expect ann.get(path).int_at("problems.size") == 2
    expect ann.get(path).int_at("alternative.from_place") == 2

    _ = moderator().delete("/closures/{closure_ids[1]}")
    expect ann.get(path).int_at("alternative.from_place") == 7

    // She's taken to be on the last link again.
    _ = moderator().put("/closures/{closure_ids[0]}", scenes.closure_json("12:15", none))
    expect ann.get(path).text_at("status") == "on_track"
    expect links_of(ann.post("{path}/replan", ""), "route.") == [12]
  })
}
