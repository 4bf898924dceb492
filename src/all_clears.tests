import json
import keys
import tasks
import server/scenarios { Reply, TestClient, anonymous, wait }
import ./scenes {
  add_account, links_of, moderator, report, route_to_carmo, santa_justa, today, with_server,
}

with scenarios
with keys.Keys, keys.KeyChecks = scenes.test_keys()

fn all_clear(operator: TestClient, checked_at: Str, link_id: Int = santa_justa) -> Reply {
  operator.post("/links/{link_id}/all-clears", json.object().put("checked_at", checked_at).finish())
}

fn is_elevator_used() -> Bool { links_of(route_to_carmo("10:00")).has(santa_justa) }

test "an all-clear that arrives after a report, but isn't newer, leaves it standing" {
  with_server(() => {
    carris = add_account("carris", :operator)
    wait(10m)
    posted = report(add_account("ann", :traveler), santa_justa)
    wait(10m)
    for checked_at in [today("09:05"), posted.text_at("seen_at")] {
      expect all_clear(carris, checked_at).int_at("standing_reports.0") == posted.int_at("id")
      expect not is_elevator_used()
    }
  })
}

test "a newer all-clear lifts a report, until someone confirms it" {
  with_server(() => {
    (ann, carris) = (add_account("ann", :traveler), add_account("carris", :operator))
    id = report(ann, santa_justa).int_at("id")
    wait(10m)
    expect all_clear(carris, today("09:05"), link_id: 1).status() == 200 and not is_elevator_used()
    expect all_clear(carris, today("09:05")).int_at("standing_reports.size") == 0
    expect is_elevator_used() and anonymous().get("/reports/{id}").text_at("status") == "cleared"

    // Older all-clears don't take the newer one's place.
    for operator in [carris, moderator()] {
      expect all_clear(operator, today("08:00")).status() == 200
    }

    expect is_elevator_used()

    expect ann.post("/reports/{id}/confirmations", "").text_at("status") == "active"
    expect not is_elevator_used()
  })
}

test "an all-clear doesn't lift a closure" {
  with_server(() => {
    _ = scenes.close(moderator(), santa_justa, "08:00", none)
    expect all_clear(moderator(), today("09:00")).status() == 200 and not is_elevator_used()
  })
}

test "an all-clear comes from an operator, and says when in the past they checked" {
  with_server(() => {
    expect all_clear(add_account("ann", :traveler), today("09:00")).status() == 403
    expect all_clear(moderator(), today("09:00"), link_id: 99).status() == 404
    expect all_clear(moderator(), today("09:01")).text_at("field") == "checked_at"
    expect moderator().post("/links/1/all-clears", `{}`).text_at("field") == "checked_at"
  })
}

test "new sightings stand, however they race with an all-clear" {
  with_server(() => {
    (ann, bo) = (add_account("ann", :traveler), add_account("bo", :traveler))
    id = report(ann, santa_justa).int_at("id")
    wait(10m)
    statuses = simulate(only: [], () => {
      tasks.map_index(3, i => match i {
        0 => all_clear(moderator(), today("09:10")).status()
        1 => bo.post("/reports/{id}/confirmations", "").status()
        else => report(bo, santa_justa).status()
      })
    })

    expect statuses == [200, 200, 201] and not is_elevator_used()
    listed = anonymous().get("/reports")
    expect listed.text_at("items.0.status") == "active"
      and listed.text_at("items.1.status") == "active"
  })
}
