import keys
import server/scenarios { anonymous }
import ./scenes { add_place, moderator, ramp_json, with_server }

with scenarios
with keys.Keys, keys.KeyChecks = scenes.test_keys()

test "a moderator adds, changes and removes a link" {
  with_server(() => {
    ramp = ramp_json(add_place("Low"), add_place("High"))
    path = "/links/{moderator().post("/links", ramp).int_at("id")}"
    expect anonymous().get(path).json_at("slope_percent") == "4.5"
    expect moderator().put(path, ramp.replace("4.5", "7")).status() == 204
    expect anonymous().get(path).json_at("slope_percent") == "7.0"
    expect anonymous().get("/links").contains(`"name":"Ramp"`)
    expect moderator().delete(path).status() == 204
    expect anonymous().get(path).status() == 404
    expect moderator().put(path, ramp).status() == 404
  })
}

test "a link needs two places, and measurements that make sense" {
  with_server(() => {
    (low, high) = (add_place("Low"), add_place("High"))
    ramp = ramp_json(low, high)
    for (field, body) in [
      ("from_place", ramp_json(999, high)),
      ("to_place", ramp_json(low, 999)),
      ("to_place", ramp_json(low, low)),
      ("slope_percent", ramp.replace("4.5", "-4.5")),
      ("slope_percent", ramp.replace("4.5", "4.55")),
      ("minutes", ramp.replace(`"minutes": 5`, `"minutes": 0`)),
      ("hours", ramp.replace(`, "hours": []`, "")),
      ("curb_mm", ramp.replace(`"curb_mm": 10,`, "")),
    ] {
      reply = moderator().post("/links", body)
      expect reply.status() == 400 and reply.text_at("field") == field
    }
  })
}

test "only moderators change the network" {
  with_server(() => {
    ramp = ramp_json(add_place("Low"), add_place("High"))
    id = moderator().post("/links", ramp).int_at("id")
    for other in [scenes.add_account("ann", :traveler), scenes.add_account("carris", :operator)] {
      expect other.post("/links", ramp).status() == 403
      expect other.put("/links/{id}", ramp).status() == 403
      expect other.delete("/links/{id}").status() == 403
      expect other.post("/places", `{"name": "Mine"}`).status() == 403
      expect other.put("/places/1", `{"name": "Mine"}`).status() == 403
      expect other.delete("/places/1").status() == 403
    }
  })
}

test "a link keeps its opening hours" {
  with_server(() => {
    ramp = ramp_json(add_place("Low"), add_place("High"))
    weekends = ramp.replace("[]", `[{"days": ["sat", "sun"], "opens": "07:30", "closes": "21:00"}]`)
    path = "/links/{moderator().post("/links", weekends).int_at("id")}"
    expect anonymous().get(path).text_at("hours.0.days.1") == "sun"
    expect anonymous().get(path).text_at("hours.0.opens") == "07:30:00"

    for (good, bad) in [("07:30", "07:30:15"), ("21:00", "25:00"), (`"sat", "sun"`, "")] {
      expect moderator().put(path, weekends.replace(good, bad)).status() == 400
    }

    expect moderator().put(path, ramp).status() == 204
    expect anonymous().get(path).int_at("hours.size") == 0
  })
}
