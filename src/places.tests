import keys
import server/scenarios { anonymous }
import ./scenes { moderator, with_server }

with scenarios
with Keys, keys.KeyChecks = scenes.test_keys()

test "a moderator adds, renames and removes a place" {
  with_server(() => {
    id = scenes.add_place("Graca")
    expect moderator().post("/places", `{"name": "Graca"}`).status() == 409
    expect moderator().put("/places/{id}", `{"name": "Graça"}`).status() == 204
    expect anonymous().get("/places").contains("Graça")
    expect moderator().delete("/places/{id}").status() == 204
    expect moderator().delete("/places/{id}").status() == 404
    expect not anonymous().get("/places").contains("Graça")
  })
}

test "a place stays while a link leads to it" {
  with_server(() => {
    (low, high) = (scenes.add_place("Low"), scenes.add_place("High"))
    link = moderator().post("/links", scenes.ramp_json(low, high)).int_at("id")
    for id in [low, high] {
      expect moderator().delete("/places/{id}").text_at("code") == "in_use"
    }

    expect moderator().delete("/links/{link}").status() == 204
    expect moderator().delete("/places/{high}").status() == 204
  })
}
