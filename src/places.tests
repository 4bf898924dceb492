import keys
import server/scenarios { anonymous }
import ./scenes { with_server }

with scenarios
with Keys, keys.KeyChecks = scenes.test_keys()

test "anyone can list the places" {
  with_server(() => { expect anonymous().get("/places").int_at("items.size") == 0 })
}
