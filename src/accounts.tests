import keys
import server/scenarios { TestClient, anonymous }
import ./access
import ./scenes { moderator, with_server }

with scenarios
with Keys, keys.KeyChecks = scenes.test_keys()

test "only moderators hand out tokens, and a new token ends the last one" {
  with_server(() => {
    (ann, carris) = (scenes.add_account("ann", :traveler), scenes.add_account("carris", :operator))
    expect anonymous().post("/accounts/2/token", "").status() == 401
    expect ann.post("/accounts/2/token", "").status() == 403
    expect carris.post("/accounts", `{"name": "bo", "role": "moderator"}`).status() == 403
    expect moderator().post("/accounts/2/token", "").status() == 201
    expect ann.post("/accounts/2/token", "").status() == 401
  })
}

test "the first moderator's token is a setting, so asking for a new one is refused" {
  with_server(() => {
    refused = moderator().post("/accounts/1/token", "")
    expect refused.status() == 409 and refused.text_at("code") == "admin_token"
  })
}

test "however often it's replaced, just an account's latest token signs in" {
  with_server(() => {
    roles = access.Role.all
    holders = [moderator()] + roles.map(role => scenes.add_account(role.name, role))
    for at, holder in holders {
      var tokens: List<TestClient> = [holder]
      for _ in 0..2 {
        reply = moderator().post("/accounts/{at + 1}/token", "")
        if reply.status() == 201 {
          tokens.push(scenes.with_token("new", reply.text_at("token")))
        }

        expect tokens.map(token => token.get("/trips").status())
          == List.filled(tokens.size - 1, 401) + [200]
      }

      expect at == 0 or tokens.size == 3
    }
  })
}
