import keys
import tasks
import server/scenarios { Reply, TestClient, anonymous, wait }
import ./access
import ./scenes { broken_by, moderator, save_trip, with_server }

with scenarios
with Keys, keys.KeyChecks = scenes.test_keys()

test "only moderators hand out other people's tokens, and a new token ends the last one" {
  with_server(() => {
    (ann, carris) = (scenes.add_account("ann", :traveler), scenes.add_account("carris", :operator))
    expect anonymous().post("/accounts/2/token", "").status() == 401
    for id in [1, 3, 99] { expect ann.post("/accounts/{id}/token", "").status() == 403 }
    expect moderator().post("/accounts/99/token", "").status() == 404
    expect carris.post("/accounts", `{"name": "bo", "role": "moderator"}`).status() == 403
    expect moderator().post("/accounts/2/token", "").status() == 201
    expect ann.post("/accounts/2/token", "").status() == 401
  })
}

test "the first moderator's token is a setting, so asking for a new one is refused" {
  with_server(() => {
    refused = moderator().post("/accounts/1/token", "")
    expect refused.status() == 409 and refused.text_at("code") == "admin_token"
  })
}

test "however often it's replaced, just an account's latest token signs in" {
  with_server(() => {
    roles = access.Role.all
    holders = [moderator()] + roles.map(role => scenes.add_account(role.name, role))
    for at, holder in holders {
      var tokens: List<TestClient> = [holder]
      for _ in 0..2 {
        reply = moderator().post("/accounts/{at + 1}/token", "")
        if reply.status() == 201 {
          tokens.push(scenes.with_token("new", reply.text_at("token")))
        }

        expect tokens.map(token => token.get("/trips").status())
          == List.filled(tokens.size - 1, 401) + [200]
      }

      expect at == 0 or tokens.size == 3
    }
  })
}

// Returns a client with the account's new token.
fn issue(issuer: TestClient, account_id: Int) -> TestClient {
  reply = issuer.post("/accounts/{account_id}/token", "")
  expect reply.status() == 201
  scenes.with_token("new", reply.text_at("token"))
}

fn trip_ids(holder: TestClient) -> List<Int> {
  reply = holder.get("/trips")
  List.filled_by(reply.int_at("items.size"), i => reply.int_at("items.{i}.id"))
}

test "a traveler replaces their own token, and keeps their trips" {
  with_server(() => {
    (ann, bo) = (scenes.add_account("ann", :traveler), scenes.add_account("bo", :traveler))
    trip_id = save_trip(ann, "12:00").int_at("id")
    holder = issue(ann, 2)
    expect ann.get("/trips").status() == 401 and trip_ids(holder) == [trip_id]
    expect bo.post("/accounts/2/token", "").status() == 403 and trip_ids(holder) == [trip_id]
  })
}

test "a token from a moderator shows none of the account's trips, but its notices stay" {
  with_server(() => {
    ann = scenes.add_account("ann", each(access.Role.traveler, :operator))
    bo = scenes.add_account("bo", :traveler)
    retrying = ann.with_header("idempotency-key", "1")
    ids = [save_trip(retrying, "12:00", "Clinic").int_at("id"), save_trip(bo, "12:00").int_at("id")]
    _ = scenes.report(ann, 7)
    _ = ann.post("/links/9/closures", scenes.closure_json("11:00", none))
    closure_id = scenes.close(moderator(), scenes.santa_justa, "11:00", none)
    expect broken_by(closure_id, moderator()) == ids

    others = [(anonymous(), "/reports"), (anonymous(), "/closures"), (bo, "/trips")]
    before = others.map(((client, path)) => client.get(path).body)
    holder = issue(moderator(), 2)
    expect trip_ids(holder).is_empty() and holder.get("/trips/{ids[0]}").status() == 404
    expect broken_by(closure_id, moderator()) == [ids[1]]
    expect others.map(((client, path)) => client.get(path).body) == before

    // Nor does a repeat of the request that saved one.
    expect save_trip(holder.with_header("idempotency-key", "1"), "12:00", "Clinic").status() == 409
  })
}

// Accounts 1 to 5, of which the first is ADMIN_TOKEN's.
const account_roles: List<Role> = [:moderator, :traveler, :traveler, :operator, :moderator]

type Account = Int where 0 <= it < 5
data Issue { issuer: Account, account: Account }
type Issues = List<Issue> where it.size <= 6

test "whoever asks for whose token, it shows saved trips just if they're the asker's own" (
  issues: Issues,
) {
  set_time_limit(120s)
  with_server(() => {
    var holders =
      [moderator()] + account_roles[1..].map(role => scenes.add_account(role.name, role))
    for holder in holders { expect save_trip(holder, "12:00").status() == 201 }
    var trips = holders.map(holder => trip_ids(holder))
    for Issue { issuer, account } in issues {
      reply = holders[issuer].post("/accounts/{account + 1}/token", "")
      may_ask = issuer == account or account_roles[issuer] == :moderator
      expect reply.status() == if not may_ask { 403 } else if account == 0 { 409 } else { 201 }
      if reply.status() == 201 {
        expect holders[account].get("/trips").status() == 401
        holders[account] = scenes.with_token("new", reply.text_at("token"))
        if issuer != account { trips[account].clear() }
      }

      expect holders.map(holder => trip_ids(holder)) == trips
      trips[account].push(save_trip(holders[account], "12:00").int_at("id"))
    }
  })
}

// The request signs in at once, but only gets to its handler after `meanwhile`.
fn send_slowly(
  send: concurrent fn() -> Reply,
  meanwhile: concurrent fn() -> TestClient,
) -> (Reply, TestClient) {
  tasks.all(send, () => {
    wait(100ms)
    meanwhile()
  })
}

test "a trip that's on its way as a moderator issues a token isn't saved for them to read" {
  with_server(() => {
    ann = scenes.add_account("ann", :traveler)
    (saved, holder) =
      send_slowly(() => save_trip(ann.with_slow_body(500ms), "12:00"), () => issue(moderator(), 2))
    expect trip_ids(holder).is_empty() and saved.status() == 401
  })
}

test "a token that has been replaced can't get another, by a request that was on its way" {
  with_server(() => {
    seen_by_moderator = scenes.add_account("ann", :traveler)
    (taken_back, ann) = send_slowly(
      () => seen_by_moderator.with_slow_body(500ms).post("/accounts/2/token", `{"padding": 0}`),
      () => {
        ann = issue(seen_by_moderator, 2)
        _ = save_trip(ann, "12:00", "Clinic")
        ann
      },
    )
    expect taken_back.status() == 401 and trip_ids(ann).size == 1
  })
}

test "once a token is replaced, no request that was on its way reaches the account's trips" {
  with_server(() => {
    ann = scenes.add_account("ann", :traveler)
    trip_id = save_trip(ann, "12:00").int_at("id")
    closure_id = scenes.close(moderator(), scenes.santa_justa, "11:00", none)
    (method, path) = each(
      ("GET", "/trips"),
      ("GET", "/trips/{trip_id}"),
      ("GET", "/closures/{closure_id}/broken-trips"),
      ("POST", "/trips/{trip_id}/replan"),
      ("DELETE", "/trips/{trip_id}"),
    )

    before = ann.get("/trips").body
    (late, holder) = send_slowly(
      () => ann.with_slow_body(500ms).call(method, path, `{"from_place": 2}`),
      () => issue(ann, 2),
    )
    expect late.status() == 401 and holder.get("/trips").body == before
  })
}

test "in any order, a trip that's saved as a moderator issues a token isn't shown by that token" {
  with_server(() => {
    ann = scenes.add_account("ann", :traveler)
    (saved, holder) = simulate(only: [], () => {
      tasks.all(() => save_trip(ann, "12:00"), () => issue(moderator(), 2))
    })

    expect trip_ids(holder).is_empty() and saved.status() is 201 | 401
  })
}
