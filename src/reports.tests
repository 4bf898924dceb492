import keys
import time
import server/scenarios { anonymous, wait }
import ./scenes { add_account, links_of, report, route_to_carmo, santa_justa, today, with_server }

with scenarios
with keys.Keys, keys.KeyChecks = scenes.test_keys()

fn status_of(id: Int) -> Text { anonymous().get("/reports/{id}").text_at("status") }

test "a report blocks its link for two hours" {
  with_server(() => {
    posted = report(add_account("ann", :traveler), santa_justa)
    expect posted.status() == 201 and posted.text_at("status") == "active"
    seen_at = time.parse(posted.text_at("seen_at")) else panic("that's a time")
    expect time.parse(posted.text_at("expires_at")) == seen_at + 2h
    expect links_of(route_to_carmo("10:00")) == [1, 4, 5, 6]

    // It was made a moment after 09:00, so it touches the minute of 11:00.
    expect route_to_carmo("10:55").text_at("legs.1.starts_at") == today("11:01")
    wait(119m)
    expect anonymous().get("/reports?link_id={santa_justa}").int_at("items.size") == 1
    expect anonymous().get("/reports?link_id=1").int_at("items.size") == 0
    wait(1m)
    expect status_of(posted.int_at("id")) == "expired"
    expect anonymous().get("/reports").int_at("items.size") == 0
  })
}

test "a confirmation starts the two hours again, even once they've run out" {
  with_server(() => {
    (ann, bo) = (add_account("ann", :traveler), add_account("bo", :traveler))
    id = report(ann, santa_justa).int_at("id")
    wait(90m)
    expect bo.post("/reports/{id}/confirmations", "").status() == 200
    expect links_of(route_to_carmo("12:00")) == [1, 4, 5, 6]
    expect route_to_carmo("12:25").text_at("legs.1.starts_at") == today("12:31")

    wait(2h)
    expect status_of(id) == "expired"
    expect bo.post("/reports/{id}/confirmations", "").text_at("status") == "active"
  })
}

test "reporting a link again renews that person's report" {
  with_server(() => {
    (ann, bo) = (add_account("ann", :traveler), add_account("bo", :traveler))
    id = report(ann, santa_justa).int_at("id")
    wait(2h)
    again = ann.post("/links/{santa_justa}/reports", `{"note": "Now it's a skip"}`)
    expect again.int_at("id") == id and again.text_at("status") == "active"
    expect again.text_at("note") == "Now it's a skip"
    expect report(bo, santa_justa).int_at("id") != id
  })
}

test "reporting takes an account and a real link" {
  with_server(() => {
    ann = add_account("ann", :traveler)
    expect report(anonymous(), santa_justa).status() == 401
    expect report(ann, 99).status() == 404
    expect ann.post("/reports/99/confirmations", "").status() == 404
    id = report(ann, santa_justa).int_at("id")
    expect anonymous().post("/reports/{id}/confirmations", "").status() == 401
  })
}
