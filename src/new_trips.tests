import keys
import tasks
import server/scenarios
import ./scenes {
  add_account, baixa, by_two, castle, close, expect_no_route, moderator, replan_at, santa_justa,
  save_return, save_trip, with_server,
}

with scenarios
with keys.Keys, keys.KeyChecks = scenes.test_keys()

test "a trip with no route isn't saved" {
  with_server(() => {
    ann = add_account("ann", :traveler)
    for link_id in [santa_justa, 5] { _ = close(moderator(), link_id, "08:00", none) }
    expect save_trip(ann, "12:00").text_at("code") == "no_route"
    expect save_trip(ann, "08:00").text_at("field") == "departs_at"
    expect ann.get("/trips").int_at("items.size") == 0
  })
}

test "a new trip is never late, or too long" {
  with_server(() => {
    ann = add_account("ann", :traveler)
    expect save_trip(ann, "13:54", arrives_by: by_two).text_at("code") == "no_route"
    expect save_trip(ann, arrives_by: by_two, max_minutes: 6).text_at("code") == "no_route"
    expect ann.get("/trips").int_at("items.size") == 0
  })
}

test "each kind of no_route says what was looked for" {
  with_server(() => {
    ann = add_account("ann", :traveler)
    (to_castle, strayed) = (save_trip(ann, "12:00", to_place: castle), save_trip(ann, "12:00"))
    _ = close(moderator(), baixa, "11:00", none)
    expect_no_route(
      save_trip(ann, "12:00", to_place: castle),
      "no route within these limits arrives within 24 hours",
    )
    expect_no_route(
      save_trip(ann, "12:00", to_place: castle, max_minutes: 60),
      "no route within these limits fits these times",
    )
    expect_no_route(
      save_return(ann, to_castle, "15:00"),
      "no way back by the same links fits these limits and times",
    )

    expect replan_at("12:10", ann, strayed, 6).status() == 200
    expect_no_route(
      save_return(ann, strayed, "15:00"),
      "this trip was replanned from a place off its way out, so its way back isn't known",
    )
  })
}

test "of two trips that are saved at once, only one takes the last room in the quota" {
  set_time_limit(120s)
  with_server(() => {
    ann = add_account("ann", :traveler)
    for _ in 1..max_trips_per_traveler { expect save_trip(ann, "12:00").status() == 201 }
    expect tasks.map_index(2, _ => save_trip(ann, "12:00").status()).sorted() == [201, 409]

    // A way back counts as one.
    expect ann.delete("/trips/2").status() == 204
    first = ann.get("/trips/1")
    expect tasks.map_index(2, _ => save_return(ann, first, "15:00").status()).sorted() == [201, 409]
    expect save_trip(ann, "12:00").text_at("code") == "over_quota"
  })
}
