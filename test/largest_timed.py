#!/usr/bin/env python3
"""Times deadlines, max_minutes and ways back on the largest network, loaded by SQL to save time."""
import json
from concurrent.futures import ThreadPoolExecutor

from harness import (
    CLOSURES, HOURS, LINKS, PLACES, TRIPS_ON_A_PAGE, add, after, call, check_itinerary,
    journey_along, route_path, run, run_sql, timed,
)

# The links with ids up to this are a chain through every place, and take a minute each.
CHAIN = PLACES - 1
ACROSS = journey_along([1, PLACES])


def load_network():
    """The other links are slower ones beside the chain, many of them closed and reported."""
    run_sql(f"""
        delete from link;
        delete from place;
        insert into place (id, name) select i, 'Place ' || i from generate_series(1, {PLACES}) i;
        insert into link
          (id, name, kind, from_place, to_place, minutes, slope_percent, curb_mm, width_mm, hours)
        select i + 1, repeat('ç', 100), 'ramp', i % {CHAIN} + 1, i % {CHAIN} + 2,
          case when i < {CHAIN} then 1 else 2 end, 6, 20, 800, '{json.dumps(HOURS)}'
        from generate_series(0, {LINKS} - 1) i;
        insert into closure (link_id, operator_id, starts_at, reason)
        select {CHAIN} + i, 1, '{after(0)}', 'Repairs' from generate_series(1, {CLOSURES} - 1) i;
        insert into report (link_id, reporter_id, note, seen_at)
        select {CHAIN} + i, 1, 'A van', now() from generate_series(1, {CLOSURES}) i""")


def check_routes():
    by_deadline = {"arrives_by": after(1440), "max_minutes": 1440}
    for times, leaves in [(by_deadline, 1440 - CHAIN), ({"max_minutes": CHAIN}, 0)]:
        route = timed(f"plan with {times}", lambda: call("GET", route_path({**ACROSS, **times})))
        check_itinerary(route, CHAIN, CHAIN)
        assert route["departs_at"][:16] == after(leaves)[:16]

    # Every departure in the day is a minute too long.
    for times in [{**by_deadline, "max_minutes": CHAIN - 1}, {"max_minutes": CHAIN - 1}]:
        path = route_path({**ACROSS, **times})
        timed(f"no route with {times}", lambda: call("GET", path, status=422))

    path = route_path({**ACROSS, **by_deadline})
    with ThreadPoolExecutor(16) as pool:
        timed("plan 32, 16 at a time", lambda: list(pool.map(lambda _: call("GET", path), range(32))))


def check_broken_trips(label, trips, closed_links, reopens, late_minutes):
    """Breaks a page of trips, and mends them. `late_minutes` is None if there's no alternative."""
    closure_id = run_sql(f"""
        insert into closure (link_id, operator_id, starts_at, ends_at, reason)
        select id, 1, '{after(0)}', '{after(reopens)}', 'Repairs' from link
        where id in ({", ".join(map(str, closed_links))}) order by id returning id""").split()[0]

    listed, own = [
        timed(f"GET {listing}, {label}", lambda: call("GET", listing))["items"]
        for listing in [f"/closures/{closure_id}/broken-trips", "/trips"]
    ]
    assert [each["alternative"] for each in listed] == [each["alternative"] for each in own]
    assert [(each["status"], each["alternative_late_minutes"]) for each in own] \
        == [("broken", late_minutes)] * TRIPS_ON_A_PAGE

    path = f"/trips/{trips[0]}"
    assert timed(f"show a trip, {label}", lambda: call("GET", path)) == own[0]
    for body in [None, {"from_place": 1}]:
        status = 422 if late_minutes is None else 200
        replanned = timed(f"replan, {label}", lambda: call("POST", f"{path}/replan", body, status))
        assert replanned.get("route") == own[0]["alternative"]

    run_sql(f"delete from closure where id >= {closure_id}")
    assert call("POST", f"{path}/replan")["route"] == own[0]["route"]


def check_ways_back(timed_trip):
    """Goes back along the whole chain, with max_minutes and without, as its last link closes."""
    trips = {"with max_minutes": timed_trip, "without": add("/trips", {"name": "Out", **ACROSS})}
    body = {"name": "Home", "departs_at": after(0)}
    closure = {"starts_at": after(0), "ends_at": after(1439), "reason": "Repairs"}
    closure_id = add("/links/1/closures", closure)
    for (label, trip_id), minutes in zip(trips.items(), [CHAIN, 1440]):
        path = f"/trips/{trip_id}/return"
        route = timed(f"save a way back, {label}", lambda: call("POST", path, body, 201))["route"]
        check_itinerary(route, CHAIN, minutes)
        assert [leg["link_id"] for leg in route["legs"]] == list(range(CHAIN, 0, -1))
        assert route["arrives_at"][:16] == after(1440)[:16]

    call("PUT", f"/closures/{closure_id}", {**closure, "ends_at": after(1440)}, 204)
    for label, trip_id in trips.items():
        timed(f"no way back, {label}", lambda: call("POST", f"/trips/{trip_id}/return", body, 422))


def check_kept_ways(trips):
    """Has a page of travelers replan from their last link, so that each trip keeps all the others."""
    run_sql("update trip set had_begun = true; delete from closure where link_id = 1")
    for trip_id in trips:
        check_itinerary(call("POST", f"/trips/{trip_id}/replan", {"from_place": CHAIN})["route"], 1, 1)
    timed("GET /trips, with kept links", lambda: call("GET", "/trips"))

    path, body = f"/trips/{trips[0]}", {"name": "Home", "max_minutes": CHAIN}
    home = timed("save a way back by kept links", lambda: call("POST", f"{path}/return", body, 201))
    assert [leg["link_id"] for leg in home["route"]["legs"]] == list(range(CHAIN, 0, -1))

    afresh = timed("replan from home", lambda: call("POST", f"{path}/replan", {"from_place": 1}))
    check_itinerary(afresh["route"], CHAIN, CHAIN)


def main():
    load_network()
    check_routes()

    trip = {"name": "Across town", **ACROSS, "arrives_by": after(1440), "max_minutes": 1440}
    trips = timed("save the trips", lambda: [add("/trips", trip) for _ in range(TRIPS_ON_A_PAGE)])

    # A late route is looked for last, and over two days, so that has the most work to do.
    last_links = range(CHAIN, LINKS + 1, CHAIN)
    check_broken_trips("on time", trips, [CHAIN], 2879, 0)
    check_broken_trips("a day late", trips, last_links, 2879, 1440)
    check_broken_trips("no route", trips, last_links, 2880, None)
    check_ways_back(trips[0])
    check_kept_ways(trips)


run(main)
