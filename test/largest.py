#!/usr/bin/env python3
"""Fills the built server to its quotas, and times the requests that have the most work to do."""
import time
from concurrent.futures import ThreadPoolExecutor

from harness import (
    CLOSURES, LINKS, PLACES, TRIPS, TRIPS_ON_A_PAGE, add, after, call, check_itinerary,
    copy_trip, journey_along, link, route_path, run, run_sql, send, timed,
)


def add_slower_links(places, chain):
    """Makes each read of the whole network as that grows, so that its work rises in small steps."""
    journey = journey_along(places)
    trip = {"name": "Across town", **journey}
    trips = [add("/trips", trip) for _ in range(TRIPS_ON_A_PAGE)]
    closure = {"starts_at": after(0), "ends_at": after(1200), "reason": "Repairs"}
    closure_path = f"/closures/{add(f'/links/{chain[-1]}/closures', closure)}"

    slower, seconds = [], 0
    for i in range(LINKS - len(chain)):
        at = i % len(chain)
        slower.append(add("/links", link(places[at], places[at + 1], 2)))

        # This goes on until a page is well past the usual limit on CPU time, which is 0.25 s.
        if i % 40 == 0 and seconds < 0.4:
            for path in ["/links", route_path(journey), f"/trips/{trips[0]}"]:
                send("GET", path)
            for listing in [f"{closure_path}/broken-trips", "/trips"]:
                began = time.monotonic()
                assert send("GET", listing).count(b'"alternative":{') == TRIPS_ON_A_PAGE
                seconds = time.monotonic() - began

    for path in [closure_path, *(f"/trips/{trip_id}" for trip_id in trips)]:
        call("DELETE", path, status=204)
    return slower


def build_network():
    """Replaces the sample with one long chain of places, and slower links beside it."""
    for kind in ["links", "places"]:
        for item in call("GET", f"/{kind}")["items"]:
            call("DELETE", f"/{kind}/{item['id']}", status=204)

    places = [add("/places", {"name": f"Place {i}"}) for i in range(PLACES)]
    pairs = list(zip(places, places[1:]))
    chain = [add("/links", link(*pair, 1, hours=[])) for pair in pairs]
    slower = add_slower_links(places, chain)
    for link_id, pair in zip(chain, pairs):
        call("PUT", f"/links/{link_id}", link(*pair, 1), 204)

    assert call("POST", "/places", {"name": "One more"}, 409)["code"] == "over_quota"
    assert call("POST", "/links", link(*pairs[0], 1), 409)["code"] == "over_quota"
    return places, chain, slower


def check_held_trips(places, closure_id, trips):
    """Moves the trips a day back, so that each is held at the last of its legs."""
    run_sql("""
        update trip set departs_at = departs_at - interval '24 hours';
        update trip_leg
        set starts_at = starts_at - interval '24 hours', ends_at = ends_at - interval '24 hours'""")
    call("PUT", f"/closures/{closure_id}", {"starts_at": after(-1440), "reason": "Repairs"}, 204)

    for listing in [f"/closures/{closure_id}/broken-trips", "/trips"]:
        items = timed(f"GET {listing}, held", lambda: call("GET", listing))["items"]
        alternatives = [item["alternative"] for item in items if item["alternative"]]
        assert [each["from_place"] for each in alternatives] == [places[-2]] * len(trips)

    replanned = timed("replan a held trip", lambda: call("POST", f"/trips/{trips[0]}/replan"))
    check_itinerary(replanned["route"], 1, 2)

    path, said = f"/trips/{trips[1]}/replan", {"from_place": places[0]}
    restarted = timed("replan from the start", lambda: call("POST", path, said))
    check_itinerary(restarted["route"], len(places) - 1, len(places))


def check_new_token(trip_id):
    """Fills a traveler's quota with copies of a trip, and issues them a token."""
    ann = add("/accounts", {"name": "Ann", "role": "traveler"})
    copy_trip(trip_id, TRIPS, ann)
    timed("issue a token", lambda: call("POST", f"/accounts/{ann}/token", status=201))
    assert run_sql("select count(*) from trip") == str(TRIPS_ON_A_PAGE)


def main():
    places, chain, slower = timed("build the network", build_network)
    assert len(timed("list the links", lambda: call("GET", "/links"))["items"]) == LINKS

    for link_id in slower[:CLOSURES]:
        add(f"/links/{link_id}/reports", {"note": "ç" * 500})
    for link_id in slower[:CLOSURES - 1]:
        add(f"/links/{link_id}/closures", {"starts_at": after(0), "reason": "ç" * 500})

    journey = journey_along(places)
    path = route_path(journey)
    check_itinerary(timed("plan a route", lambda: call("GET", path)), len(chain), len(chain))
    with ThreadPoolExecutor(16) as pool:
        timed("plan 32, 16 at a time", lambda: list(pool.map(lambda _: call("GET", path), range(32))))

    trip = {"name": "Across town", **journey}
    trips = timed("save the trips", lambda: [add("/trips", trip) for _ in range(TRIPS_ON_A_PAGE)])
    closure = {"starts_at": after(0), "reason": "Repairs"}
    closure_id = add(f"/links/{chain[-1]}/closures", closure)
    assert call("POST", f"/links/{chain[0]}/closures", closure, 409)["code"] == "over_quota"

    for listing in [f"/closures/{closure_id}/broken-trips", "/trips"]:
        items = timed(f"GET {listing}", lambda: call("GET", listing))["items"]
        assert len(items) == TRIPS_ON_A_PAGE
        for item in items:
            check_itinerary(item["alternative"], len(chain), len(chain) + 1)

    shown = timed("show a broken trip", lambda: call("GET", f"/trips/{trips[0]}"))
    check_itinerary(shown["alternative"], len(chain), len(chain) + 1)

    replanned = timed("replan a trip", lambda: call("POST", f"/trips/{trips[0]}/replan"))
    assert replanned["status"] == "on_track"

    check_held_trips(places, closure_id, trips[1:])
    check_new_token(trips[-1])


run(main)
