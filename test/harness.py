"""Starts and calls the built server, for the scripts that run it on the largest inputs."""
import http.client
import json
import os
import subprocess
import time
from datetime import datetime, timedelta, timezone

ADMIN = "an admin token for this script"
PLACES, LINKS, CLOSURES, TRIPS, TRIPS_ON_A_PAGE = 1000, 3000, 1000, 200, 20
LIMITS = {"max_slope_percent": 6, "max_curb_mm": 20, "min_width_mm": 800}

# Fourteen openings, which together leave no minute out.
DAYS = ["mon", "tue", "wed", "thu", "fri", "sat", "sun"]
CHANGES = [f"{hour:02}:00" for hour in [0, *range(4, 17), 0]]
HOURS = [{"days": DAYS, "opens": a, "closes": b} for a, b in zip(CHANGES, CHANGES[1:])]

DEPARTURE = datetime.now(timezone.utc).replace(second=0, microsecond=0) + timedelta(hours=3)


def send(method, path, body=None, status=200, token=ADMIN):
    connection = http.client.HTTPConnection("127.0.0.1", int(os.environ["PORT"]), timeout=60)
    headers = {"authorization": f"Bearer {token}", "content-type": "application/json"}
    connection.request(method, path, body and json.dumps(body), headers)
    reply = connection.getresponse()
    text = reply.read()
    connection.close()
    assert reply.status == status, (method, path, reply.status, text[:300])
    return text


def call(method, path, body=None, status=200, token=ADMIN):
    text = send(method, path, body, status, token)
    return json.loads(text) if text.startswith(b"{") else None


def timed(label, work):
    began = time.monotonic()
    result = work()
    print(f"{label}: {time.monotonic() - began:.2f} s", flush=True)
    return result


def add(path, body):
    return call("POST", path, body, 201)["id"]


def after(minutes):
    return (DEPARTURE + timedelta(minutes=minutes)).strftime("%Y-%m-%dT%H:%M:%SZ")


def wait_until_up():
    for _ in range(600):
        try:
            return call("GET", "/places")
        except ConnectionError:
            time.sleep(0.1)
    raise TimeoutError("the server didn't start")


def link(one, other, minutes, hours=HOURS):
    return {
        "name": "ç" * 100, "kind": "ramp", "from_place": one, "to_place": other, "minutes": minutes,
        "slope_percent": 6, "curb_mm": 20, "width_mm": 800, "hours": hours,
    }


def journey_along(places):
    return {"from_place": places[0], "to_place": places[-1], "departs_at": after(0), **LIMITS}


def route_path(journey):
    return "/route?" + "&".join(f"{name}={value}" for name, value in journey.items())


def check_itinerary(route, legs, minutes):
    assert len(route["legs"]) == legs and route["total_minutes"] == minutes
    assert sum(leg["wait_minutes"] + leg["travel_minutes"] for leg in route["legs"]) == minutes


def run_sql(statements):
    command = ["psql", os.environ["DATABASE_URL"], "-XAtq", "-v", "ON_ERROR_STOP=1", "-c", statements]
    return subprocess.run(command, check=True, stdout=subprocess.PIPE, text=True).stdout.strip()


def copy_trip(trip_id, count, traveler_id, days_later=0):
    """Copies a trip's name, limits and route by SQL, and gives the copies their ids in order.

    `traveler_id` and `days_later` may be SQL, in which `i` counts the copies from 0.
    """
    limits = "max_slope_percent, max_curb_mm, min_width_mm"
    run_sql(f"""
        with copy as (
          insert into trip (traveler_id, name, from_place, departs_at, {limits})
          select {traveler_id}, name, from_place,
            departs_at + ({days_later}) * interval '24 hours', {limits}
          from trip, generate_series(0, {count} - 1) i where id = {trip_id} order by i
          returning id, departs_at)
        insert into trip_leg (trip_id, link_id, link_name, from_place, to_place, starts_at, ends_at)
        select copy.id, link_id, link_name, leg.from_place, to_place,
          starts_at + (copy.departs_at - trip.departs_at), ends_at + (copy.departs_at - trip.departs_at)
        from copy, trip, trip_leg leg
        where trip.id = {trip_id} and leg.trip_id = {trip_id} order by copy.id""")


def run(script):
    with open("server.log", "w") as log:
        environment = {**os.environ, "ADMIN_TOKEN": ADMIN}
        server = subprocess.Popen([os.environ["PROGRAM"]], env=environment, stdout=log, stderr=log)
        try:
            wait_until_up()
            return script()
        finally:
            server.terminate()
            server.wait()
