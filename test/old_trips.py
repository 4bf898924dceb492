#!/usr/bin/env python3
"""Runs the built server on the sample network, with a year of saved trips behind it."""
import itertools
import time
from datetime import datetime, timedelta, timezone

from harness import ADMIN, LIMITS, TRIPS_ON_A_PAGE, add, call, copy_trip, run, run_sql, timed

TRAVELERS, TRIPS_A_DAY, DAYS_PAST, DAYS_AHEAD = 5000, 1000, 365, 7
COPIES = TRIPS_A_DAY * (DAYS_PAST + DAYS_AHEAD)
MAX_SECONDS = 5

# Enough to read each trip from yesterday on, and its two legs, twice over.
MAX_ROWS = TRIPS_A_DAY * (2 + DAYS_AHEAD) * 3 * 2

NOW = datetime.now(timezone.utc)
NOON_TOMORROW = NOW.replace(hour=12, minute=0, second=0, microsecond=0) + timedelta(days=1)
LUNCH = {
    "name": "Lunch", "from_place": 1, "to_place": 3, "departs_at": NOON_TOMORROW.isoformat(), **LIMITS,
}


def issue_token(account_id):
    return call("POST", f"/accounts/{account_id}/token", status=201)["token"]


def load_trips():
    """Saves trip 1, and copies it for each day in order. Copy i has the id i + 2."""
    assert add("/trips", LUNCH) == 1
    run_sql(f"""
        insert into account (name, role) select 'T', 'traveler' from generate_series(1, {TRAVELERS})""")
    copy_trip(1, COPIES, f"2 + i % {TRAVELERS}", days_later=f"i / {TRIPS_A_DAY} - {DAYS_PAST}")
    run_sql("delete from trip where id = 1; analyze trip, trip_leg")


def read_page(closure_id, query, token):
    path, began = f"/closures/{closure_id}/broken-trips?{query}", time.monotonic()
    page = timed(f"GET {path}", lambda: call("GET", path, token=token))
    assert time.monotonic() - began < MAX_SECONDS
    for item in page["items"]:
        assert [leg["link_id"] for leg in item["alternative"]["legs"]][-3:] == [4, 5, 6]
    return [item["trip_id"] for item in page["items"]], page.get("next")


def check_lists_are_quick(operator):
    closure = {"starts_at": NOW.isoformat(), "reason": "Repairs"}
    elevator, unused = [
        call("POST", f"/links/{link_id}/closures", closure, 201, operator)["id"] for link_id in [2, 7]
    ]

    # Today's trips are only broken if they hadn't left the elevator as it closed.
    breaks_today = NOW < NOON_TOMORROW + timedelta(days=-1, minutes=7)
    first = 2 + TRIPS_A_DAY * (DAYS_PAST - 1 if breaks_today else DAYS_PAST)
    after = ""
    for start in range(first, first + 10 * TRIPS_ON_A_PAGE, TRIPS_ON_A_PAGE):
        ids, after = read_page(elevator, f"after={after}", operator)
        assert ids == list(range(start, start + TRIPS_ON_A_PAGE)) and after

    assert read_page(elevator, "limit=1", ADMIN)[0] == [first]
    assert read_page(unused, "", operator) == ([], None)
    assert run_sql("select count(*) from trip") == str(COPIES)


def requests_about_trips(operator, traveler_id):
    """Returns each kind of request that reaches the trips, as arguments for `call`."""
    token, day = issue_token(traveler_id), timedelta(days=1)
    requests = []
    for link_id, (start, end) in itertools.product([2, 7], [
        (NOW, None),
        (NOW - 2 * DAYS_PAST * day, None),
        (NOON_TOMORROW + 3 * day, NOON_TOMORROW + 3.25 * day),
        (NOON_TOMORROW + 0.25 * day, NOON_TOMORROW + 0.5 * day),
    ]):
        closure = {"starts_at": start.isoformat(), "ends_at": end and end.isoformat(), "reason": "Works"}
        closure_id = call("POST", f"/links/{link_id}/closures", closure, 201, operator)["id"]
        for caller, limit in [(operator, 20), (ADMIN, 1), (token, 20)]:
            path = f"/closures/{closure_id}/broken-trips?limit={limit}"
            requests.append(("GET", path, None, 200, caller))

    path = f"/trips/{call('POST', '/trips', LUNCH, 201, token)['id']}"
    return requests + [
        ("GET", "/trips", None, 200, token),
        ("POST", "/trips", LUNCH, 201, token),
        ("GET", path, None, 200, token),
        ("POST", f"{path}/replan", None, 200, token),
        ("POST", f"{path}/return", {"name": "Home"}, 201, token),
        ("DELETE", path, None, 204, token),
        ("POST", f"/accounts/{traveler_id}/token", None, 201, ADMIN),
    ]


def rows_read():
    """Postgres adds a connection's counts to these as it ends, so stop the server first."""
    while run_sql("""
            select 1 from pg_stat_activity
            where datname = current_database() and usename = user and pid <> pg_backend_pid()"""):
        time.sleep(0.05)
    return int(run_sql("""
        select (select sum(seq_tup_read) from pg_stat_user_tables)
          + (select sum(idx_tup_read) from pg_stat_user_indexes)"""))


def check_old_trips_are_not_read(requests):
    """This counts rows, since a scan of one year's trips may be quick where ten years' isn't."""
    before = rows_read()
    for request in requests:
        run(lambda: call(*request))
        count = rows_read() - before
        print(f"{request[0]} {request[1]}: {count} rows", flush=True)
        assert 0 < count <= MAX_ROWS
        before += count


def main():
    run(lambda: timed("load the trips", load_trips))
    operator = run(lambda: issue_token(add("/accounts", {"name": "Carris", "role": "operator"})))
    run(lambda: check_lists_are_quick(operator))

    # Once a connection has sent a statement a few times, Postgres may plan it without its values.
    for traveler_id, mode in [(2, "force_custom_plan"), (3, "force_generic_plan")]:
        database = run_sql("select quote_ident(current_database())")
        run_sql(f"alter role current_user in database {database} set plan_cache_mode = {mode}")
        check_old_trips_are_not_read(run(lambda: requests_about_trips(operator, traveler_id)))


main()
