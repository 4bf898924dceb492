# Step-Free When You Arrive

An HTTP service that finds wheelchair routes, and checks each elevator, ramp and sidewalk for the minutes that the traveler will be on it. Moderators maintain the network, operators post closures and all-clears, and travelers report obstacles and save trips. Its data is in Postgres.

A new database has a sample of ten places in central Lisbon. **Its measurements and hours are made up,** so don't travel by them.

## Running it
Build it with `stet build`, which writes tmp/main. It needs Postgres 14 or later, and creates its own tables.

    export ADMIN_TOKEN=$(openssl rand -hex 16)    # signs in as the first moderator
    sh kit/bin/with-database tmp/main &           # on a development database

For a database of your own, set DATABASE_URL and run tmp/main itself. It listens on 127.0.0.1:8080, unless you set HOST or PORT.

Plan a route from Rossio (1) up to Largo do Carmo (3). It waits six minutes for the Santa Justa elevator (link 2) to open:

    curl '127.0.0.1:8080/route?from_place=1&to_place=3&departs_at=2030-01-07T06:50:00Z&max_slope_percent=6&max_curb_mm=20&min_width_mm=800'

Give Ann an account. She replaces the token that she's given, and saves a trip:

    admin="Authorization: Bearer $ADMIN_TOKEN"
    curl 127.0.0.1:8080/accounts -H "$admin" --json '{"name": "Ann", "role": "traveler"}'
    ann="Authorization: Bearer $(curl -s -X POST 127.0.0.1:8080/accounts/2/token -H "$admin" | cut -d '"' -f 4)"
    ann="Authorization: Bearer $(curl -s -X POST 127.0.0.1:8080/accounts/2/token -H "$ann" | cut -d '"' -f 4)"
    curl 127.0.0.1:8080/trips -H "$ann" --json '{"name": "Lunch", "from_place": 1, "to_place": 3,
      "departs_at": "2030-01-07T12:00:00Z", "max_slope_percent": 6, "max_curb_mm": 20, "min_width_mm": 800}'

Close the elevator. Her trip is listed as broken, with a way round by the Chiado, which she takes:

    curl 127.0.0.1:8080/links/2/closures -H "$admin" --json '{"starts_at": "2030-01-07T09:00:00Z",
      "ends_at": "2030-01-07T17:00:00Z", "reason": "New cables"}'
    curl 127.0.0.1:8080/closures/1/broken-trips -H "$admin"
    curl -X POST 127.0.0.1:8080/trips/1/replan -H "$ann"

She saves her way back too. The elevator is open again by 18:00, but this takes her by the Chiado, the way that she came:

    curl 127.0.0.1:8080/trips/1/return -H "$ann" --json '{"name": "Home", "departs_at": "2030-01-07T18:00:00Z"}'

Ann also has to be at the dentist's by 14:00 the next day. She gives that as `arrives_by`, and the trip's route says to leave at 13:53:

    curl 127.0.0.1:8080/trips -H "$ann" --json '{"name": "Dentist", "from_place": 1, "to_place": 3,
      "arrives_by": "2030-01-08T14:00:00Z", "max_slope_percent": 6, "max_curb_mm": 20, "min_width_mm": 800}'

**In the evening, give `max_minutes`.** Without it, leaving for the castle (10) at 20:45 takes you up one elevator just as it shuts, and leaves you 656 minutes below the next. With it, you're told to stay at home until 07:47:

    curl '127.0.0.1:8080/route?from_place=1&to_place=10&departs_at=2030-01-07T20:45:00Z&max_minutes=60&max_slope_percent=6&max_curb_mm=20&min_width_mm=800'

**If you're stuck, or still at home after your departure, replan with `from_place`.** Otherwise you're taken to have kept to your route, and may be sent on from a place that you never reached.

**If you're a traveler, replace your token first,** by calling `POST /accounts/:id/token` with your own id, which the moderator can tell you. They have seen the one that they gave you, and can read your trips with it until you do. Keep the new one safe: if you lose it, a moderator can issue another, but that deletes your saved trips.

**If you're an operator and a repair overruns, extend its closure** with `PUT /closures/:id`, and keep its `starts_at`. A new closure from now would miss the travelers who are already waiting. You have until 24 hours after its end, and then it's 409 `ended`. The new end has to be in the future, or absent, and the closure counts toward your 1,000 again.

## Routes
A moderator may do all that an operator may, and an operator all that a traveler may.

| Who | Route | Takes, or gives |
|-|-|-|
| Anyone | `GET /route` | `from_place`, `to_place`, `max_slope_percent`, `max_curb_mm`, `min_width_mm`, and `departs_at` unless it's now. Gives the route that arrives first, or the best for an optional `arrives_by` and `max_minutes`, or else 422 `no_route`. An unknown or empty field gets a 400 that names it |
| Anyone | `GET /places`, `/links`, `/links/:id` | The network |
| Anyone | `GET /closures`, `/closures/:id`, `/reports`, `/reports/:id` | The lists have those that haven't ended or expired, and take a `link_id` |
| Traveler | `POST /accounts/:id/token`, for their own id | Gives a new token, ends the last and keeps their trips |
| Traveler | `POST /links/:id/reports` | `note` |
| Traveler | `POST /reports/:id/confirmations` | Says that the obstacle is still there |
| Traveler | `POST /trips` | `name`, and the fields of `GET /route` |
| Traveler | `POST /trips/:id/return` | `name`, `departs_at` unless it's now, and an optional `max_minutes`. Saves the way back as a new trip, or else 422 `no_route` |
| Traveler | `GET /trips`, `GET` or `DELETE /trips/:id` | Each has its `route`, a `status` (`on_track`, `broken` or `finished`), its `problems` and an `alternative`, and its `arrives_by`, `max_minutes`, `late_minutes` and `alternative_late_minutes` |
| Traveler | `POST /trips/:id/replan` | Replaces the route with the best one now, after any link that the traveler is partway along. A body with `from_place` says where they really are |
| Traveler | `GET /closures/:id/broken-trips` | Their own broken trips, with alternatives. The closure's operator and moderators get everyone's, without names, deadlines or lateness |
| Operator | `POST /links/:id/closures`, `PUT` or `DELETE /closures/:id` | `starts_at`, `reason`, and `ends_at` unless it's until further notice. A closure can be amended until 24 hours after its end |
| Operator | `POST /links/:id/all-clears` | `checked_at`. Gives the reports that still stand |
| Moderator | `POST /places`, `PUT` or `DELETE /places/:id` | `name` |
| Moderator | `POST /links`, `PUT` or `DELETE /links/:id` | `name`, `kind` (`sidewalk`, `ramp` or `elevator`), `from_place`, `to_place`, `minutes`, `slope_percent`, `curb_mm`, `width_mm` and `hours` |
| Moderator | `POST /accounts`, `POST /accounts/:id/token` | `name` and `role`. A new token ends the last, and if the account is someone else's, deletes its saved trips. Account 1 only has ADMIN_TOKEN, so change that instead |

`hours` is in Lisbon's local time, as in `[{"days": ["sat", "sun"], "opens": "07:00", "closes": "23:00"}]`, and `[]` means always open. Other times are RFC 3339, and replies give them in UTC. Lists of closures, reports and trips come in pages, so pass a reply's `next` as `after`. A write that's repeated with the same `Idempotency-Key` header within a day is only made once, apart from a new token.

## Deadlines, and time out of doors
`arrives_by` is a deadline, rounded down to the minute. `max_minutes`, from 1 to 1440, is the most that `total_minutes` may be, and with a deadline it's 180 by default. With either, `departs_at`, or else now, is only the soonest that the traveler can leave. **The route's own `departs_at` says when to go,** and may be on another day.

| With | The route | Of those that tie |
|-|-|-|
| A deadline | Leaves last and is on time, but leaves at most 24 hours before the deadline | Arrives first |
| `max_minutes` alone | Arrives first, within 24 hours of the soonest departure | Leaves last |

A new route is never late, so if none fits, that's 422 `no_route`. A deadline that has passed, or is before `departs_at`, gets 400.

A saved trip keeps both fields, and the `departs_at` that was asked for.
- **Until it has begun,** its alternative and any replan are planned afresh by those rules, from its first place or a given `from_place`. So it may leave earlier than planned, but never in the past or before that `departs_at`. If nothing is on time, it gets the least late route that keeps `max_minutes`, up to 24 hours late, and of those that tie, the one that leaves last.
- **It has begun** once its route's departure has passed, and stays so unless it's replanned from home, as described below. It then gets the route that arrives first, as any other trip does, even if that's late or over `max_minutes`.
- `late_minutes` and `alternative_late_minutes` are the minutes past the deadline, 0 if the route is on time, and null if there's no deadline or no alternative. Lateness alone doesn't make a trip `broken`.

## The way back
`POST /trips/:id/return` saves a trip from that trip's destination to home, even if another way is quicker than the one that the traveler came by. The first trip may be `finished`, and isn't changed.
- *Home* is where the trip's route started when it began, or until then, where it starts.
- Until the trip has begun, the *way out* is its saved route. After that, a replan keeps the way out as far as it first reaches the new route's start, and adds the new route. The kept links aren't shown, and can't break the trip.
- The way back leaves each place by the link by which the way out first reached it, so it has no loops or dead ends.

The new trip has the first one's limits, and its `max_minutes` unless the body gives another. It has no deadline, and its times are chosen as any new trip's are. So it waits for a link that's out of use, or with a `max_minutes` may leave later: **its route's own `departs_at` says when to go.** If those links can't get the traveler back, that's 422 `no_route`, and `POST /trips` may still find another way.

From then on it's an ordinary trip. It counts toward the 200, and its alternative or a replan may take any links.

**The service can't know how you really came,** so this has limits:
- If you went another way and didn't replan, the way back has the saved links, and not the ones that you took.
- If you replan a trip that has begun from a place that isn't on your way out, its return gets 422 `no_route` until you replan from home. Use `POST /trips` to get back.
- A trip from before ways out were kept starts with its saved route as the way out. If it had already been replanned on the way, its home is where that route starts.

## Where a traveler is taken to be
The service can't know, so it takes them to have kept to the saved route's times, unless a closure *holds* them. A closure that hasn't ended breaks a trip if it overlaps any leg, even one whose minutes have passed. The traveler is then taken to be at the start of the first such leg, and the alternative and a replan leave from there now. That stops once the closure has ended, been deleted or been amended to miss the leg, and at the latest 24 hours after the route's arrival.

**Only closures hold a traveler.** If a report, opening hours or an edit of a link stopped them, the trip is `on_track` or `finished` again once that leg's minutes have passed.

A traveler can always correct this, even on a `finished` trip, by replanning with a body such as `{"from_place": 2}`. The route becomes the best one from there, with the trip's destination and limits. It leaves now, or at the saved route's departure if that's later, with no leg kept in front, unless the trip is planned afresh as above. From the destination itself it's empty. An unknown place or field gets 400, no route gets 422, and neither changes the trip.

**A replan whose `from_place` is home treats the trip as not begun.** So with a deadline or a `max_minutes` it's planned afresh, and it begins when its new route's departure passes. This has limits:
- You have to say so. Until you do, the alternative and a plain replan take you to be out, and ignore `max_minutes`.
- If no route keeps `max_minutes`, or all are over 24 hours late, that's 422, even if a longer or later one exists.
- Home is the trip's own start, wherever you live. For a way back, it's the place that you're returning from. A replan from another place before the new departure makes that place home.

## Other limits
- A route that's on time may arrive the evening before its deadline, and `max_minutes` doesn't count the hours in between.
- A wait doesn't give its cause, which may be a reported obstacle.
- A stuck traveler's plain replan can drop the broken link from their route, so that a backdated closure misses them.

## What's proved, and what's tested
The rules are in src/routing, which does no input or output. They use three terms:
- A leg is *safe* if all of this is so. Its link still joins the same places, in the same minutes. It's no steeper, narrower or higher at a curb than the traveler's limits. It's within the link's opening hours, and overlaps no closure. Nor does it overlap the two hours after a report was made or last confirmed, unless there's a strictly newer all-clear.
- A route is *possible* if its legs are safe and it takes at most 24 hours, waits included. Nothing longer is looked for.
- A trip is *planned afresh* if it has a deadline or a `max_minutes`, and either hasn't begun or is being replanned with home as `from_place`.

**Proved of routes:**
- Every leg of a new route or of an alternative is safe.
- `GET /route` and `POST /trips` plan for the places, times and limits that were asked for, on the network that they read.
- With neither `arrives_by` nor `max_minutes`, a route is found whenever one is possible, and none arrives sooner.
- With either, a route is found whenever one fits the table above. It's on time, keeps `max_minutes`, and is the one that the table chooses, ties included.
- A new route, or one that's planned afresh, never visits a place twice.
- Travel and waiting minutes add up exactly to the total, which is the time from departure to arrival. They're the sums of the legs' minutes, and none is negative. The legs that are shown are those that were planned, each with the wait that comes before it.
- An older all-clear, or a tie, leaves a report in force and `active` until its two hours are up.
- An opening runs from its `opens` to its `closes`, by Lisbon's clocks. If they show a time twice, the link opens at the later one and closes at the earlier.

**Proved of saved trips:**
- A trip is `finished` just when its departure and all its legs have passed, and no closure holds the traveler. It's `broken` just when one does, or a leg that's still ahead isn't safe.
- Until a day after its arrival, its `problems` name exactly the closures that overlap its legs.
- A broken trip that isn't planned afresh has an alternative whenever one is possible, and none arrives sooner. It has the trip's limits and destination, and never leaves in the past or earlier than planned. It starts where the traveler is held, or else from their next stop, as NOTES.md describes.
- If a trip is planned afresh, its alternative and any replan are chosen by the table above, and keep its `max_minutes`. They leave neither in the past nor before the `departs_at` that was asked for. They're only late if no route that the table allows is on time, and are then the least late, up to 24 hours.
- `late_minutes` and `alternative_late_minutes` are right for the routes and the deadline that the trip shows.
- A plain replan saves the trip's own alternative. If the traveler is partway along a safe leg, and isn't held, that leg stays in front of it.
- A replan with `from_place` saves a safe route from there to the trip's destination, which leaves as described above. Unless it's planned afresh, one is found whenever one is possible, and none arrives sooner.
- A replan with home as `from_place` saves the trip as not begun, with a route that keeps its `max_minutes`. No other replan changes whether it has begun.
- Once a trip has begun, a replan doesn't move its home. It keeps the way out as far as that first reaches the new route's start, and adds the new route. If that start isn't on it, there's no way out until a route starts at home again. Before it has begun, the way out is just the saved route.
- A closure's list shows the same alternative that the trip's owner is offered. It adds nothing about their limits, deadline or `max_minutes`, but its two routes can give those away, as NOTES.md describes.

**Proved of a way back:**
- It leads from the first trip's destination to its home, is safe, and never visits a place twice. It leaves each place by the link by which the way out first reached it. That may not be the way that the traveler really came, as described above.
- It has that trip's limits, and its `max_minutes` unless another was given. It has no deadline, and hasn't begun.
- One is found whenever those links can get the traveler back within 24 hours of the departure that they asked for, and within any `max_minutes`. Of those ways, it arrives first, and with a `max_minutes` it leaves last of those that tie.

**Where the proofs stop:**
- They're about the links, closures, reports and all-clears that the planner is given, and assume that no two links share an id. They can't see what a SQL statement reads or writes, or the JSON that's sent. So "saves" above means what's passed to the SQL.
- They don't rule out a panic, a timeout, or a good request being refused.
- They take the present time as given, and trust Stet's libraries and its time zone data.

**Checked on every call:** each leg starts where the last one ended, and no earlier. Lisbon's clocks are on UTC or up to two hours ahead, which the search for openings relies on.

**Only tested:**
- The SQL: reading each link's closures, reports and latest all-clear for the planner, leaving out closures that have ended, and saving and loading trips, with their deadlines, their ways out and whether they've begun. src/main.tests takes drawn steps on the real server and on a plain model, and compares a route, the reports and the trips after each one.
- That each handler uses the right time, and that a trip's status and a closure's list are worked out from the network that was read.
- That saving a way back leaves the first trip as it was, since that's a matter of SQL. The model compares every trip after each one, and a test races it with a replan.
- Which trips are on a closure's list, since SQL picks those out. It's compared with the model and with each trip's own `problems`, and to the microsecond at both ends of a leg.
- When a closure can be extended, that it then counts toward its operator's quota, and that it holds and lists trips again.
- That a trip from before ways out were kept has its route's start as home.
- That an opening falls on the weekdays that it names, and what it does at a time that the clocks skip. Hours are compared with a clock in Lisbon, across both of the year's changes.
- Reading `from_place` from a replan's body, the name that a leg gives its link, and which cause a problem gives if it isn't a closure.
- Who may see and change what. src/access.tests also runs the server in two worlds, and compares the replies. Other travelers can't tell whether someone has a trip, and those who run a closure aren't shown a trip's owner, name, limits or deadline. NOTES.md says what ids and routes do give away.
- That a token which someone else issues shows none of the account's earlier trips. src/accounts.tests draws who asks for whose, and replaces a token while a request is using it.
- That valid requests are accepted, that unknown and empty fields and impossible deadlines are refused, retries, and requests that race.
- The largest network, and the sizes on the way up to it, which test/largest.py runs through the built server, with psql to move trips into the past. On the largest, a route takes 0.1 to 0.2 s, and a page of 20 alternatives 1 to 2 s. test/largest_timed.py does the same for deadlines, `max_minutes` and ways back. There a route takes about 0.2 s, even if none fits, saving a way back of 999 links 0.3 s, and a page 2 s, or 4 s if all are a day late.
- That old trips slow nothing down. test/old_trips.py saves 372,000 over a year, and counts the rows that each request about trips reads. A page of a closure's list takes 0.03 s there.
