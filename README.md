# Step-Free When You Arrive

This HTTP service finds wheelchair routes in Lisbon, where a journey can depend on one public elevator. It checks each elevator, ramp and sidewalk (each *link*) for the minutes that the traveler will be on it. Moderators maintain the network, operators post closures and all-clears, and travelers report obstacles and save trips. When a closure breaks a saved trip, the service offers another way.

A new database has a sample of ten places. **Its measurements and hours are made up,** so don't travel by them.

## Running it
The service needs Postgres 14 or later, and creates its own tables. These commands build it, start it on a development database and wait for it to answer:

    stet build
    export ADMIN_TOKEN=$(openssl rand -hex 16)    # signs in as the first moderator
    sh kit/bin/with-database tmp/main &
    curl -s --retry 10 --retry-connrefused 127.0.0.1:8080/healthz

For a database of your own, set DATABASE_URL and run tmp/main itself. To listen elsewhere, set HOST or PORT.

Plan a route from Rossio (place 1) up to Largo do Carmo (place 3):

    curl '127.0.0.1:8080/route?from_place=1&to_place=3&departs_at=2030-01-07T06:50:00Z&max_slope_percent=6&max_curb_mm=20&min_width_mm=800'

The reply has a wait of six minutes for the elevator to open:

```json
{"from_place": 1, "to_place": 3,
 "departs_at": "2030-01-07T06:50:00.000Z", "arrives_at": "2030-01-07T07:03:00.000Z",
 "total_minutes": 13, "travel_minutes": 7, "wait_minutes": 6,
 "legs": [
  {"link_id": 1, "link_name": "Rua Áurea", "from_place": 1, "to_place": 2,
   "wait_minutes": 0, "starts_at": "2030-01-07T06:50:00.000Z",
   "travel_minutes": 4, "ends_at": "2030-01-07T06:54:00.000Z"},
  {"link_id": 2, "link_name": "Elevador de Santa Justa", "from_place": 2, "to_place": 3,
   "wait_minutes": 6, "starts_at": "2030-01-07T07:00:00.000Z",
   "travel_minutes": 3, "ends_at": "2030-01-07T07:03:00.000Z"}]}
```

Now give Ann an account. She replaces the token that she's given, and saves that journey for noon. Then close the elevator, and read her trip:

    admin="Authorization: Bearer $ADMIN_TOKEN"
    curl 127.0.0.1:8080/accounts -H "$admin" --json '{"name": "Ann", "role": "traveler"}'
    ann="Authorization: Bearer $(curl -s -X POST 127.0.0.1:8080/accounts/2/token -H "$admin" | cut -d '"' -f 4)"
    ann="Authorization: Bearer $(curl -s -X POST 127.0.0.1:8080/accounts/2/token -H "$ann" | cut -d '"' -f 4)"
    curl 127.0.0.1:8080/trips -H "$ann" --json '{"name": "Lunch", "from_place": 1, "to_place": 3,
      "departs_at": "2030-01-07T12:00:00Z", "max_slope_percent": 6, "max_curb_mm": 20, "min_width_mm": 800}'
    curl 127.0.0.1:8080/links/2/closures -H "$admin" --json '{"starts_at": "2030-01-07T09:00:00Z",
      "ends_at": "2030-01-07T17:00:00Z", "reason": "New cables"}'
    curl 127.0.0.1:8080/trips/1 -H "$ann"

The last reply, shortened here, says that the trip is broken and offers a way round:

    {"id": 1, "name": "Lunch", "route": {…}, "status": "broken",
     "problems": [{"link_id": 2, "cause": {"type": "closure", "id": 1}}],
     "alternative": {"arrives_at": "2030-01-07T12:21:00.000Z", "total_minutes": 21, …}, …}

The closure's list shows it too. Ann takes the alternative, and saves her way back, which goes round as she did:

    curl 127.0.0.1:8080/closures/1/broken-trips -H "$admin"
    curl -X POST 127.0.0.1:8080/trips/1/replan -H "$ann"
    curl 127.0.0.1:8080/trips/1/return -H "$ann" --json '{"name": "Home", "departs_at": "2030-01-07T18:00:00Z"}'

## Advice
**In the evening, give `max_minutes`.** Without it, leaving Rossio for the castle (place 10) at 20:45 takes you up one elevator just as it shuts, and leaves you 656 minutes below the next. With `max_minutes=60`, you're told to stay at home until 07:47.

**If you're stuck, or still at home after your departure, replan with `from_place`.** Otherwise you may be sent on from a place that you never reached, with no regard for your `max_minutes`.

**If you're a traveler, replace your token first,** as Ann does. The moderator, who can tell you your id, has seen the token that they gave you and can read your trips with it. Keep the new one safe, because if a moderator has to issue another, that deletes your saved trips.

**If you're an operator and a repair overruns, extend its closure** with `PUT /closures/:id`, and keep its `starts_at`. A new closure from now would miss the travelers who are already waiting. You have until 24 hours after its end, and then you get 409 `ended`.

## Requests
A moderator may do all that an operator may, and an operator all that a traveler may.

| Who | Request | What it takes or gives |
|-|-|-|
| Anyone | `GET /route` | It takes `from_place`, `to_place`, `max_slope_percent`, `max_curb_mm` and `min_width_mm`. `departs_at` (now by default), `arrives_by` and `max_minutes` are optional. |
| Anyone | `GET /places`, `/links`, `/links/:id` | These give the network. |
| Anyone | `GET /closures`, `/closures/:id`, `/reports`, `/reports/:id` | The lists leave out what has ended or expired, and take a `link_id`. |
| Traveler | `POST /accounts/:id/token` | It replaces their own token, and keeps their trips. |
| Traveler | `POST /links/:id/reports`, `/reports/:id/confirmations` | A report takes a `note`. A confirmation says that the obstacle is still there. |
| Traveler | `POST /trips` | It takes a `name` and the fields of `GET /route`. |
| Traveler | `GET /trips`, `GET` or `DELETE /trips/:id` | These reach only their own trips. |
| Traveler | `POST /trips/:id/replan` | It takes an optional `from_place`, in its body. |
| Traveler | `POST /trips/:id/return` | It takes a `name`. `departs_at` (now by default) and `max_minutes` are optional. |
| Traveler | `GET /closures/:id/broken-trips` | It gives their own broken trips, with alternatives. The closure's operator and moderators get everyone's, without owners, names, limits, deadlines or lateness. |
| Operator | `POST /links/:id/closures`, `PUT` or `DELETE /closures/:id` | A closure has `starts_at`, `reason` and, unless it's until further notice, `ends_at`. |
| Operator | `POST /links/:id/all-clears` | It takes `checked_at`, and gives the reports that still stand. |
| Moderator | `POST /places`, `PUT` or `DELETE /places/:id` | A place has a `name`. |
| Moderator | `POST /links`, `PUT` or `DELETE /links/:id` | A link has `name`, `kind` (`sidewalk`, `ramp` or `elevator`), `from_place`, `to_place`, `minutes`, `slope_percent`, `curb_mm`, `width_mm` and `hours`. |
| Moderator | `POST /accounts`, `POST /accounts/:id/token` | An account has a `name` and a `role`. A new token ends the last. Account 1 only has ADMIN_TOKEN, so change that instead. |

`hours` is in Lisbon's local time, as in `[{"days": ["sat", "sun"], "opens": "07:00", "closes": "23:00"}]`, and `[]` means always open. Other times are RFC 3339, and replies give them in UTC. Lists of closures, reports and trips come in pages, so pass a reply's `next` as `after`. A write that's repeated with the same `Idempotency-Key` header within a day is only made once, apart from a new token. If no route fits, the reply is 422 `no_route`, and nothing is saved.

The next four sections give the main rules, and NOTES.md has the finer ones.

## How a route is chosen
Every leg has to be *safe*. Its link is no steeper, narrower or higher at a curb than the traveler's limits. For the whole of the leg, the link is within its opening hours, and has no closure and no report. A report lasts two hours from when it was made or last confirmed, unless an all-clear is strictly newer.

A route may wait at any place, but it takes at most 24 hours in all. `max_minutes` lowers that limit, and is 180 by default if there's a deadline, which is given as `arrives_by`.

| The request has | The chosen route | Of those that tie, it |
|-|-|-|
| Neither field | It leaves at `departs_at`, and arrives first. | may be any. |
| A deadline | It's on time, and leaves last, but at most 24 hours before the deadline. | arrives first. |
| `max_minutes` alone | It arrives first, within 24 hours of `departs_at`. | leaves last. |

With either field, `departs_at` is only the soonest that the traveler can leave. **The route's own `departs_at` says when to go,** and it may be on another day.

## Saved trips
A trip's `status` is `broken` if a leg that's still ahead is no longer safe, or its link has been removed, moved or given other minutes. The trip then has `problems`, and an `alternative` if there is one. Otherwise it's `on_track` until its last leg has passed, and then `finished`.

The service takes a traveler to have kept to the route's times, unless a closure *holds* them. That happens when a closure that hasn't ended overlaps a leg whose minutes have passed. The trip is then `broken` too, for up to 24 hours after its planned arrival.

A trip also shows its `arrives_by` and `max_minutes`. `late_minutes` and `alternative_late_minutes` say how far past the deadline each route arrives. They're 0 if it's on time, and null if there's no deadline or no alternative. Lateness alone doesn't break a trip.

## Replanning
A trip has *begun* once its route's departure has passed. Its *home* is where its route started when it began, or until then, where its route starts. An alternative or a replan keeps the trip's destination and limits. There are two kinds of replan.

- **A plain replan** saves the alternative, or a better way that has reopened. That starts from the first leg at which the traveler is held, or else from their next stop. If they're partway along a safe leg, and aren't held, that leg stays in front of it. A `finished` trip gets 409.
- **A replan with `from_place`** starts from the place that the traveler gives, even if the trip is `finished`. If that place is home, the trip counts as not begun.

If the trip has a deadline or a `max_minutes` and hasn't begun, its alternative or replan is *planned afresh* by the table above. So it may leave earlier than planned, but never in the past or before the `departs_at` that was first asked for. If nothing is on time, it's the least late route that keeps `max_minutes`, up to 24 hours late.

Any other trip gets the route that arrives first, even if that's late or over `max_minutes`. It leaves as soon as the traveler can, but no earlier than planned.

## The way back
`POST /trips/:id/return` saves a new trip from that trip's destination to its home, by links that the traveler came by, even if another way is quicker. The *way out* is the first trip's route. Once that trip has begun, a replan keeps the way out as far as it first reaches the new route's start, and adds the new route. The way back leaves each place by the link by which the way out first reached it, so it has no loops or dead ends.

The new trip has the first one's limits, and its `max_minutes` unless another is given. It has no deadline, and its times are chosen by the table above. From then on it's an ordinary trip, whose alternative may take any links. If a way back is refused, `POST /trips` may still find a way.

## Limits
- Only closures hold a traveler. If a report, opening hours or an edit of a link stopped them, the trip is `on_track` or `finished` again once that leg's minutes have passed.
- A stuck traveler's plain replan can drop the broken link from their route, so that a backdated closure misses them.
- A wait doesn't give its cause, which may be a reported obstacle.
- A route that's on time may arrive the evening before its deadline, and `max_minutes` doesn't count the hours in between.
- A trip that's planned afresh gets no route if none keeps `max_minutes`, or all are over 24 hours late, even if a longer or later one exists.
- Home is the trip's own start, wherever you live. For a way back, it's the place that you're returning from.
- If you went another way and didn't replan, the way back has the saved links, and not the ones that you took.
- If you replan a trip that has begun from a place that isn't on your way out, it has no way back until you replan from home.

## What's proved, and what's only tested
`stet prove` checks the proofs, and `stet test --scripts` runs the tests. The proved rules are mostly in src/routing, which does no input or output.

**These are proved:**
- Every leg of a new route, an alternative, a replan or a way back is safe. So an older all-clear, or a tie, never lifts a report. An opening runs by Lisbon's clocks, even if they show a time twice.
- Travel and waiting minutes add up exactly to the total, which is the time from departure to arrival. The legs that are shown are those that were planned, and no wait is negative.
- `GET /route` and `POST /trips` plan for what was asked. They find a route whenever one fits, and it's the one that the table chooses.
- A new route, one that's planned afresh and a way back never visit a place twice.
- A trip's `status` and its lateness are as "Saved trips" says. Until a day after its arrival, its `problems` name exactly the closures that overlap its legs.
- An alternative and both kinds of replan start and are chosen as "Replanning" says, and are found whenever a route fits. Only a replan from home undoes a trip's beginning, and no replan moves the home of a trip that has begun.
- A replan keeps the way out, and a way back has its links, limits and times, as "The way back" says. One is found whenever those links can get the traveler home in the time allowed.
- A closure's list shows the alternative that the trip's owner is offered. An entry tells no more of their limits or deadline than its two routes do.

The proofs are about the network that the planner is given, and assume that no two links share an id. They can't see what a SQL statement reads or writes, or the JSON that's sent. They don't rule out a panic, a timeout, or a good request being refused. They take the present time as given, and trust Stet's libraries and its time zone data.

**Two things are checked on every call.** Each leg starts where the last one ended, and no earlier. Lisbon's clocks are on UTC or up to two hours ahead.

**These are only tested:**
- The SQL reads the right closures, reports and all-clears, and saves and loads trips, including those of earlier versions. Saving a way back leaves the first trip as it was. src/main.tests takes drawn steps on the real server and on the plain model in src/model.tests, and compares them after each one.
- Each handler uses the right time, and works out a trip's status from the network that it read.
- A closure's list has just the trips that it breaks, and a closure can be extended as described.
- An opening falls on the weekdays that it names, and follows NOTES.md at a time that the clocks skip.
- A leg has its link's name, and a problem that isn't a closure has the right cause.
- Nobody sees or changes what they shouldn't, even with a token that they issued for someone else. NOTES.md says what ids and routes do give away.
- Valid requests are read correctly, including which kind of replan they ask for. They're accepted, and bad ones are refused, also when they're retried or race.
- The service is quick enough on the largest network, which the scripts in test/ build. A route or a way back takes up to 0.3 s there, and a page of 20 alternatives 1 to 4 s. With 372,000 trips saved over a year, a page of a closure's list takes 0.03 s on the sample network.
