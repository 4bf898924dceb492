# Reviews

## 2027-01-07, at f751124
**No bug found.**

### What I tried
All of it was on the real server and Postgres. To be partway through a trip, I moved its times back by SQL.
- 120 random networks against a separate minute-by-minute model, around both changes of the clocks and in the year 2500: 720 new trips, 397 ways back, 145 alternatives and 107 closures' lists. Every route was safe, added up, and had the model's times.
- Slopes, times, ids, names and hours at and past their limits, and repeated, null and unknown fields. All-clears before, at and after a report, and a confirmation after one.
- Reading, replanning, returning from and deleting a trip as another traveler, an operator, a moderator and nobody.
- One `Idempotency-Key` from eight callers at once, on another trip, and after a delete. 230 ways back racing for the quota, which stopped at 200.
- Killing the server amid 24 ways back, then restarting and retrying them. Each was saved once, with all its legs.
- The largest network, with 16 travelers saving, returning and replanning while closures, reports and all-clears came in. None was refused. A page of broken trips of 999 legs took 4 s. With 40 reports on every link, 32 saves by 16 callers took 15 s, and I didn't see the 503 that NOTES.md warns of.

### For the owner to decide
README.md or NOTES.md names each of these, so they aren't counted as bugs. But I saw each, and each could hurt someone. They're on the sample network in winter, with limits of 6%, 20 mm and 800 mm, and the worst come first.

1. **After a replan on the way out, the way back doesn't lead home.** Save 1 to 3, and replan while in the elevator. The links ahead don't change, but the return now ends at place 2. Say that you've arrived, with `{"from_place": 3}`, and the return is 201 with no legs. The ticket asks for the saved route, but its title promises home. Should a trip keep the legs behind the traveler?
2. **A way back can leave someone in the street all night, and they can't ask it not to.** Save 1 to 10 with no `max_minutes`. Its return at 20:55 is `on_track`, takes one elevator down, and waits 658 minutes above the next. `max_minutes` in the body gets 400. Should the body take it?
3. **Someone who stays at home as they were advised loses their `max_minutes`.** Save 1 to 10 for 19:58 with `max_minutes` 60, and close link 12 for two hours. The alternative leaves at 07:47. If they haven't replanned by 19:58, it becomes one of 723 minutes from place 2, with 705 of them below the elevator. Should a trip that was broken at its departure count as begun?
4. **The way back from a broken trip takes the link that the traveler couldn't use.** Save 1 to 3 at 12:00, and close link 2 from 11:00 until 10:00 the next day. They follow the alternative by 1, 4, 5 and 6, but don't replan. The return at 15:00 is `on_track`, and waits 19 hours for link 2, though the way that they really came takes 21 minutes. Should a return from a broken trip be refused, or warn?
5. **Any operator can see where and when travelers will be.** One closed link 1 from the year 2000, read another person's route from the closure's list, and deleted the closure. Should operators be tied to links, or see only a count?
6. **A trip can be `finished` while its traveler is still stuck.** That happens once the leg's minutes have passed if a report stopped them, or as soon as the closure that held them ends. It then has no alternative, and a plain replan gets 409, so they have to know to send `from_place`.
7. **One traveler can block the whole network.** One account reported all 13 links, and 1 to 3 went from 7 minutes to 127, by waiting for reports that nobody had cleared. Accounts and reports can't be deleted.
8. **A way back repeats a dead end.** Go from 5 to 3, and replan on link 4 as link 2 closes. The return takes links 6 and 5 to place 5, which is home, and then goes out along link 4 and back, for 8 more minutes.
9. **A late route stays late after the way reopens.** A trip due at 14:00 was replanned round a closure, to arrive 247 minutes late. With the closure deleted, it's `on_track` with no alternative, though it could be on time again.

## 2027-01-07, second review, at 9ec7501
**One bug found.**

### Bug: after a year of saved trips, a closure's list times out for its operator
**Input.** 5,000 travelers have saved 1,000 trips a day between them, for the past year and the coming week. That's about 75 each, well under the quota. On a new database, save 1 to 3 for 12:00 tomorrow, with limits of 6%, 20 mm and 800 mm. Then copy it by SQL, which stands in for the year:

    insert into account (name, role) select 'T', 'traveler' from generate_series(1, 5000);
    insert into trip
      (traveler_id, name, from_place, departs_at, max_slope_percent, max_curb_mm, min_width_mm)
    select 2 + i % 5000, name, 1, departs_at + (i / 1000 - 365) * interval '24 hours', 6, 20, 800
    from trip, generate_series(0, 371999) i order by i;
    insert into trip_leg
    select t.id, link_id, link_name, l.from_place, to_place,
      starts_at + (t.departs_at - one.departs_at), ends_at + (t.departs_at - one.departs_at)
    from trip t, trip one, trip_leg l where one.id = 1 and t.id > 1 order by t.id;
    analyze trip, trip_leg;

As an operator, close link 2 from now, with no end, and call `GET /closures/1/broken-trips`.

**Right answer.** The first 20 of the 7,001 trips that it breaks, with alternatives, within seconds. SPEC.md and rule 5 of NOTES.md promise that list, and README.md gives 1 to 4 s for a page on the largest network. Counting those trips in psql takes 0.06 s.

**What it did.** 504 "the request took too long", after 30 s, every time. It's the same for a moderator with `limit=1`, after `vacuum analyze`, and on a newly started server. `GET /trips/1` still says `broken` at once, and `GET /route` isn't held up.

It comes on gradually. These are the times for the first page, with trips between random places on the sample network, and link 4 closed with no end:

| Trips a day | Days past | Days ahead | Time |
|-|-|-|-|
| 100 | 365 | 7 | 0.4 s |
| 300 | 365 | 7 | 2.9 s |
| 300 | 730 | 7 | 5.9 s |
| 1,000 | 365 | 3 | 13 s |
| 1,000 | 365 | 7 | 504 after 30 s |

### What else I tried
I looked where the first review didn't, on the real server and Postgres. None of this went wrong.
- Two copies of the server on one database: 64 travelers saving at once, 16 callers replacing one token, 1,040 closures racing for the quota, and links and places removed as others used them. A list of 64 pages, read from each copy in turn, had each trip once.
- Cutting the database's connections during 1,500 saves, and then retrying. None was lost or saved twice.
- Holding back the end of a request's body for 5 s to 5 minutes, while its traveler's, operator's or moderator's token was replaced. Each was refused.
- Editing a link one field at a time, names with quotes, backslashes, NUL and emoji, leap seconds, odd `after` and `limit`, an operator's `next` in a traveler's hands, and a report retried after an all-clear.
- One trip on the real clock, replanned twice while on a link.
- The largest network with 20,000 closures, and in the year 2999, where a page of late trips took 7 s.

### For the owner to decide
These follow from rules in README.md or NOTES.md, so they aren't counted as bugs. But I saw each, and each could hurt someone. They're in addition to the nine above, with the same limits, and the worst come first. For 1, 2, 4 and 6, I took away the elevators' hours, and moved any trip's times back by SQL.

1. **When a repair overruns, a traveler who's waiting for it is taken to have got through.** Someone going from 1 to 10 is held below link 10, whose minutes have passed. Its closure ends, and the operator's try at extending it gets 409, "post a new one". They post one from now. The trip is `on_track`, though the only way up is still closed. Only backdating the new closure would hold them, and nothing says to. Should a closure that has just ended be extendable?
2. **Asking for help can hide a stuck traveler from the closure that follows.** Going from 1 to 10, find link 10 broken, report it, and do a plain replan at minute 17. The saved route now starts at the top of the elevator. The operator then closes it, backdated an hour, but the trip is `on_track` and off the list. Without the replan it's `broken`. Should a trip keep the legs behind the traveler, as the first review also asks?
3. **"On time" can be the night before.** Save 1 to 10 by 14:00, with no `departs_at`, and close link 12 from 07:00 to 14:00 that day. The alternative arrives at 21:00 the evening before, just as the elevator back down shuts, with `alternative_late_minutes` 0. `max_minutes` doesn't count those 17 hours. Should a trip show how early it is?
4. **A route sends people to a broken elevator, and doesn't say so.** Report link 12. A route from 1 to 10 goes up link 10, and waits 101 minutes for the report to expire. The leg gives no reason, so it looks like a wait for opening time. Should a wait name its cause?
5. **A closure's list offers a late route with no warning.** A traveler's own entry had an alternative that arrived at 13:53 for a deadline of 14:00, but on the next day. Only the trip itself shows that it's 1,433 minutes late. Should the list show lateness to the trip's owner?
6. **`from_place` in a replan's query is ignored.** `POST /trips/:id/replan?from_place=7`, from below link 10, gets 200 and saves a route from place 8, above it. Should every route refuse an unknown query field, as `GET /route` does?
