# Reviews

## 2027-01-07, at f751124
**No bug found.**

### What I tried
All of it was on the real server and Postgres. To be partway through a trip, I moved its times back by SQL.
- 120 random networks against a separate minute-by-minute model, around both changes of the clocks and in the year 2500: 720 new trips, 397 ways back, 145 alternatives and 107 closures' lists. Every route was safe, added up, and had the model's times.
- Slopes, times, ids, names and hours at and past their limits, and repeated, null and unknown fields. All-clears before, at and after a report, and a confirmation after one.
- Reading, replanning, returning from and deleting a trip as another traveler, an operator, a moderator and nobody.
- One `Idempotency-Key` from eight callers at once, on another trip, and after a delete. 230 ways back racing for the quota, which stopped at 200.
- Killing the server amid 24 ways back, then restarting and retrying them. Each was saved once, with all its legs.
- The largest network, with 16 travelers saving, returning and replanning while closures, reports and all-clears came in. None was refused. A page of broken trips of 999 legs took 4 s. With 40 reports on every link, 32 saves by 16 callers took 15 s, and I didn't see the 503 that NOTES.md warns of.

### For the owner to decide
README.md or NOTES.md names each of these, so they aren't counted as bugs. But I saw each, and each could hurt someone. They're on the sample network in winter, with limits of 6%, 20 mm and 800 mm, and the worst come first.

1. **After a replan on the way out, the way back doesn't lead home.** Save 1 to 3, and replan while in the elevator. The links ahead don't change, but the return now ends at place 2. Say that you've arrived, with `{"from_place": 3}`, and the return is 201 with no legs. The ticket asks for the saved route, but its title promises home. Should a trip keep the legs behind the traveler?
2. **A way back can leave someone in the street all night, and they can't ask it not to.** Save 1 to 10 with no `max_minutes`. Its return at 20:55 is `on_track`, takes one elevator down, and waits 658 minutes above the next. `max_minutes` in the body gets 400. Should the body take it?
3. **Someone who stays at home as they were advised loses their `max_minutes`.** Save 1 to 10 for 19:58 with `max_minutes` 60, and close link 12 for two hours. The alternative leaves at 07:47. If they haven't replanned by 19:58, it becomes one of 723 minutes from place 2, with 705 of them below the elevator. Should a trip that was broken at its departure count as begun?
4. **The way back from a broken trip takes the link that the traveler couldn't use.** Save 1 to 3 at 12:00, and close link 2 from 11:00 until 10:00 the next day. They follow the alternative by 1, 4, 5 and 6, but don't replan. The return at 15:00 is `on_track`, and waits 19 hours for link 2, though the way that they really came takes 21 minutes. Should a return from a broken trip be refused, or warn?
5. **Any operator can see where and when travelers will be.** One closed link 1 from the year 2000, read another person's route from the closure's list, and deleted the closure. Should operators be tied to links, or see only a count?
6. **A trip can be `finished` while its traveler is still stuck.** That happens once the leg's minutes have passed if a report stopped them, or as soon as the closure that held them ends. It then has no alternative, and a plain replan gets 409, so they have to know to send `from_place`.
7. **One traveler can block the whole network.** One account reported all 13 links, and 1 to 3 went from 7 minutes to 127, by waiting for reports that nobody had cleared. Accounts and reports can't be deleted.
8. **A way back repeats a dead end.** Go from 5 to 3, and replan on link 4 as link 2 closes. The return takes links 6 and 5 to place 5, which is home, and then goes out along link 4 and back, for 8 more minutes.
9. **A late route stays late after the way reopens.** A trip due at 14:00 was replanned round a closure, to arrive 247 minutes late. With the closure deleted, it's `on_track` with no alternative, though it could be on time again.
