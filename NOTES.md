# Notes

## Open questions about the spec
None.

## Rules that must always hold
These cover every route that's planned for me: a new one, an alternative, a replan and a way back.

1. My route is never steeper, narrower or higher at a curb than I said I can manage.
2. My route never has me on a link while it's closed, outside its opening hours, or reported as blocked.
3. An operator's older all-clear never overrides a newer obstacle report.
4. My travel and waiting minutes add up exactly to the journey time that I'm told.
5. If a closure breaks my saved trip, also by being extended, the trip is on its list, with another way if there is one.
6. While a closure that hasn't ended overlaps a leg of my trip, the trip is `broken`, until a day after I should have arrived.
7. No other traveler can see or change my trips.
8. A token that someone else issues for my account never shows a trip that I'd already saved.
9. I'm never offered a late route when one that the rules allow is on time, nor without being told how late it is.
10. Until I've set off, or when I say that I'm at home, no route that I'm offered or that's saved keeps me out longer than my `max_minutes`.
11. A way back ends at home, uses only links of my way out, and never visits a place twice.
12. Saving a way back never changes the trip that it's made from.

## Other rules
- A traveler sees only their own trips on a closure's list. The operator who posted it, and moderators, see each broken route and its alternative, but not whose it is, its name or the traveler's limits. That gives away where and when someone will be, and where they may be held. Any operator can post a closure on any link, read its list and delete it, and by backdating it can see routes until a day after their arrival. The two routes also hint at the limits: an operator can narrow them down by trying closures, and a moderator can find one exactly in about ten edits of a link. They hint at a deadline and a `max_minutes` in the same way, though the list shows neither, nor how late a route is. So a traveler has to read that from the trip itself.
- Trip ids count up. So a traveler who saves two trips can tell how many others were saved in between, though not by whom, or for where or when.
- A report lasts two hours from when it was made or last confirmed. A route may wait for that time to pass, though the obstacle may still be there.
- Anyone with an account may report, and moderators hand those out. So one person's word blocks a link for everyone, and someone with no account can't report at all. Anyone may read the network and plan a route.
- An account's requests aren't limited, and an account can't be listed or removed, only given a new token. So one traveler can report every link, and nobody can delete a report's note. Each write with a new `Idempotency-Key` stores about 600 bytes for a day, which can come to tens of gigabytes. Each search reads every live report: with 40 on each of 3,000 links, trips that are saved at the same time get 503.
- Operators aren't tied to links. So any operator may close or clear any link, but can't change another operator's closure.
- A link works in both directions, and its slope counts the same uphill and down. A link that's exactly at a traveler's limit is allowed.
- A traveler may wait at any place, for any time, but a route that would take over 24 hours in all isn't offered. No route that's planned visits a place twice.
- Routes are in whole minutes. A departure is rounded up, and one in the past is refused. A minute that's partly closed or reported counts as blocked.
- A deadline is rounded down before it's checked. So at 14:00:10, or with that as `departs_at`, an `arrives_by` of 14:00:30 gets 400. In a body, a null `arrives_by` or `max_minutes` is the same as leaving it out.
- A link has to be usable for the whole time that the traveler is on it, and not only as they reach it.
- An opening whose `closes` isn't after its `opens` runs into the next day. When the clocks go back, a time that comes twice is read as the later opening and the earlier closing. When they go forward, a skipped time closes a link as they jump, and opens one when it would have in winter time.
- A report is dated when it arrives. Each person has one for a link, and reporting that link again renews it and replaces its note. Who made it is never shown.
- Anyone with an account may confirm a report, even its author. That makes it active again if it had expired or been cleared.
- An all-clear says when the link was checked, which can't be in the future. It never lifts a closure.
- A closure may have begun already, but its end can't have passed. One that's extended after it ended also covers the time in between, so it holds a traveler who really did get through then.
- Removing a link removes its closures, reports and all-clears. A place can't be removed while a link leads to it.
- A saved trip's route only changes when its owner replans it. Reports and moderators' edits can break it too. Nobody is notified, so a client has to ask.
- An alternative keeps the trip's limits. It never leaves earlier than planned, unless the trip has a deadline or a `max_minutes` and hasn't begun.
- A trip's first place is where its saved route starts. So after a replan with `from_place`, later alternatives and replans start there too.
- A trip has begun once its route's departure has passed, even if that route was broken and the traveler stayed at home. Only a replan that gives home as `from_place` undoes that. A plain one doesn't, even if its route starts at home.
- A late route that has been saved stays until its owner replans, even if a way that's on time has reopened. The trip is `on_track`, so it shows no alternative.
- Once a trip has begun, a traveler whom no closure holds (see README.md) is taken to have kept to its times. Legs behind them no longer count, and an alternative starts from their next stop, or from the start of their present link if that's the broken one.
- A held trip's `problems` have each closure on its passed legs, and all that's wrong with the legs ahead.
- Only `GET /route` refuses an unknown field in its query. Other routes ignore one.
- A replan with no body, `{}` or a null `from_place` is a plain one, which gets 409 on a `finished` trip.
- A plain replan keeps the link that the traveler is on, unless that's the broken one or they're held, so it can still break the trip. The saved route then starts with that link, which isn't counted in the 24 hours, and may lead back through the place where that link began.
- A way back goes by the links as they are now. If one that it needs has been removed, moved to other places or made too hard for the traveler, that's 422 `no_route`, even if there's another way.
- The way out is made of saved routes alone, even if one was `broken` and the traveler went another way. A replan from a place that's still ahead on it keeps the links up to there.
- Once a replan has left the way out, any later one whose route starts at home begins it again, even a plain one. Coming back to another place on it doesn't.
- A way back may leave before the first trip arrives, or has left. It hasn't begun, even if the first trip has.
- A closure that has ended, or a report that has expired, no longer breaks a trip, even on the link that the traveler is on.
- A token that a moderator issues leaves the account's reports and closures, and lets the moderator act as that account, and read the trips that it saves later, until it's replaced.
- A request for trips or for a token gets 401 if its token is replaced while it's on its way. Any other, such as a report, may still land for a second or two.
- A new token is only sent once. Someone who replaces their own and loses the reply needs a moderator, and so loses their trips.
- There may be 1,000 places, 3,000 links, 14 openings for a link, 1,000 closures that haven't ended for an operator, and 200 saved trips for a traveler. A link takes 1 to 240 minutes, and times are in the years 2000 to 2999.
