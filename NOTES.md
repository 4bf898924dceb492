# Notes

## Open questions about the spec
None.

## Rules that must always hold
These cover every route that's planned for me: a new one, an alternative, a replan and a way back.

1. My route is never steeper, narrower or higher at a curb than I said I can manage.
2. My route never has me on a link while it's closed, outside its opening hours, or reported as blocked.
3. An operator's older all-clear never overrides a newer obstacle report.
4. My travel and waiting minutes add up exactly to the journey time that I'm told.
5. If a closure breaks my saved trip, also by being extended, the trip is on its list, with another way if there is one.
6. While a closure that hasn't ended overlaps a leg of my trip, the trip is `broken`, until a day after I should have arrived.
7. No other traveler can see or change my trips.
8. A token that someone else issues for my account never shows a trip that I'd already saved.
9. I'm never offered a late route when one that the rules allow is on time, nor without being told how late it is.
10. Until I've set off, or when I say that I'm at home, no route that I'm offered or that's saved keeps me out longer than my `max_minutes`.
11. A way back ends at home, uses only links of my way out, and never visits a place twice.
12. Saving a way back never changes the trip that it's made from.

## Other rules
README.md gives the main ones, and the terms that these use.

### Accounts and privacy
- A closure's list shows its operator and moderators where and when someone will be, and where they may be held. Any operator can post a closure on any link, read its list and delete it, and by backdating it can see routes until a day after their arrival. The two routes also hint at the limits: an operator can narrow them down by trying closures, and a moderator can find one exactly in about ten edits of a link. They hint at a deadline and a `max_minutes` in the same way. Even a traveler's own entry doesn't say how late it is, so they have to read that from the trip itself.
- Trip ids count up. So a traveler who saves two trips can tell how many others were saved in between, though not by whom, or for where or when.
- An account's requests aren't limited, and an account can't be listed or removed, only given a new token. So one traveler can report every link, and nobody can delete a report's note. Each write with a new `Idempotency-Key` stores about 600 bytes for a day, which can come to tens of gigabytes. Each search reads every live report: with 40 on each of 3,000 links, trips that are saved at the same time get 503.
- A token that a moderator issues leaves the account's reports and closures, and lets the moderator act as that account until it's replaced.
- A request for trips or for a token gets 401 if its token is replaced while it's on its way. Any other, such as a report, may still land for a second or two.
- A new token is only sent once. Someone who replaces their own and loses the reply needs a moderator.

### Requests
- Routes are in whole minutes. A departure is rounded up, and one in the past gets 400. A minute that's partly closed or reported counts as blocked.
- A deadline is rounded down, and then gets 400 if it has passed or is before `departs_at`. So at 14:00:10, or with that as `departs_at`, an `arrives_by` of 14:00:30 is refused.
- An unknown place, an unknown field in a body, and an unknown or empty field in the query of `GET /route` each get a 400 that names the field. Other requests ignore an unknown field in their query.
- In a body, a null `arrives_by` or `max_minutes` is the same as leaving it out. A replan with no body, `{}` or a null `from_place` is a plain one.
- There may be 1,000 places, 3,000 links, 14 openings for a link, 1,000 closures that haven't ended for an operator, and 200 saved trips for a traveler, ways back included. A link takes 1 to 240 minutes, `max_minutes` is from 1 to 1440, and times are in the years 2000 to 2999.

### The network, closures and reports
- A link works in both directions, and its slope counts the same uphill and down. A link that's exactly at a traveler's limit is allowed.
- An opening whose `closes` isn't after its `opens` runs into the next day. When the clocks go back, a time that comes twice is read as the later opening and the earlier closing. When they go forward, a skipped time closes a link as they jump, and opens one when it would have in winter time.
- Removing a link removes its closures, reports and all-clears. A place can't be removed while a link leads to it.
- Operators aren't tied to links. So any operator may close or clear any link, but can't change another operator's closure.
- A closure may have begun already, but its end can't have passed. One that's extended after it ended counts toward its operator's quota again. It also covers the time in between, so it holds a traveler who really did get through then.
- One person's report blocks a link for everyone. A route may wait for it to expire, though the obstacle may still be there.
- A report is dated when it arrives. Each person has one for a link, and reporting that link again renews it and replaces its note. Who made it is never shown.
- Even a report's author may confirm it. A confirmation makes it active again if it had expired or been cleared.
- An all-clear says when the link was checked, which can't be in the future. It never lifts a closure.

### Saved trips and replans
- A saved trip's route, and the names of its links, only change when its owner replans it. Nobody is notified when it breaks, so a client has to ask.
- A closure that has ended, or a report that has expired, no longer breaks a trip, even on the link that the traveler is on.
- A held trip's `problems` have each closure on its passed legs, and all that's wrong with the legs ahead.
- A trip begins even if its route was broken and the traveler stayed at home. A plain replan doesn't undo that, even if its route starts at home.
- A traveler's next stop is the end of the link that they're on, or its start if that's the broken one. If they're waiting or haven't left, it's where they are.
- The leg that a plain replan keeps in front can still break the trip. It isn't counted in the 24 hours, and the rest may lead back through the place where it began.
- After a replan with `from_place`, later alternatives and replans start there too. If that's the destination, the route is empty.
- Of late routes that arrive together, one that's planned afresh leaves last.
- A late route that has been saved stays until its owner replans, even if a way that's on time has reopened. The trip is `on_track`, so it shows no alternative.

### The way back
- The way out is made of saved routes alone. A replan from a place that's still ahead on it keeps the links up to there. The kept links aren't shown, and can't break the trip.
- Once a replan has left the way out, any later one whose route starts at home begins it again, even a plain one. Coming back to another place on it doesn't.
- A trip from before ways out were kept starts with its saved route as the way out. If it had already been replanned on the way, its home is where that route starts.
- A way back goes by the links as they are now, and waits for one that's out of use. It's refused if one that it needs has been removed, moved to other places or made too hard for the traveler.
- A way back may be saved from a `finished` trip, and may leave before the first trip arrives, or has left. It hasn't begun, even if the first trip has.
