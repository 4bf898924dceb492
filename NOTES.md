# Notes

## Open questions about the spec
- **Who sees the trips that a closure breaks?** A saved trip tells where a disabled person will be, and when. So a traveler sees only their own. The operator who posted the closure, and moderators, see each broken route and its alternative, but not whose it is, its name or the traveler's limits.
- **How long does a report last?** Two hours from when it was made or last confirmed. A route may wait for that time to pass, though the obstacle may still be there.
- **Who may report?** One report blocks a link for everyone, so reporting takes an account, and moderators hand those out. Anyone may read the network and plan a route.
- **Does an operator run particular links?** No. Any operator may close or clear any link, but can't change another operator's closure.

## Rules that must always hold
1. My route is never steeper, narrower or higher at a curb than I said I can manage.
2. My route never has me on a link while it's closed, outside its opening hours, or reported as blocked.
3. An operator's older all-clear never overrides a newer obstacle report.
4. My travel and waiting minutes add up exactly to the journey time that I'm told.
5. If a closure breaks my saved trip, it's listed as broken, with another way if there is one.
6. No other traveler can see or change my trips.
