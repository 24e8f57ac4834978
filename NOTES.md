# Notes

## Open questions
None.

## Rules that must always hold
1. An adult never counts in two rooms at once.
2. A child who was never signed out still counts as present, however long ago they arrived.
3. The same events give the same account, and the same summary, in any arrival order.
4. Every minute in which a room was short is in the account, and no other. A summary has exactly those minutes, and a room's half hours add up to them.
5. A suggested cover never leaves another room short, and no suggested adult could be left out without their room lacking more.
6. While the suggestions leave any room's children with no adult, they send nobody to a room that has one, and never two adults to one room.
7. A day's figure in a summary never understates: that many more adults, each holding the qualifications named, could with the suggested cover have left no room short in that half hour.
8. Nobody staffs a room, or is offered as cover, after they're taken to have left. Before closing, and on a day that has none, nobody is taken to have left.
9. Whenever an adult who counts in a room comes in again, that day's account has a check.
10. An event that a tablet was told is saved is never lost or altered. It's only voided if the coordinator asks, and then for good.
11. A child's date of birth never changes unless the coordinator has first asked to forget that child.
12. Only the coordinator changes the rules or reads where the children were.

## Other rules
SPEC.md and README.md give the rest.

### Who counts where
- A `MOVE` also ends a break, and counts without an `ARRIVE`. A child's `BREAK` is ignored.
- If a person's latest events share an instant and disagree, a child counts in each room that's named, and an adult in none.
- Someone who isn't entered for a day, or whose date of birth is after it, counts as a child at the strictest ratio. Entering them later corrects the account.
- An adult's last event leaves them signed in, and so to be taken to have left at closing, if it's a break, or a `LEAVE` that shares its instant with another of their events.
- An event that's ahead of the server's clock shows at once that its adult was there after closing. It only gets a check once its time has passed.
- Today's account says who is taken to have left from the very instant of closing. `WHO` leaves them out from then too.
- If the clocks skip from before the closing time straight into the next day, nobody is taken to have left that day.

### Shortages and cover
- A child's age is in whole months on the day of the account.
- One holder of each of a room's qualifications is enough, and every adult counts toward the ratio.
- A room that isn't entered for a day needs no qualification, but the ratios apply to it.
- A room with no children is never short, and can lend all of its adults.
- Cover never comes from a room that's short itself, or from an adult on a break, and is never a swap.
- Among the choices that put unattended rooms first, missing qualifications are supplied first, and then the room that's nearest to having enough adults. One room's cover is never completed at another's cost.
- An adult whom the others sent to a room make needless is free for other rooms. If any one of several could be left out, the first that was chosen is.

### Accounts and summaries
- An account of a day with no ratios, or of one that hasn't begun, is refused. `WHO` still answers for such a day.
- Stretches are exact, and are shown to the second. On a day when the clocks change, times are shown with their offsets.
- Coming in again gets one check for each instant. A child gets none for it, and events that disagree get just their own.
- A summary is refused with `ERR bad_range` if its first date is after its last or they span more than 366 days, then with `ERR future` if the first hasn't begun, and then with `ERR no_ratios` if a day has none. If it reaches today, it stops at the present.
- A summary's checks are told apart by their words, and one that an account has twice counts as one day.
- When the clocks go back, both passes of a half hour share one line of a summary. All their minutes count, and the day counts once.
- At the very instant of midnight, the new day has no account yet. A summary that reaches it ends with its date and `until 00:00`, and takes nothing from it.

### Writes
- The coordinator gets `ERR void` for any void event, even one that never arrived. That comes before `ERR future` and `ERR quota`, since sending it later wouldn't help.
- A tablet is only told of its own repeats, and isn't told that an event is void, so that it can't learn what another door saw. A reply's timing needn't be private.
- `CHILD` with the date of birth that's already saved gets `OK`. `OK until` names the nearest later entry, even if the two say the same.
- A tablet may report people and rooms that aren't entered, and no event is too old.
- Every accepted write counts toward its sender's quota unless it gets `OK duplicate`, even a tablet's event that another door has sent. Tokens with the same role and name are one sender.
