# Notes

## Open questions
None.

## Rules that must always hold
1. An adult never counts in two rooms at once.
2. A child who was never signed out still counts as present, however long ago they arrived.
3. A suggested cover never leaves another room short.
4. The same events give the same account, and the same summary, in any arrival order.
5. Every minute in which a room was short is in the account, and no other.
6. An event that a tablet was told is saved is never lost or altered. It's only voided if the coordinator asks, and then for good.
7. Only the coordinator changes the rules or reads where the children were.
8. While the suggestions leave any room's children with no adult, they send nobody to a room that has one, and never two adults to one room.
9. A child's date of birth never changes unless the coordinator has first asked to forget that child.
10. A room's short minutes in a summary are exactly those of the daily accounts, and its half hours add up to them.
11. A day's figure in a summary never understates: that many more adults, each holding the qualifications named, could with the suggested cover have left no room short in that half hour.
12. Nobody staffs a room, or is offered as cover, after they're taken to have left.
13. A closing time changes nothing about who counts before it, or about a day that has none.
14. Whenever an adult who counts in a room comes in again, that day's account has a check.
15. No suggested adult could be left out without their room lacking more.

## Other rules
- The coordinator chooses among the three rules for mixed ages.
- One holder of each of a room's qualifications is enough, and every adult counts toward the ratio.
- A child who isn't signed out carries over to later days, until someone sends the missing departure.
- An adult whose last event of the day is before closing, and leaves them signed in, is taken to have left at closing. A break leaves them signed in, and so does a `LEAVE` that shares its instant with another of their events.
- Any other adult who isn't signed out counts until midnight, so night staff have to tap in again then.
- Only an adult who is entered for the day is ever taken to have left, because of rule 2.
- An event at or after closing shows that its adult was there late as soon as it's saved, even if it's still a few minutes ahead of the server's clock.
- Today's account says who is taken to have left from the very instant of closing.
- If the clocks skip from before the closing time straight into the next day, nobody is taken to have left that day. `SETUP` still shows the entry.
- A person's latest event decides where they are, so a `MOVE` also ends a break, and counts without an `ARRIVE`.
- If a person's events at one instant disagree, a child counts in each room that's named, and an adult in none, until their next event.
- An adult's `ARRIVE` or `RETURN` gets a check if they still count in a room from an earlier event that day, once for that instant. Events that disagree get just their own check, and children get none for it. Who counts where doesn't change.
- An event that's ahead of the server's clock gets its check once its time has passed.
- A child's `BREAK` is ignored.
- Someone who isn't entered for a day, or whose date of birth is after it, counts as a child at the strictest ratio. Entering them later corrects the account.
- A room that isn't entered for a day needs no qualification, but the ratios apply to it.
- A child's age is in whole months on the day of the account.
- A room with no children is never short, and can lend all of its adults.
- Cover never comes from a room that's short itself, or from an adult on a break, and is never a swap.
- Among the choices that put unattended rooms first, as README.md describes, missing qualifications are supplied first, and then the room that's nearest to having enough adults. One room's cover is never completed at another's cost.
- An adult whom the others sent to a room make needless is free for other rooms. If any one of several could be left out, the first that was chosen is.
- Stretches are exact, and are shown to the second. A minute on the clock counts as short if any part of it was.
- A day runs between midnights in `--zone`. On a day when the clocks change, its times are shown with their offsets.
- Today's account runs up to the present. An account is never final, since a late event changes it.
- A summary takes each day as its own account has it. A room's figures count what really happened, before any cover.
- After cover, a room that's still short lacks its missing number of adults, or one if it lacks only qualifications. A day's figure for a half hour is the most that all rooms together lacked at any one moment of it.
- When the clocks go back, both passes of a half hour share one line of a summary. All their minutes count, and the day counts once.
- A summary's checks are told apart by their words, and one that an account has twice counts as one day.
- At the very instant of midnight, the new day has no account yet. A summary that reaches it ends with its date and `until 00:00`, and takes nothing from it.
- A dated entry applies until one with a later date does, and replaces one with the same date.
- An event more than five minutes ahead of the server's clock is refused. None is too old.
- The coordinator gets `ERR void` for any void event, even one that never arrived. That comes before `ERR future` and `ERR quota`, since sending it later wouldn't help.
- A tablet sends an event again after `ERR future`. Its times are otherwise taken on trust.
- A tablet may report people and rooms that aren't entered. A faulty one can then make accounts `too_big`, on that day and later ones, until its events are voided.
- A tablet isn't told what another door sent. For such an event it gets a plain `OK`, which counts toward its quota.
- A reply's timing needn't be private.
- Each token's owner may make 10,000 writes in a UTC day, not counting those that get `OK duplicate`. Tokens with the same role and name have one owner.
- Records are kept forever.
