# Notes

## Open questions
- **Which rule for mixed ages is hers?** The spec doesn't say, so she chooses one of three.
- **Does a child who was never signed out count on the next day too?** Here, yes, until someone sends the missing departure.
- **What about an adult who was never signed out?** Here they count until midnight and no longer, so that a forgotten tap can't hide the next day's shortages. Night staff have to tap in again at midnight.
- **Does every adult in a room need its qualifications?** Here, one holder of each is enough, and every adult counts toward the ratio.
- **May a tablet be told that another door has already sent an event?** Here, no, since it could then test guesses at where a child was (rule 7). It gets a plain `OK`, which counts toward its quota.
- **Should a tablet send an event again after `ERR future`?** Here, yes, since the server's clock may be the wrong one. But if it's the tablet's, the event is then accepted with its wrong time. The alternative is to hold it for the coordinator.
- **Must a reply's timing be private too?** Here, no. An event that another door has sent is saved a few microseconds sooner. Each wrong guess is logged as an event. The alternative is to delay every reply to a fixed time.
- **Should a tablet be able to report people and rooms that aren't entered?** Here, yes, so that no child is missed. A faulty one can then make accounts `too_big`, on that day and later ones, until its events are voided.
- **How long are the records kept?** Here, forever.

## Rules that must always hold
1. An adult never counts in two rooms at once.
2. A child who was never signed out still counts as present.
3. A suggested cover never leaves another room short.
4. The same events give the same account in any arrival order.
5. Every minute in which a room was short is in the account, and no other.
6. An event that a tablet was told is saved is never lost or altered. It's only voided if the coordinator asks, and then for good.
7. Only the coordinator changes the rules or reads where the children were.
8. While the suggestions leave any room's children with no adult, they send nobody to a room that has one, and never two adults to one room.
9. A child's date of birth never changes unless the coordinator has first asked to forget that child.

## Other rules
- A person's latest event decides where they are, so a `MOVE` also ends a break, and counts without an `ARRIVE`.
- If a person's events at one instant disagree, a child counts in each room that's named, and an adult in none, until their next event.
- A child's `BREAK` is ignored.
- Someone who isn't entered for a day, or whose date of birth is after it, counts as a child at the strictest ratio. Entering them later corrects the account.
- A room that isn't entered for a day needs no qualification, but the ratios apply to it.
- A child's age is in whole months on the day of the account.
- A room with no children is never short, and can lend all of its adults.
- Cover never comes from a room that's short itself, or from an adult on a break, and is never a swap.
- Among the choices that put unattended rooms first, as README.md describes, missing qualifications are supplied first, and then the room that's nearest to having enough adults. One room's cover is never completed at another's cost.
- Stretches are exact, and are shown to the second. A minute on the clock counts as short if any part of it was.
- A day runs between midnights in `--zone`. On a day when the clocks change, its times are shown with their offsets.
- Today's account runs up to the present. An account is never final, since a late event changes it.
- A dated entry applies until one with a later date does, and replaces one with the same date.
- An event more than five minutes ahead of the server's clock is refused. None is too old.
- Each token's owner may make 10,000 writes in a UTC day, not counting those that get `OK duplicate`. Tokens with the same role and name have one owner.
