# Notes

## Open questions
- **Which rule for mixed ages is hers?** The spec doesn't say, so she chooses one of three.
- **Does a child who was never signed out count on the next day too?** Here, yes, until someone sends the missing departure.
- **What about an adult who was never signed out?** Here they count until midnight and no longer, so that a forgotten tap can't hide the next day's shortages. Night staff have to tap in again at midnight.
- **Does every adult in a room need its qualifications?** Here, one holder of each is enough, and every adult counts toward the ratio.

## Rules that must always hold
1. An adult never counts in two rooms at once.
2. A child who was never signed out still counts as present.
3. A suggested cover never leaves another room short.
4. The same events give the same account in any arrival order.
5. Every minute in which a room was short is in the account, and no other.
6. An event that a tablet was told is saved is never lost.
7. Only the coordinator changes the rules or reads where the children were.
