# Reviews

## 2027-01-08, at 0df64c4
One small bug, in the choice of cover. No short minute was missed, no lender was left short, and no confirmed event was lost.

### Bug: a needless adult is sent to one room, and another is told that no cover is left
As the coordinator, on a fresh server in Europe/London:

```text
RATIOS 2027-01-04 strictest 0:1
ROOM 2027-01-04 red first-aid lead meds sen
ROOM 2027-01-04 blue
ROOM 2027-01-04 office
ADULT 2027-01-04 ann meds sen
ADULT 2027-01-04 bea first-aid sen
ADULT 2027-01-04 cy lead meds
ADULT 2027-01-04 dee
CLOSING 2027-01-04 10:00
ARRIVE 2027-01-04T09:00:00Z ann office
ARRIVE 2027-01-04T09:00:00Z bea office
ARRIVE 2027-01-04T09:00:00Z cy office
ARRIVE 2027-01-04T09:00:00Z dee blue
ARRIVE 2027-01-04T09:00:00Z kit red
ARRIVE 2027-01-04T09:00:00Z lou blue
ARRIVE 2027-01-04T09:00:00Z max blue
ARRIVE 2027-01-04T09:00:00Z ned blue
LEAVE 2027-01-04T10:00:00Z kit
LEAVE 2027-01-04T10:00:00Z lou
LEAVE 2027-01-04T10:00:00Z max
LEAVE 2027-01-04T10:00:00Z ned
ACCOUNT 2027-01-04
SUMMARY 2027-01-04 2027-01-04
```

- **The right answer:** red has `cover: bea from office, cy from office`, blue has `partial cover: ann from office`, and the summary still lacks `1 adult`. Bea and cy hold all four of red's qualifications, so ann adds nothing there, while blue lacks two adults. README.md said that "each suggested adult makes up something more". The program gives just this answer if ann is called zoe.
- **What it did:** red's one child gets `cover: ann from office, bea from office, cy from office`. Blue has `no cover left after the other short rooms`, and the summary still lacks `2 adults`, so it overstates the gap in the rota.
- **It's rare.** One of 24,000 random small centres had a needless adult, in a room that needed four qualifications.

### For the owner to decide
Each was seen in the built program, and follows from a limit that README.md or NOTES.md gives.

1. **One tap after closing makes a forgotten adult count until midnight.** With closing at 18:00, ann's last event is a `MOVE` at 18:00:30, and kit leaves at 19:00. The room is `never short`, with only the plain check, whenever she really left. The ticket asks for this, but it can hide an unattended late pickup. Should such an adult stop counting sooner?
2. **Work past midnight shows as an unattended room.** Ann and kit are in red from 09:00, and both sign out at 00:30. With closing at 18:00, red has no adult from 18:00 to 24:00, and the check says that she never signed out. README.md's advice to tap once after closing mends that, but 00:00 to 00:30 stays unattended unless she taps at midnight too, which only NOTES.md says. Should a sign-out early the next day show that she stayed?
3. **The account doesn't say when its search gave up.** In a contrived centre of 18 rooms, one had `no cover left after the other short rooms`, though it could have been fully covered at no cost to any other. Like centres of up to 15 rooms got that cover. Should the account say so?
4. **A partial cover isn't always the best one.** In one of the 24,000 centres, another choice would have supplied one more qualification, at no cost to any room. The summary names such a qualification as still lacking. Is that good enough?
5. **A year's summary can be `too_big` at half the size that README.md gives.** With 20 rooms that are often short, five qualifications and 720 events a day, it's refused after a minute, and the reply says to look for wrong events. Should the reply suggest fewer days?
6. **`FORGET` gets a plain `OK`, and rewrites past accounts.** Used on an adult who has left the job, it turns her into a child on every day she worked, so a `never short` room becomes unattended. Entering her again needs her dated qualifications, which are gone. Should it warn when the person has events?

### What was tried
- **An independent model,** on 840 random three-day centres in nine zones, with ties, voids, birthdays, closing times and clock changes (some at midnight, or of half an hour). It agreed on every short minute, `WHO`, who is taken to have left, that each cover is safe, and the summary's figures.
- **Closing on the real clock,** just before and after it, and with a sign-out that's a few minutes ahead.
- **Odd input:** years 0 and 9999, a leap second, fractions of a second, a skipped day, bad closing times and ratios, bytes that aren't UTF-8, a line that's cut off, and lines at the size limit.
- **Callers:** wrong tokens and roles, 3,000 idle strangers, races for one event and one name, and the edge of the quota.
- **Storage:** six kills while eight tablets wrote, two servers on one folder, a linked folder, and each file cut short, altered or removed. The server either had every event or refused to start.
- **Size:** days of 8 to 40 rooms (at most 1.5 s each), and a year of six rooms with forgotten children (4 s).
- **The claims:** in a scratch copy, two slips left the claims of `commands.run`, `Receipts.add` and `Register.enter` proved. One let all tablets share their record of repeats, and the other saved every closing time as `none`. The program has neither slip, but only tests guard against them.

## 2027-01-08, at c55ed8b
A second review of the same code, which looked where the first didn't. It found two more bugs. No confirmed event was lost. The first review's bug and questions are still open.

### Bug 1: when an adult misses a tap and comes back, the account has no check, and can hide an unattended room
Ann forgets to sign out, and comes back for an evening meeting. As the coordinator, on a fresh server in Europe/London:

```text
RATIOS 2027-01-04 strictest 0:3
CLOSING 2027-01-04 18:00
ROOM 2027-01-04 red
ROOM 2027-01-04 office
ADULT 2027-01-04 ann
CHILD kit 2026-05-14
ARRIVE 2027-01-04T09:00:00Z ann red
ARRIVE 2027-01-04T09:00:00Z kit red
LEAVE 2027-01-04T18:30:00Z kit
ARRIVE 2027-01-04T19:30:00Z ann office
LEAVE 2027-01-04T21:00:00Z ann
ACCOUNT 2027-01-04
SUMMARY 2027-01-04 2027-01-04
```

- **The right answer** has a `check` line about ann, in both replies. She arrived twice with no `LEAVE` between, so that she stayed in red until 19:30 is a guess, and README.md says that "a `check` line marks where the account rests on a guess". The opposite slip, two `LEAVE`s with no `ARRIVE` between, does get one. How long she counts follows the ticket, so only the silence is the bug.
- **What it did:** `red: never short` and `Still lacking after cover: nothing`, with no check at all. Without ann's last two events, red has no adult from 18:00 to 18:30, and a check says that she never signed out. Her return removes both.
- **It needs no event after closing.** The replies are the same if her second arrival is `ARRIVE 2027-01-04T15:00:00Z ann red` (a split shift), or `RETURN 2027-01-04T13:00:00Z ann red` (a break that wasn't tapped, or whose tablet is still hours behind). If her first arrival is in the office, she's offered as `cover: ann from office` all day, again with no check.

### Bug 2: people who left long ago make a year's summary take a minute, and then be refused
On a fresh server, send `RATIOS 2025-01-01 strictest 0:8`. From enough tablets to stay within the quota, send these for each of `c0` to `c5999`:

```text
ARRIVE 2025-01-01T09:00:00Z c0 red
LEAVE 2025-01-01T12:00:00Z c0
```

Then ask for `SUMMARY 2026-01-01 2026-12-31`, a year with no events and nobody present.

- **The right answer** is the heading and `Still lacking after cover: nothing`, within seconds. It takes 0.01 s without those old events. README.md says that a year of four rooms and 200 events a day takes two or three seconds, and the summary's ticket (9303b67) says that it "must fit well within" a read's limits.
- **What it did:** it gave that answer after 46 s. With the same visits on each day from January 1 to 30, it gave `ERR too_big` after 61 s, and said to look for wrong events, though there are none.
- **A real centre can get there,** since records are kept forever and names aren't reused. A drop-in centre with four rooms, 200 events a day and 600 new children a year took 16 s for its first year's summary. With nine earlier years on record, the same summary got `ERR too_big`, though one month's still worked. A small nursery's year took 2 s with no former children, 20 s with 1,000 and 53 s with 3,000. With 6,000 it was refused, also after a restart.

### For the owner to decide
Each was seen in the built program, and each can hide a shortage with no warning.

1. **A second adult with the same name takes over the first one's record.** Red needs first-aid, and ann has none. `ADULT 2027-01-05 Ann first-aid`, for a new Ann, gets `OK`, and from that day the first ann's room is `never short`. Children's names are guarded, but this looks just like a new certificate. Should the reply say that the name is already an adult's?
2. **An entry with a mistyped date is hard to find, and can only be overwritten.** She sends `ADULT 2027-06-01 ann first-aid` for 2027-01-06, and then again with the right date. When the certificate lapses, she sends `ADULT 2027-03-01 ann`. On June 1, ann holds first-aid again. `SETUP` shows neither an entry's date nor those to come, and `RATIOS` has the same trap. A misspelled room stays too: `FORGET` on it gets `OK` and does nothing. Should she be able to list and withdraw entries?
3. **Entering a voided event again gets `OK duplicate`, and it stays void.** If she voids a real `BREAK` by mistake and puts it back, the reply reads as success, but the room is `never short`. A void is meant to be for good. Should the reply say that the event is void?
4. **A restart with another `--zone` changes every past account.** A room that was unattended for 30 minutes in Europe/London was `never short` in America/New_York, and no reply names the zone. Going back restores it. Should the server remember its zone, and refuse another?

### What was tried
- **Missed and odd taps:** split shifts, a lone `RETURN`, `BREAK` or `LEAVE`, double taps, a person and a room swapped, and an adult who is entered a day late.
- **The coordinator's slips:** wrong dates, names that begin other names or look like an account's words, a birthday on February 29, and voiding a time that was sent in nanoseconds, by another offset.
- **The words:** README.md's example and its summary match exactly. The spare adults named in 60 random days' accounts agreed with an independent model at all 12,829 moments that were compared.
- **Upgrades:** data from the two earlier saved formats gave the same accounts, summary and events. Going back to those releases was refused, and harmed nothing.
- **Ten years of records,** 787,000 events sent mostly out of order. All were there after a kill, and the first year's summary stayed the same while the other nine were written.
- **Long reads:** six yearly summaries at once, and five whose callers hung up. A tablet still had its `OK` within 0.05 s.
- **Storage in use:** files that can't grow, the folder removed or replaced, and SIGTERM during a backlog. Nothing was confirmed that wasn't saved.
- **Tablets:** a backlog of 4,300 events on one connection, bad and blank lines within it, and a faulty tablet that makes up 10,000 children.
