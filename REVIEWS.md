# Reviews

## 2027-01-08, at 0df64c4
One small bug, in the choice of cover. No short minute was missed, no lender was left short, and no confirmed event was lost.

### Bug: a needless adult is sent to one room, and another is told that no cover is left
As the coordinator, on a fresh server in Europe/London:

```text
RATIOS 2027-01-04 strictest 0:1
ROOM 2027-01-04 red first-aid lead meds sen
ROOM 2027-01-04 blue
ROOM 2027-01-04 office
ADULT 2027-01-04 ann meds sen
ADULT 2027-01-04 bea first-aid sen
ADULT 2027-01-04 cy lead meds
ADULT 2027-01-04 dee
CLOSING 2027-01-04 10:00
ARRIVE 2027-01-04T09:00:00Z ann office
ARRIVE 2027-01-04T09:00:00Z bea office
ARRIVE 2027-01-04T09:00:00Z cy office
ARRIVE 2027-01-04T09:00:00Z dee blue
ARRIVE 2027-01-04T09:00:00Z kit red
ARRIVE 2027-01-04T09:00:00Z lou blue
ARRIVE 2027-01-04T09:00:00Z max blue
ARRIVE 2027-01-04T09:00:00Z ned blue
LEAVE 2027-01-04T10:00:00Z kit
LEAVE 2027-01-04T10:00:00Z lou
LEAVE 2027-01-04T10:00:00Z max
LEAVE 2027-01-04T10:00:00Z ned
ACCOUNT 2027-01-04
SUMMARY 2027-01-04 2027-01-04
```

- **The right answer:** red has `cover: bea from office, cy from office`, blue has `partial cover: ann from office`, and the summary still lacks `1 adult`. Bea and cy hold all four of red's qualifications, so ann adds nothing there, while blue lacks two adults. README.md said that "each suggested adult makes up something more". The program gives just this answer if ann is called zoe.
- **What it did:** red's one child gets `cover: ann from office, bea from office, cy from office`. Blue has `no cover left after the other short rooms`, and the summary still lacks `2 adults`, so it overstates the gap in the rota.
- **It's rare.** One of 24,000 random small centres had a needless adult, in a room that needed four qualifications.

### For the owner to decide
Each was seen in the built program, and follows from a limit that README.md or NOTES.md gives.

1. **One tap after closing makes a forgotten adult count until midnight.** With closing at 18:00, ann's last event is a `MOVE` at 18:00:30, and kit leaves at 19:00. The room is `never short`, with only the plain check, whenever she really left. The ticket asks for this, but it can hide an unattended late pickup. Should such an adult stop counting sooner?
2. **Work past midnight shows as an unattended room.** Ann and kit are in red from 09:00, and both sign out at 00:30. With closing at 18:00, red has no adult from 18:00 to 24:00, and the check says that she never signed out. README.md's advice to tap once after closing mends that, but 00:00 to 00:30 stays unattended unless she taps at midnight too, which only NOTES.md says. Should a sign-out early the next day show that she stayed?
3. **The account doesn't say when its search gave up.** In a contrived centre of 18 rooms, one had `no cover left after the other short rooms`, though it could have been fully covered at no cost to any other. Like centres of up to 15 rooms got that cover. Should the account say so?
4. **A partial cover isn't always the best one.** In one of the 24,000 centres, another choice would have supplied one more qualification, at no cost to any room. The summary names such a qualification as still lacking. Is that good enough?
5. **A year's summary can be `too_big` at half the size that README.md gives.** With 20 rooms that are often short, five qualifications and 720 events a day, it's refused after a minute, and the reply says to look for wrong events. Should the reply suggest fewer days?
6. **`FORGET` gets a plain `OK`, and rewrites past accounts.** Used on an adult who has left the job, it turns her into a child on every day she worked, so a `never short` room becomes unattended. Entering her again needs her dated qualifications, which are gone. Should it warn when the person has events?

### What was tried
- **An independent model,** on 840 random three-day centres in nine zones, with ties, voids, birthdays, closing times and clock changes (some at midnight, or of half an hour). It agreed on every short minute, `WHO`, who is taken to have left, that each cover is safe, and the summary's figures.
- **Closing on the real clock,** just before and after it, and with a sign-out that's a few minutes ahead.
- **Odd input:** years 0 and 9999, a leap second, fractions of a second, a skipped day, bad closing times and ratios, bytes that aren't UTF-8, a line that's cut off, and lines at the size limit.
- **Callers:** wrong tokens and roles, 3,000 idle strangers, races for one event and one name, and the edge of the quota.
- **Storage:** six kills while eight tablets wrote, two servers on one folder, a linked folder, and each file cut short, altered or removed. The server either had every event or refused to start.
- **Size:** days of 8 to 40 rooms (at most 1.5 s each), and a year of six rooms with forgotten children (4 s).
- **The claims:** in a scratch copy, two slips left the claims of `commands.run`, `Receipts.add` and `Register.enter` proved. One let all tablets share their record of repeats, and the other saved every closing time as `none`. The program has neither slip, but only tests guard against them.
