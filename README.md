# Enough Adults in the Room

A TCP server that collects a childcare centre's sign-ins from its door tablets, however late they come. It gives the coordinator a daily account of every minute in which a room was short of staff, and of who could have covered it. A summary adds up weeks or months of those accounts, to mend the rota by.

## Running it

    stet build
    export COORDINATOR_TOKENS=maria:replace-this-token-1
    export TABLET_TOKENS=front:replace-this-token-2,back:replace-this-token-3
    tmp/main --listen 127.0.0.1:7000 --zone Europe/London

Give each tablet a long random token of its own. The data goes in the folder that `DATA` names, or `./data`. The server makes no backups (`stet doc BACKUPS`). Time zones are built in, so if a country changes its clocks, rebuild with a newer toolchain. Connections aren't encrypted, so use a private network or a TLS tunnel.

## An example
Any client that sends lines will do. With bash, in a second terminal:

```bash
exec 3<>/dev/tcp/127.0.0.1/7000
cat >&3 <<'END'
AUTH coordinator replace-this-token-1
RATIOS 2027-01-01 strictest 0:3 24:5 36:8
ROOM 2027-01-01 babies first-aid
ROOM 2027-01-01 toddlers
ADULT 2027-01-01 ann first-aid
ADULT 2027-01-01 bea first-aid
ADULT 2027-01-01 cy
CHILD kit 2026-05-14
CHILD lou 2024-09-02
ARRIVE 2027-01-07T07:30:00Z ann babies
ARRIVE 2027-01-07T07:30:00Z bea toddlers
ARRIVE 2027-01-07T08:00:00Z kit babies
ARRIVE 2027-01-07T08:05:00Z lou toddlers
RETURN 2027-01-07T10:20:00Z ann babies
BREAK 2027-01-07T10:00:00Z ann
ARRIVE 2027-01-07T10:05:00Z cy toddlers
LEAVE 2027-01-07T16:00:00Z kit
LEAVE 2027-01-07T16:30:00Z lou
LEAVE 2027-01-07T17:00:00Z ann
LEAVE 2027-01-07T17:00:00Z bea
ACCOUNT 2027-01-07
END
timeout 2 cat <&3
```

After an `OK` for each of the other lines, the account is:

```text
OK 9
Account of 2027-01-07
babies: short in 20 minutes
  SHORT 10:00-10:20 (20 minutes)
    10:00-10:20 1 child with no adult; lacks 1 adult, first-aid
      10:00-10:05 nobody could be spared
      10:05-10:20 cover: bea from toddlers
      could spare any one of: bea from toddlers (10:05-10:20), cy from toddlers (10:05-10:20)
toddlers: never short
check: cy was never signed out
```

All the `cover` lines for one time can be followed together, across rooms, and each adult in one makes up something that the others don't. Where there was a choice, a line `could spare any one of` names every adult who could have gone if nobody else did, and would have made up at least part of the lack. Here cy would have met the ratio, but has no first aid. A `check` line marks where the account rests on a guess.

If an adult has an `ARRIVE` or a `RETURN` while they still count in a room, they may have missed a tap. They go on counting in between, so the room may have been short after all. Sending the missing `LEAVE` or `BREAK` mends that, and removes the check:

```text
check: ann came in again at 19:30, so may have been away since 09:00
```

A room is *unattended* while it has children and no adult counts in it. Cover first gives one adult each to as many unattended rooms as it can. That comes before a qualification or a second adult for any room, even if fewer rooms end up fully covered. If they can't all have one, those that need more adults come first, then those with more children, and then the first by name.

## A summary
`SUMMARY from to` adds up the accounts of those days, including both. For the example, `SUMMARY 2027-01-04 2027-01-07` gives:

```text
OK 7
Summary of 2027-01-04 to 2027-01-07
babies: short in 20 minutes on 1 day, unattended in 20 minutes
  10:00-10:30 20 minutes on 1 day (Thu 1)
toddlers: never short
Still lacking after cover:
  10:00-10:30 1 adult on 1 day; with first-aid
check: cy was never signed out (1 day, first 2027-01-07)
```

- **Each room's lines** count what really happened, before any cover, by half hour of the local clock. The brackets say how many of the days fell on each weekday. When the clocks go back, both passes of a half hour share a line.
- **What's still lacking** supposes that every suggestion was followed, partial ones too. A room that's still short lacks its missing adults, or one if it lacks only qualifications. A day's figure is the most that all rooms together lacked at one moment of the half hour, and the line says on how many days each figure came up. It ends with the qualifications that were missing on any of them.
- **Read the checks first,** since one forgotten sign-out can swamp the figures.

If `to` is today or later, the summary stops at the present. It's refused with `ERR bad_range` if `from` is after `to` or they span more than 366 days, then with `ERR future` if `from` hasn't begun, and then with `ERR no_ratios` if a day has none.

## A closing time
`CLOSING 2027-01-01 18:00` stops adults who forgot to sign out from counting all evening. If an adult's last event of the day is before closing, and leaves them signed in, they're taken to have left at closing. From then on they don't count in accounts, cover, summaries or `WHO`. In the example, the check becomes:

```text
check: cy was never signed out, and is taken to have left at 18:00
```

- **It's only a guess: someone who went home earlier still counts until closing.** It adds nothing to `EVENTS`, and sending the real `LEAVE` replaces it.
- An adult with an event that day at or after closing was there late, and counts as if there were no closing time. Void events don't count.
- A child is never taken to have left, and nor is someone who isn't entered.
- Today's account has the check once closing has passed. If the clocks change, closing is the day's first moment at which they show that time or later.

## Take care
- **Someone who works past midnight has to tap after closing, and again at midnight.** Otherwise they're taken to have left at closing, and an adult only counts on a day from their first tap in it. A `MOVE` to their own room will do after closing, and an `ARRIVE` at midnight.
- **`FORGET` isn't for staff who have left.** It removes all of their entries, so they'd count as a child on every day that they worked. Just leave them entered.
- **A second adult with the same name overwrites the first.** Her `ADULT` line reads as new qualifications for the first, and the two count as one person. Give a second Ann a name such as `ann-b`.
- **Changing `--zone` changes past accounts,** since it moves each day's midnights and closing time. The server doesn't remember its zone, so always start it with the same one.

## The protocol
A request is a line of words, of up to 1,024 bytes. The first has to be `AUTH tablet TOKEN` or `AUTH coordinator TOKEN`. Except in `CLOSING`, a time is in RFC 3339 with its offset, and a date is `YYYY-MM-DD`. A name is 1 to 64 ASCII letters, digits, dots, dashes or underscores, and its case is ignored.

| Tablets and the coordinator | |
|-|-|
| `ARRIVE time person room` | Signs in, to a room |
| `MOVE time person room` | Goes to another room |
| `BREAK time adult` | Begins a break, and counts nowhere |
| `RETURN time adult room` | Ends a break |
| `LEAVE time person` | Signs out of the centre |

| Only the coordinator | |
|-|-|
| `RATIOS date rule months:children…` | From that date, how many children (1 to 40) one adult may supervise from each age on, starting at 0 months |
| `CLOSING date time` | From that date, the closing time, as `HH:MM` on the local clock from `00:01` to `23:59`, or `none` |
| `ROOM date room qualification…` | From that date, the qualifications that a room needs |
| `ADULT date name qualification…` | From that date, the qualifications that an adult holds |
| `CHILD name born` | A child's date of birth |
| `FORGET name` | Removes a person who was entered by mistake, for past days too. Their events stay |
| `VOID event` | Strikes out a wrong event for good, as in `VOID LEAVE 2027-01-07T16:00:00Z kit` |
| `ACCOUNT date` | The day's account |
| `SUMMARY from to` | A summary of up to 366 days' accounts |
| `WHO time` | Who counted in which room |
| `EVENTS date` | The day's events |
| `SETUP date` | The ratios, closing time, rooms and people that apply on that day |

A dated entry (`RATIOS`, `CLOSING`, `ROOM` or `ADULT`) applies until one with a later date does, for the same room or adult if it names one. If such an entry is already saved, the reply gives the nearest one's date, as in `OK until 2027-06-01`, even if the two say the same. If you didn't expect that date, `SETUP 2027-06-01` shows what applies from then.

**To mend a wrong entry, overwrite it:** send another with the same date, which says what should apply from that date. If `ADULT 2027-06-01 ann first-aid` was meant for January 6, send it with the right date. The stray entry stays, so when her certificate lapses in March, `ADULT 2027-03-01 ann` gets `OK until 2027-06-01`. Send `ADULT 2027-06-01 ann` as well, or she'll hold it again from June.

A child's name isn't reused, even after they've left. `CHILD` for a name that's already a child's gets `OK` if the date of birth is the same. Otherwise it gets `ERR name_taken` and changes nothing, so give a second Oliver a name such as `oliver-b`. To correct a wrong date, send `FORGET` and then `CHILD`. That corrects past days too.

The rule for mixed ages is one of these:
- `strictest`: the strictest ratio of any child in the room, normally the youngest's, applies to all.
- `majority`: the ratio that the most children have applies to all. In a tie, the stricter does.
- `weighted`: a child at 1:3 takes a third of an adult, and so on, and the total is rounded up.

A write gets `OK` once it's on disk. A repeated event gets `OK duplicate`, but a tablet is only told of its own repeats, so that it can't learn what another door saw. Voiding an event that hasn't arrived gets `OK unseen`. A void is for good, so if the coordinator sends a void event, she gets `ERR void` and nothing is saved. To put it back, send it with a slightly different time, such as a second later. A tablet isn't told that an event is void.

A read gets `OK n` and then n lines. A refusal is `ERR word explanation`. A read that needs more than 1 GB of memory or a minute of computing gets `ERR too_big`. That can happen if a faulty tablet makes up thousands of rooms or children, and voiding those events mends it. A summary can also be too big because it has too many days, so its refusal suggests fewer.

**A tablet should keep each event until it gets an `OK`.** Sending it again is always safe, so do that later after no reply, `ERR down`, `ERR quota` or `ERR future`. The server closes the connection after `ERR down`, `unauthorized`, `unknown` and `too_long`, and after an hour of silence.

The server takes a tablet's times on trust. So a wrong clock gives a wrong account, until those events are voided and sent with the right times.

## What's proved
The proofs cover the working out. Reading a request's line, looking up a day's records and putting the answer into words are only tested, as the next section describes.

**The account,** at every moment of the day so far (src/account_rules.stet):
- Each person counts where their latest event put them, and a guessed departure at closing counts as an event. Only children carry over from an earlier day. The order in which events came, and their repeats, make no difference to that.
- An adult never counts in two rooms at once.
- A child who entered a room, that day or earlier, and hasn't been signed out since, counts in some room, and that room needs an adult.
- Each child gets their age's ratio, or the strictest if their age isn't known. Under each of the three rules for mixed ages, a room needs the fewest adults that are enough.
- Every room that's short, in numbers or in qualifications, is in the account, and no other room is shown as short.
- Whenever an adult who counts in a room has an `ARRIVE` or a `RETURN`, a check is found for that adult and instant (src/doubts.stet). Its words, its second time, and that nobody gets one needlessly are only tested.

**Its cover,** at each of those moments (src/cover_rules.stet):
- The spare adults are just those who would help, and whose own room could do without them. Each really is in the room that's named.
- Only spare adults are suggested, and nobody twice. With all the suggestions followed at once, no room that lends an adult is short. The search checks each loan before it makes it.
- While the suggestions leave a room unattended, they send adults only to unattended rooms that come ahead of it, and one to each. That holds at the search's limit too.
- A cover is marked complete if, and only if, its room then has enough.
- No suggested adult could be left out without their room lacking more, in numbers or qualifications.
- Once the suggestions are followed, no adult who wasn't suggested could be spared to help a room that's still short.

So the cover is proved safe, but not the best possible. Another choice of adults might have covered a room with fewer, or made up more.

**A closing time,** in that account (src/closing_rules.stet and src/account_rules.stet):
- Closing is the day's first moment at which the clocks show that time or later.
- An adult is taken to have left then if, and only if, their last event of the day is before closing and leaves them signed in.
- From then on, they count in no room, and aren't named as staff, as spare or as cover.
- Before closing, and on a day that has none, everyone counts just as they would without a closing time. After closing, so does everyone who isn't taken to have left.

**A summary,** as each day's account is added to it (src/summary.stet and src/shortfall_rules.stet):
- A room gains exactly the short minutes of that account, and its half hours add up to its total. In both, a minute counts once if any part of it was short, and not otherwise.
- The day's figure for a half hour is the most that the centre lacked after cover at any moment in it. The qualifications named are just those that were still missing.
- That many more adults, each holding those qualifications, could with the suggested cover have left no room short. They may have to change rooms within the half hour.
- Each day hands on only the last events of those who weren't signed out, and that leaves every child just where the whole history would, however long ago they arrived (src/attendance.stet). That the next day is given those events is only tested.

**Writes,** for every request:
- No write removes or alters a saved event, or brings a void one back. That's also checked at each write.
- An event is added or voided when an accepted request asks for that, and not otherwise. Which events are saved, and which are void, doesn't depend on the order of the accepted requests, or on repeats.
- If the coordinator is told `OK` for an event, it's saved and isn't void. She's refused with `ERR void` just when it is void, and then nothing changes.
- A child's date of birth stays as it is until a request asks to forget that child, and an entry with another date is refused.
- A write only gets an `OK` to send once its command has run, and the store has said that the change is saved.
- A tablet's event is accepted unless it's more than five minutes ahead, the tablet's quota is used up, or the store fails. No other sender can use up anyone's quota.

It's only tested that the coordinator's writes are accepted, and that her ratios, closing times, rooms and adults are saved as she gave them. The date in `OK until` is also only tested, on random entries.

**Access,** given the role that a caller signed in with:
- Only the coordinator's requests void an event, change an entry or run a query.
- Unless the store fails, a tablet's reply depends only on the clock, its quota and the record of what it has sent before. It's only tested that each tablet has its own record, which is what hides other doors' events from it. How long a reply takes isn't covered.

The proofs take the store and the time zones on trust, and don't show that a request always ends, or never panics.

## What's only tested or checked
- **Before the account's proof:** reading a line, finding a day's bounds and its events, leaving out the void ones, finding each person's last earlier events, choosing the dated entries, and counting a child's months. That the events found are in order and within the day is checked on every account.
- **After it:** the words, times and numbers that the coordinator reads, the rest of the `check` lines, and that a room which was never short is listed.
- Both are tested on random days, whose whole account is compared line for line with a slow model's. The days have fractions of a second, voids, birthdays, changed and forgotten entries, closing times, and clock changes in several zones, and some are still going on. `WHO`, including whom it leaves out after closing, and `EVENTS` are compared too, and some days go through the real server and a power failure.
- **In a summary:** which days it takes, its refusals, which half hour the local clock shows at a moment, the unattended minutes, the counts of days and weekdays, the checks and the words. Summaries of up to a week around the random days are compared line for line with a slow model's.
- That the whole text of an account or a summary is the same in any arrival order, down to the choice among spare adults, is tested on those days.
- Other tests cover tokens, that a command is given the store's own data and clock, `SETUP`, sending the replies, callers who act at once, and that a confirmed event survives crashes and disk faults.
- Random small centres are compared with every way of moving their adults. That tests that as many unattended rooms get an adult as can, that no suggested adult is needless, and that a room only goes without full cover if another room would have to lose by it.

The search for full cover does a fixed amount of work for each moment, and is skipped if the rooms need more than 64 different qualifications. So where many rooms are short at once, it can still give a `partial cover` or none when another choice would have been enough. The search for the adults whom a room has to keep has the same limit on work, and skips a room that needs more than 64. So a room that needs many qualifications can lend to fewer unattended rooms than it might have.

The account of 40 rooms and 10,000 events takes about a second (test/busy_day.py), or about five if half of the rooms are short all day (test/short_staffed_day.py). The limit on a read's memory is tested in test/flooded_day.py.

A summary is one read, and takes about as long as its accounts together. A year of four rooms and 200 events a day takes about half a second and under 50 MB (test/busy_year.py). People who left before it begins add little, however often they came: about half a second for 6,000 former children and 600 former staff (there, and in test/old_visits.py). A year of 40 rooms and 2,000 events a day takes half a minute or more, so if a large centre gets `ERR too_big`, ask for fewer days.
