# Enough Adults in the Room

This is a TCP server for a childcare centre. Door tablets send it arrivals, departures, breaks and room moves, however late. The centre's coordinator enters the ratios and qualifications that each room needs, and reads a daily account of every minute in which a room was short of staff, and of who could have covered it. A summary adds up weeks or months of those accounts, to mend the rota by.

## Getting a day's account
Build the server and start it:

```bash
stet build
export COORDINATOR_TOKENS=maria:replace-this-token-1
export TABLET_TOKENS=front:replace-this-token-2,back:replace-this-token-3
tmp/main --listen 127.0.0.1:7000 --zone Europe/London
```

It keeps its data in the folder that `DATA` names, or in `./data`. In real use, give each tablet a long random token of its own.

Any client that sends lines will do. In a second terminal, this signs in as the coordinator, enters a small centre and a day's events, and asks for the account:

```bash
exec 3<>/dev/tcp/127.0.0.1/7000
cat >&3 <<'END'
AUTH coordinator replace-this-token-1
RATIOS 2027-01-01 strictest 0:3 24:5 36:8
ROOM 2027-01-01 babies first-aid
ROOM 2027-01-01 toddlers
ADULT 2027-01-01 ann first-aid
ADULT 2027-01-01 bea first-aid
ADULT 2027-01-01 cy
CHILD kit 2026-05-14
CHILD lou 2024-09-02
ARRIVE 2027-01-07T07:30:00Z ann babies
ARRIVE 2027-01-07T07:30:00Z bea toddlers
ARRIVE 2027-01-07T08:00:00Z kit babies
ARRIVE 2027-01-07T08:05:00Z lou toddlers
RETURN 2027-01-07T10:20:00Z ann babies
BREAK 2027-01-07T10:00:00Z ann
ARRIVE 2027-01-07T10:05:00Z cy toddlers
LEAVE 2027-01-07T16:00:00Z kit
LEAVE 2027-01-07T16:30:00Z lou
LEAVE 2027-01-07T17:00:00Z ann
LEAVE 2027-01-07T17:00:00Z bea
ACCOUNT 2027-01-07
END
timeout 2 cat <&3
```

After an `OK` for each of the other lines, the account is:

```text
OK 9
Account of 2027-01-07
babies: short in 20 minutes
  SHORT 10:00-10:20 (20 minutes)
    10:00-10:20 1 child with no adult; lacks 1 adult, first-aid
      10:00-10:05 nobody could be spared
      10:05-10:20 cover: bea from toddlers
      could spare any one of: bea from toddlers (10:05-10:20), cy from toddlers (10:05-10:20)
toddlers: never short
check: cy was never signed out
```

Kit was alone during ann's break. From 10:05, either bea or cy could have been spared to help, and bea is suggested because she has first aid. A `check` line marks where the account rests on a guess, so read those first: one forgotten sign-out can swamp the figures.

## The commands
A request is a line of words. The first on a connection has to be `AUTH tablet TOKEN` or `AUTH coordinator TOKEN`. A date is `YYYY-MM-DD`, and except in `CLOSING`, a time is in RFC 3339 with its offset. A name is 1 to 64 ASCII letters, digits, dots, dashes or underscores, and its case is ignored.

| Tablets and the coordinator | |
|-|-|
| `ARRIVE time person room` | Signs in, to a room |
| `MOVE time person room` | Goes to another room |
| `BREAK time adult` | Begins a break, and counts nowhere |
| `RETURN time adult room` | Ends a break |
| `LEAVE time person` | Signs out of the centre |

| Only the coordinator | |
|-|-|
| `RATIOS date rule months:children…` | From that date, how many children (1 to 40) one adult may supervise from each age on, starting at 0 months |
| `CLOSING date time` | From that date, the closing time, as `HH:MM` on the local clock from `00:01` to `23:59`, or `none` |
| `ROOM date room qualification…` | From that date, the qualifications that a room needs |
| `ADULT date name qualification…` | From that date, the qualifications that an adult holds |
| `CHILD name born` | A child's date of birth |
| `FORGET name` | Removes a person who was entered by mistake, for past days too. Their events stay |
| `VOID event` | Strikes out a wrong event for good, as in `VOID LEAVE 2027-01-07T16:00:00Z kit` |
| `ACCOUNT date` | The day's account |
| `SUMMARY from to` | A summary of up to 366 days' accounts |
| `WHO time` | Who counted in which room |
| `EVENTS date` | The day's events |
| `SETUP date` | The ratios, closing time, rooms and people that apply on that day |

A write gets `OK` once it's on disk, or `OK duplicate` if it repeats an event. A read gets `OK n` and then n lines. A refusal is `ERR word explanation`.

**A tablet should keep each event until it gets an `OK`.** Sending it again is always safe, so do that later after no reply, `ERR down`, `ERR quota` or `ERR future`. The server closes the connection after `ERR down`, `unauthorized`, `unknown` and `too_long`, and after an hour of silence.

A dated entry (`RATIOS`, `CLOSING`, `ROOM` or `ADULT`) applies until one with a later date does, for the same room or adult if it names one. If such an entry is already saved, the reply gives its date, as in `OK until 2027-06-01`.

### Mending a mistake
- **Send a missing event** whenever you learn of it, and the account changes. An account is never final.
- **Void a wrong event.** If it hasn't arrived, the reply is `OK unseen`. A void is for good, so sending the event again gets you `ERR void`. To put it back, send it with a time that's a second later.
- **Overwrite a wrong entry** with another that has the same date, and says what should apply from then. If `ADULT 2027-06-01 ann first-aid` was meant for January, the stray entry stays, and will give her first aid again from June even if it has lapsed. `ADULT 2027-06-01 ann` mends that.
- **Correct a date of birth** by sending `FORGET` and then `CHILD`, which corrects past days too. Otherwise a child's name isn't reused, even after they've left, and another date gets `ERR name_taken`. So give a second Oliver a name such as `oliver-b`.

## How an account is worked out
A day runs between midnights in `--zone`, and today's account stops at the present. Each person is where their latest event put them. A child who isn't signed out carries over to later days, but an adult stops counting at midnight. A minute counts as short if any part of it was.

The rule for mixed ages is one of these:
- Under `strictest`, the strictest ratio of any child in the room applies to all.
- Under `majority`, the ratio that the most children have applies to all. In a tie, the stricter does.
- Under `weighted`, a child at 1:3 takes a third of an adult, and so on, and the total is rounded up.

### Cover
All the `cover` lines for one time can be followed together. Where there was a choice, `could spare any one of` names every adult who could have gone if nobody else did, and would have made up at least part of the lack.

A room is *unattended* while it has children and no adult. Cover first gives one adult each to as many unattended rooms as it can, even if fewer rooms end up fully covered. Those that need more adults come first, then those with more children, and then the first by name.

### A closing time
`CLOSING 2027-01-01 18:00` stops adults who forgot to sign out from counting all evening. If an adult's last event of the day is before closing, and leaves them signed in, they're taken to have left at closing, and a check says so. That adds nothing to `EVENTS`, and sending the real `LEAVE` replaces it. A child is never taken to have left, and nor is someone who isn't entered.

### A summary
For the example, `SUMMARY 2027-01-04 2027-01-07` adds up those four days' accounts:

```text
OK 7
Summary of 2027-01-04 to 2027-01-07
babies: short in 20 minutes on 1 day, unattended in 20 minutes
  10:00-10:30 20 minutes on 1 day (Thu 1)
toddlers: never short
Still lacking after cover:
  10:00-10:30 1 adult on 1 day; with first-aid
check: cy was never signed out (1 day, first 2027-01-07)
```

Each room's lines count what really happened, before any cover, by half hour of the local clock. The brackets say how many of the days fell on each weekday.

What's still lacking supposes that every suggestion was followed. A day's figure is the most adults that all rooms together lacked at one moment of the half hour, where a room that lacks only qualifications lacks one adult. The line ends with the qualifications that were missing on any of the days.

## Take care
- **Someone who works past midnight has to tap after closing, and again at midnight.** Otherwise they're taken to have left at closing, and an adult only counts on a day from their first tap in it. A `MOVE` to their own room will do after closing, and an `ARRIVE` at midnight.
- **`FORGET` isn't for staff who have left.** It removes all of their entries, so they'd count as a child on every day that they worked. Just leave them entered.
- **A second adult with the same name overwrites the first.** Her `ADULT` line reads as new qualifications for the first, and the two count as one person. Give a second Ann a name such as `ann-b`.
- **Changing `--zone` changes past accounts,** since it moves each day's midnights and closing time. The server doesn't remember its zone, so always start it with the same one.
- **A missed tap can hide a shortage.** An adult who went home without signing out still counts until closing. One who `came in again`, as a check puts it, still counts while they were away. Sending the missing `LEAVE` or `BREAK` mends either.
- **A tablet's times are taken on trust.** A wrong clock gives a wrong account, until those events are voided and sent with the right times.
- **The server makes no backups,** so arrange your own.
- **Connections aren't encrypted,** so use a private network or a TLS tunnel.

## Limits
- One tap at or after closing makes an adult who forgot to sign out count until midnight.
- A partial cover isn't always the best one, and the account doesn't say when its search gave up. The search does a fixed amount of work for each moment, and is skipped if the rooms need more than 64 different qualifications. So a room can go without full cover when another choice would have been enough, and a room that needs many qualifications can lend to fewer unattended rooms than it might have.
- Dated entries can be overwritten, but not listed with their dates or withdrawn, so a misspelled room stays.
- Records are kept forever.
- Time zones are built in, so if a country changes its clocks, rebuild with a newer toolchain.
- A request can have up to 1,024 bytes, and each sender can make 10,000 writes in a UTC day. An event that's more than five minutes ahead of the server's clock gets `ERR future`.
- A read that needs more than 1 GB of memory or a minute of computing gets `ERR too_big`. If a faulty tablet has made up thousands of rooms or children, void those events. If a summary is too long, ask for fewer days.
- The account of 40 rooms and 10,000 events takes about a second, or about five if half of the rooms are short all day. A year's summary takes under a second for four rooms and 200 events a day, and thousands of former children add about half a second. For 40 rooms and 2,000 events a day, it takes half a minute or more.

## What's proved
The proofs cover the working out, from a day's records to the answer before it's put into words. They take the store and the time zones on trust, and don't show that a request always ends, or never panics.

**The account** keeps these rules at every moment of the day so far (src/account_rules.stet):
- Each person counts where their latest event, or a guessed departure, put them, whatever order the events came in. Only children carry over from an earlier day.
- An adult never counts in two rooms at once.
- A child who entered a room and hasn't been signed out since counts in some room, and that room needs an adult.
- Each child gets their age's ratio, or the strictest if their age isn't known, and a room needs the fewest adults that are enough.
- Every room that's short, in numbers or in qualifications, is in the account, and no other room is shown as short.
- Whenever an adult who counts in a room has an `ARRIVE` or a `RETURN`, a check is found for that adult and instant (src/doubts.stet).

**Its cover** is proved safe, but not the best possible (src/cover_rules.stet):
- The spare adults are just those who would help, and whose own room could do without them.
- Only spare adults are suggested, and nobody twice. With all the suggestions followed, no room that lends an adult is short. Each loan is checked before it's made.
- While a room is left unattended, adults are sent only to unattended rooms that come ahead of it, and one to each.
- A cover is marked complete if, and only if, its room then has enough.
- No suggested adult could be left out without their room lacking more. Once the suggestions are followed, nobody else could be spared to help a room that's still short.

**A closing time** keeps these rules (src/closing_rules.stet and src/account_rules.stet):
- Closing is the day's first moment at which the clocks show that time or later. An adult is taken to have left then if, and only if, their last event of the day is earlier and leaves them signed in.
- From then on they count in no room of the account, and aren't named as spare or as cover. Before then they count as they would without a closing time, and so does everyone else all day.

**A summary** keeps these rules as each day is added (src/summary.stet and src/shortfall_rules.stet):
- A room gains exactly the short minutes of that day's account, and its half hours add up to its total.
- A half hour's figure and qualifications are just what the centre lacked after cover. That many more adults, each holding those qualifications, could with that cover have left no room short, though they may have had to change rooms.
- The events that a day hands on to the next leave every child just where the whole history would (src/attendance.stet).

**Every request** keeps these rules, given the role that its caller signed in with (src/commands.stet and src/talk.stet):
- Only the coordinator voids an event, changes an entry or runs a query.
- No write removes or alters a saved event, or brings a void one back. An event is only added or voided on request, and the order of accepted requests makes no difference to that.
- A write only gets `OK` once the store has said that it's saved. If the coordinator is told `OK` for an event, it isn't void, and she gets `ERR void` just when it is.
- A child's date of birth stays as it is until a request asks to forget that child.
- Unless the store fails, a tablet's event is accepted if it's at most five minutes ahead and the tablet has quota left, which nobody else can use up. Its reply depends only on the clock, its quota and the record of what it has sent, though how long the reply takes isn't covered.

## What's only tested
- **Finding a day's records** is only tested. That includes reading a line, the day's bounds and events, leaving out void ones, each person's last earlier events, the dated entries and a child's age. That the events are in order and within the day is checked on every account.
- **So is what the coordinator reads:** the words, times and numbers, the rest of the `check` lines, that nobody gets a needless check, and that a room which was never short is listed. Random days, with ties, voids, birthdays, closing times and clock changes, are compared line for line with a slow model's `ACCOUNT` and `WHO`. They also test `EVENTS`, and that the whole text is the same in any arrival order.
- **A summary's other parts** are compared with the model too: which days it takes, that each is given the last one's events, its half hours, unattended minutes, counts of days and checks. Its refusals have tests of their own.
- **How good the cover is** is tested by trying every way of moving the adults in small centres. As many unattended rooms get an adult as can, and a room only goes without full cover if another would have to lose by it.
- **Other tests** cover tokens, that the coordinator's writes are accepted and saved as she gave them, `SETUP` and `OK until`, that each tablet has its own record of repeats, that a command is given the store's own data and clock, sending the replies, callers who act at once, and that a confirmed event survives crashes and disk faults. The scripts in test/ try the largest sizes on the built server.

To check all of this, run `stet prove --thorough` and then `stet test --thorough --scripts`. NOTES.md has the finer rules, and AGENTS.md is a guide to the code.
