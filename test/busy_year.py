#!/usr/bin/env python3
"""The summary of 366 days, with four rooms and 200 events a day, has to fit well within a read.

The children are replaced every three months, and the summary is read from the disk after a restart.
Its minutes have to be those of the daily accounts. Last, the centre is given a past, whose people
have all signed out. That mustn't change the summary, or add more than a few seconds to it.
"""
import random
import re
import time
from collections import Counter
from datetime import date, datetime, timedelta

from harness import running_server, save_all, save_events, send

ROOMS = ["babies", "blue", "green", "red"]
DATES = [date(2024, 1, 1) + timedelta(days=n) for n in range(366)]
TABLETS = 8

rng = random.Random(1)


def children_of(room, day):
    return [f"{room}-child{(day.month - 1) // 3}-{n}" for n in range(16)]


def events_of(room, day):
    def during(hour, later=0):
        moment = datetime(day.year, day.month, day.day, hour)
        return f"{(moment + timedelta(seconds=later + rng.randrange(1800))).isoformat()}Z"

    for adult in [f"{room}-adult{n}" for n in range(3)]:
        yield from [f"ARRIVE {during(7, 2400)} {adult} {room}", f"LEAVE {during(17, 1200)} {adult}"]
        for hour in [10, 13]:
            yield from [f"BREAK {during(hour)} {adult}", f"RETURN {during(hour, 1800)} {adult} {room}"]
    for child in children_of(room, day):
        yield from [f"ARRIVE {during(8)} {child} {room}", f"LEAVE {during(17)} {child}"]


def draw_past():
    """The coordinator's requests and the events for 6,000 former children and 600 former staff."""
    requests, taps = [], []
    for n in range(6_600):
        name, is_adult = f"former{n}", n < 600
        days = [DATES[0] - timedelta(days=ago) for ago in rng.sample(range(1, 3_000), rng.choice([1, 1, 2, 10]))]
        if is_adult:
            requests += [f"ADULT {day} {name} {rng.choice(['', 'lead', 'first-aid lead'])}" for day in days]
        elif rng.random() < 0.8:
            requests.append(f"CHILD {name} 2015-03-01")
        for day in days:
            taps += [f"ARRIVE {day}T09:00:00Z {name} {rng.choice(ROOMS + ['attic'])}", f"LEAVE {day}T12:00:00Z {name}"]
        if rng.random() < 0.1:
            taps.append(f"BREAK {max(days)}T13:00:00Z {name}")
        if rng.random() < 0.1:
            taps.append(f"ARRIVE {max(days)}T14:00:00Z {name} red")
            requests.append(f"VOID {taps[-1]}")
    return requests, taps


def timed_summary():
    began = time.monotonic()
    lines = send("coordinator", [f"SUMMARY {DATES[0]} {DATES[-1]}"])
    return lines, time.monotonic() - began


def minutes_in(line):
    return int(re.search(r"([\d,]+) minute", line)[1].replace(",", ""))


def minutes_by_room(lines):
    totals = Counter()
    for line in lines:
        if ": short in " in line:
            totals[line.split(":")[0]] += minutes_in(line)
    return totals


setup = [f"RATIOS {DATES[0]} weighted 0:3 24:5 36:8"]
for room in ROOMS:
    setup.append(f"ROOM {DATES[0]} {room} first-aid lead")
    for n, holds in enumerate(["first-aid", "lead", "first-aid lead"]):
        setup.append(f"ADULT {DATES[0]} {room}-adult{n} {holds}")
    setup += [f"CHILD {child} 2021-03-01" for day in DATES[::92] for child in children_of(room, day)]
events = [line for day in DATES for room in ROOMS for line in events_of(room, day)]
assert len(events) == 200 * len(DATES)

with running_server(TABLETS):
    save_all("coordinator", setup)
    save_events(events, tablets=range(TABLETS))

with running_server():
    summary, seconds = timed_summary()
    accounts = send("coordinator", [f"ACCOUNT {day}" for day in DATES])

print(f"the summary of {len(events)} events took {seconds:.1f} s")
assert summary[0] == f"OK {len(summary) - 1}", summary[0]
assert seconds < 20, "that is a third of a read's limit"

half_hours = Counter()
for line in summary[2:summary.index("Still lacking after cover:")]:
    if line.startswith(" "):
        half_hours[room] += minutes_in(line)
    else:
        room = line.split(":")[0]

assert list(half_hours) == ROOMS
assert half_hours == minutes_by_room(summary) == minutes_by_room(accounts)

old_requests, old_events = draw_past()
with running_server(2 * TABLETS):
    save_events(old_events, tablets=range(TABLETS, 2 * TABLETS))
    replies = send("coordinator", old_requests, sender=1)
    assert [reply[:2] for reply in replies] == ["OK"] * len(old_requests)
    later_summary, later_seconds = timed_summary()

print(f"with {len(old_events)} older events, it took {later_seconds:.1f} s")
assert later_summary == summary, later_summary[:3]
assert later_seconds < seconds + 5, "the past adds more than a few seconds"
