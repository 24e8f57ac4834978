#!/usr/bin/env python3
"""A costly but honest day at a large centre has to fit within the limits on a read.

Of its 40 rooms, half have no adult all day, and the others have adults to spare. Its 10,000 events
keep changing both what is lacking and who could go.
"""
import random
import time

from harness import DATE, at, running_server, save_all, send

ROOMS = 40
STAFFED = range(ROOMS // 2, ROOMS)
QUALIFICATIONS = ["first-aid", "lead"]

rng = random.Random(1)
setup = [f"RATIOS {DATE} weighted 0:3 36:8"]
setup += [f"ROOM {DATE} room{n} {' '.join(QUALIFICATIONS)}" for n in range(ROOMS)]
events = []

for n in range(3 * ROOMS):
    name, room = f"adult{n}", f"room{rng.choice(STAFFED)}"
    setup.append(f"ADULT {DATE} {name} {' '.join(q for q in QUALIFICATIONS if rng.random() < 0.7)}")
    events += [f"ARRIVE {at(7, n)} {name} {room}", f"LEAVE {at(18, n)} {name}"]
    for hour in [10, 13]:
        start = rng.randrange(7200)
        events += [f"BREAK {at(hour, start)} {name}", f"RETURN {at(hour, start + 1800)} {name} {room}"]

# The first child in each room stays there, and the others visit other rooms.
for n in range(16 * ROOMS):
    name, room = f"child{n}", f"room{n % ROOMS}"
    setup.append(f"CHILD {name} 2021-06-01")
    stay = 0 if n < ROOMS else n
    events += [f"ARRIVE {at(8, stay)} {name} {room}", f"LEAVE {at(17, -stay)} {name}"]
    for hour in range(9, 16) if n >= ROOMS else []:
        start = rng.randrange(3000)
        events.append(f"MOVE {at(hour, start)} {name} room{rng.randrange(ROOMS)}")
        events.append(f"MOVE {at(hour, start + 300)} {name} {room}")

with running_server():
    save_all("coordinator", setup)
    save_all("tablet", events[:10_000])
    save_all("coordinator", events[10_000:])
    began = time.monotonic()
    account = send("coordinator", [f"ACCOUNT {DATE}"])
    print(f"the account of {len(events)} events took {time.monotonic() - began:.1f} s")
    began = time.monotonic()
    summary = send("coordinator", [f"SUMMARY {DATE} {DATE}"])
    print(f"its summary took {time.monotonic() - began:.1f} s")

assert account[0] == f"OK {len(account) - 1}", account[0]
headings = {line for line in account if line.startswith("room")}
assert all(f"room{n}: short in 540 minutes" in headings for n in range(ROOMS) if n not in STAFFED)
assert "room0: short in 540 minutes on 1 day, unattended in 540 minutes" in summary, summary[:3]
