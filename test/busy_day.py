#!/usr/bin/env python3
"""Runs the built server at a large centre's size: 40 rooms, 120 adults and 640 children.

Forty connections send one tablet's whole daily quota at once, in a shuffled order. The server is
then killed, and has to give the same account after a restart. Last, every adult's sign-out is
voided, and the centre closes before the children leave.
"""
import random
import time

from harness import DATE, at, running_server, save_all, send

ROOMS = 40
TRIPS = 100  # How often a child steps out of each room and back.


def setup_of(n):
    yield f"ROOM {DATE} room{n} first-aid"
    for adult in range(3):
        yield f"ADULT {DATE} adult{n}-{adult} first-aid"
    for child in range(16):
        yield f"CHILD child{n}-{child} 2021-06-01"


def events_of(n):
    """A room needs two of its three adults, and two of them take half an hour's break together."""
    for adult in range(3):
        name = f"adult{n}-{adult}"
        yield f"ARRIVE {at(7, n)} {name} room{n}"
        yield f"LEAVE {at(18, n)} {name}"
        for hour in [9 + adult, 13 if adult == 0 else 12]:
            yield f"BREAK {at(hour, n * 60)} {name}"
            yield f"RETURN {at(hour, n * 60 + 1800)} {name} room{n}"
    for child in range(16):
        yield f"ARRIVE {at(8, n * 16 + child)} child{n}-{child} room{n}"
        yield f"LEAVE {at(17, n * 16 + child)} child{n}-{child}"
    for trip in range(TRIPS):
        yield f"LEAVE {at(11, trip * 100 + n)} child{n}-0"
        yield f"ARRIVE {at(11, trip * 100 + n + 50)} child{n}-0 room{n}"


setup = [f"RATIOS {DATE} weighted 0:3 36:8"] + [line for n in range(ROOMS) for line in setup_of(n)]
events = [line for n in range(ROOMS) for line in events_of(n)]
assert len(events) == 10_000
random.Random(1).shuffle(events)

with running_server():
    assert send("coordinator", setup) == ["OK"] * len(setup)
    began = time.monotonic()
    save_all("tablet", events)
    saved = time.monotonic()
    account = send("coordinator", [f"ACCOUNT {DATE}"])
    print(f"saving took {saved - began:.1f} s, and the account {time.monotonic() - saved:.1f} s")

assert account[0] == f"OK {len(account) - 1}"
headings = [line for line in account[2:] if not line.startswith(" ")]
assert sorted(headings) == sorted(f"room{n}: short in 30 minutes" for n in range(ROOMS)), headings

with running_server() as server:
    assert send("coordinator", [f"ACCOUNT {DATE}"]) == account
    assert sorted(send("coordinator", [f"EVENTS {DATE}"])[1:]) == sorted(events)

    sign_outs = [line for line in events if line.startswith("LEAVE") and " adult" in line]
    save_all("coordinator", [f"CLOSING {DATE} 16:00"] + [f"VOID {line}" for line in sign_outs])
    began = time.monotonic()
    closed = send("coordinator", [f"ACCOUNT {DATE}"])
    print(f"with a closing time, the account took {time.monotonic() - began:.1f} s")
    assert sum(line.startswith("  SHORT 16:00-17:") for line in closed) == ROOMS
    assert sum(line.endswith(" is taken to have left at 16:00") for line in closed) == 3 * ROOMS
    assert send("coordinator", [f"WHO {at(16, 0)}"])[0] == f"OK {16 * ROOMS}"

    server.terminate()
    assert server.wait(20) == 0
