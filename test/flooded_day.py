#!/usr/bin/env python3
"""A faulty tablet makes up thousands of rooms, and then keeps changing who could cover them.

That day's account would take gigabytes. The coordinator has to be told so, and has to be able to
mend the day.
"""
import os

from harness import DATE, at, running_server, save_all, send

ROOMS = 2_500
MOVES = 2_500

# This is well above what a read may take. It only protects the machine if that limit is broken.
os.environ["STET_MEMORY"] = "6G"

adults = [f"adult{n}" for n in range(20)]
setup = [f"RATIOS {DATE} strictest 0:3"] + [f"ADULT {DATE} {adult}" for adult in adults]
real = [f"ARRIVE {at(7, 0)} {adult} hall" for adult in adults]
real += [f"MOVE {at(9, n)} adult0 {['garden', 'hall'][n % 2]}" for n in range(MOVES)]
made_up = [f"ARRIVE {at(8, 0)} stranger{n} room{n}" for n in range(ROOMS)]

with running_server():
    save_all("coordinator", setup)
    save_all("tablet", real)
    account = send("coordinator", [f"ACCOUNT {DATE}"])
    save_all("tablet", made_up)

    replies = send("coordinator", [f"ACCOUNT {DATE}", f"EVENTS {DATE}"])
    assert replies and replies[0].startswith("ERR too_big "), replies[:1]
    assert sorted(replies[2:]) == sorted(real + made_up)

    [refusal] = send("coordinator", [f"SUMMARY {DATE} {DATE}"])
    assert refusal.startswith("ERR too_big ") and "wrong events" in refusal, refusal
    assert "fewer days" in refusal and "fewer days" not in replies[0]

    save_all("coordinator", [f"VOID {event}" for event in made_up])
    assert send("coordinator", [f"ACCOUNT {DATE}"]) == account
