#!/usr/bin/env python3
"""6,000 children came in 2025. They mustn't hold up the summary of 2026, unless one never left."""
import time

from harness import running_server, save_all, save_events, send

CHILDREN = [f"c{n}" for n in range(6_000)]
TABLETS = 40


def visits(days):
    return [
        line
        for day in days
        for child in CHILDREN
        for line in [f"ARRIVE 2025-01-{day:02}T09:00:00Z {child} red", f"LEAVE 2025-01-{day:02}T12:00:00Z {child}"]
    ]


def expect_a_quick_empty_year(case):
    began = time.monotonic()
    summary = send("coordinator", ["SUMMARY 2026-01-01 2026-12-31"])
    seconds = time.monotonic() - began
    print(f"{case}, the summary took {seconds:.1f} s")
    assert summary == ["OK 2", "Summary of 2026-01-01 to 2026-12-31", "Still lacking after cover: nothing"], summary
    assert seconds < 5, "that is more than a few seconds"


def line_on_red_after(request):
    return send("coordinator", [request, "SUMMARY 2026-01-01 2026-01-02"])[3]


with running_server(TABLETS):
    save_all("coordinator", ["RATIOS 2025-01-01 strictest 0:8"])
    save_events(visits([1]), tablets=range(2))
    expect_a_quick_empty_year("with one visit each")

with running_server(TABLETS):
    expect_a_quick_empty_year("after a restart")

    line = line_on_red_after("VOID LEAVE 2025-01-01T12:00:00Z c7")
    assert line == "red: short in 2,880 minutes on 2 days, unattended in 2,880 minutes", line
    line = line_on_red_after("LEAVE 2026-01-01T01:00:00Z c7")
    assert line == "red: short in 60 minutes on 1 day, unattended in 60 minutes", line
    save_all("coordinator", ["LEAVE 2025-01-01T12:00:01Z c7"])
    save_all("coordinator", ["VOID LEAVE 2026-01-01T01:00:00Z c7"])

    save_all("coordinator", [f"CHILD {child} 2022-03-01" for child in CHILDREN])
    expect_a_quick_empty_year("with all of them entered")

    save_events(visits(range(2, 31)), tablets=range(2, TABLETS))
    expect_a_quick_empty_year("with 30 visits each")
