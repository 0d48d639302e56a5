#!/usr/bin/env python3
"""Sends a burst to recordings that hold very many pulses with a verdict."""
from service import Server, call, get, judge_all, pulse, record, report, send, take_job, to_erase

BURST = pulse(5, 17, 100, 40)


def expect_kept(name):
    [event] = get("/events")["items"]
    assert (event["recording"], event["pulses"]) == (name, 1)
    assert get(f"/recordings/{name}")["standing"] == "protected"
    assert to_erase(1000) == []
    return event["peak"]["id"]


def one_beam(n):
    return pulse(10 * n + 1000 * (n // 50000), 1, 500, 9)


with Server(DISK_BYTES="1000"):
    record("a", 1000)
    judge_all("a", [one_beam(n) for n in range(524288)], "rejected")
    report(take_job(), [BURST], is_finished=True, label="a report")
    call("astronomer", "PUT", f"/candidates/{expect_kept('a')}/verdict", {"verdict": "archived"})

    assert send("a", [{**BURST, "beam": 18}], label="no claim")["saved"] == 1
    expect_kept("a")
    more = [one_beam(n) for n in range(524288, 529288)]
    assert send("a", more, label="a list")["saved"] == 5000
