#!/usr/bin/env python3
"""Sends a burst to recordings that hold very many pulses with a verdict."""
from service import add_recording, call, judge_all, pulse, start, to_erase

BURST = pulse(5, 17, 100, 40)


def expect_kept(name):
    [event] = call("astronomer", "GET", "/events")["items"]
    assert (event["recording"], event["pulses"]) == (name, 1)
    assert call("astronomer", "GET", f"/recordings/{name}")["standing"] == "protected"
    assert to_erase(1000) == []
    return event["peak"]["id"]


def one_beam(n):
    return pulse(10 * n + 1000 * (n // 50000), 1, 500, 9)


server = start(DISK_BYTES="1000")
try:
    assert add_recording("a", 1000) == 201
    judge_all("a", [one_beam(n) for n in range(524288)], "rejected")
    job = call("machine", "POST", "/claims", {"max_trials": 1000}, 201)
    finish = {"pulses": [BURST], "is_finished": True}
    call("machine", "POST", f"/recordings/a/claims/{job['id']}/report", finish, label="a report")
    call("astronomer", "PUT", f"/candidates/{expect_kept('a')}/verdict", {"verdict": "archived"})

    another = {"pulses": [{**BURST, "beam": 18}]}
    assert call("machine", "POST", "/recordings/a/pulses", another, label="no claim")["saved"] == 1
    expect_kept("a")
    more = {"pulses": [one_beam(n) for n in range(524288, 529288)]}
    assert call("machine", "POST", "/recordings/a/pulses", more, label="a list")["saved"] == 5000
finally:
    server.kill()
