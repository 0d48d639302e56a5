#!/usr/bin/env python3
"""Sends new pulses among very many judged ones, which all have to be counted as their neighbors.

JUDGED=2000000 runs it with more.
"""
import os

from service import add_recording, call, judge_all, pulse, start

JUDGED = int(os.environ.get("JUDGED", 750000))


def trial_of(n):
    return n // 7 + 1000 * (n // 50000)


def hand_in(pulses, label):
    """Returns how many candidates then protect the recording."""
    reply = call("machine", "POST", "/recordings/a/pulses", {"pulses": pulses}, label=label)
    assert reply["saved"] == len(pulses)
    return call("astronomer", "GET", "/recordings/a")["protecting_candidates"]


server = start()
try:
    # All are at one time, and in one beam too few to be dismissed.
    assert add_recording("a", 1, trials=10**9) == 201
    judge_all("a", [pulse(1000, n % 7, trial_of(n), 9) for n in range(JUDGED)], "archived")
    trials = [trial_of(n) for n in range(0, JUDGED, JUDGED // 5000)][:5000]

    assert hand_in([pulse(1000, 17, 10**9 - 1, 40)], "a burst at their time") == 1
    assert hand_in([pulse(9000, 17, trials[0], 40)], "a burst at their trial") == 2
    assert hand_in([pulse(1001, 0, trial, 9) for trial in trials], "a list beside them all") == 5002
    assert hand_in([pulse(1001, 7, trial, 9) for trial in trials], "the eighth beam") == 2
finally:
    server.kill()
