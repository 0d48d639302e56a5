#!/usr/bin/env python3
"""Sends new pulses among very many judged ones, which all have to be counted as their neighbors.

JUDGED=2000000 runs it with more.
"""
import os

from service import Server, get, judge_all, pulse, record, send

JUDGED = int(os.environ.get("JUDGED", 750000))


def trial_of(n):
    return n // 7 + 1000 * (n // 50000)


def protectors_after(pulses, label):
    """Sends new pulses, and returns how many candidates then protect the recording."""
    assert send("a", pulses, label=label)["saved"] == len(pulses)
    return get("/recordings/a")["protecting_candidates"]


with Server():
    # All are at one time, and in one beam too few to be dismissed.
    record("a", 1, trials=10**9)
    judge_all("a", [pulse(1000, n % 7, trial_of(n), 9) for n in range(JUDGED)], "archived")
    trials = [trial_of(n) for n in range(0, JUDGED, JUDGED // 5000)][:5000]

    assert protectors_after([pulse(1000, 17, 10**9 - 1, 40)], "a burst at their time") == 1
    assert protectors_after([pulse(9000, 17, trials[0], 40)], "a burst at their trial") == 2
    beside = [pulse(1001, 0, trial, 9) for trial in trials]
    assert protectors_after(beside, "a list beside them all") == 5002
    assert protectors_after([pulse(1001, 7, trial, 9) for trial in trials], "the eighth beam") == 2
