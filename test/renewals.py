#!/usr/bin/env python3
"""Keeps a claim by reports that a service with full memory can't save.

MEMORY=512M runs it at twice the size, which takes about a minute.
"""
import itertools, os, threading, time

from service import add_recording, attempt, call, fill_memory, pulse, start, to_erase

statuses = []
silence = threading.Event()


def renew(path):
    for n in itertools.count():
        renewal = {"pulses": [], "is_finished": False}
        statuses.append(attempt("machine", "POST", path, renewal, key=f"renewal-{n}")[0])
        if silence.wait(1):
            return


server = start(STET_MEMORY=os.environ.get("MEMORY", "256M"), DISK_BYTES="1000", CLAIM_SECONDS="5")
try:
    # The store refuses a new key when memory is short, once its caller has a thousand.
    for n in range(1000):
        call("machine", "POST", "/claims", {"max_trials": 1000}, 204, key=f"poll-{n}")
    assert add_recording("a", 800) == 201
    job = call("machine", "POST", "/claims", {"max_trials": 1000}, 201)
    path = f"/recordings/a/claims/{job['id']}/report"
    threading.Thread(target=renew, args=[path], daemon=True).start()

    fill_memory([pulse(1000 * n, 1, 5, 9) for n in range(50000)], size=1)
    burst = {"pulses": [pulse(1000, 17, 400, 40)], "is_finished": False}
    call("machine", "POST", path, burst, 507, key="burst")
    time.sleep(8)
    assert "a" not in to_erase(800)
    assert set(statuses) <= {200, 503, 507} and statuses[-1] == 507, statuses

    silence.set()
    time.sleep(10)
    assert "a" in to_erase(800)
finally:
    server.kill()
