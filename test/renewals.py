#!/usr/bin/env python3
"""Keeps a claim by reports that a service with full memory can't save.

MEMORY=512M runs it at twice the size, which takes about a minute.
"""
import itertools, os, threading, time

from service import add_recording, attempt, call, fill_memory, pulse, send, start, to_erase

statuses = []
silence = threading.Event()


def renew(path, until):
    for n in itertools.count():
        renewal = {"pulses": [], "is_finished": False}
        statuses.append(attempt("machine", "POST", path, renewal, key=f"{path}-{n}")[0])
        if until.wait(1):
            return


def claim(name, size):
    assert add_recording(name, size) == 201
    job = call("machine", "POST", "/claims", {"max_trials": 1000}, 201)
    return f"/recordings/{name}/claims/{job['id']}/report"


def claims_on(name):
    return len(call("machine", "GET", f"/recordings/{name}")["claims"])


server = start(STET_MEMORY=os.environ.get("MEMORY", "256M"), DISK_BYTES="10000", CLAIM_SECONDS="5")
try:
    # The store refuses a new key when memory is short, once its caller has a thousand.
    for n in range(1000):
        call("machine", "POST", "/claims", {"max_trials": 1000}, 204, key=f"poll-{n}")
    path, large_path = claim("a", 8000), claim("large", 1)
    full = threading.Event()
    threading.Thread(target=renew, args=[path, silence], daemon=True).start()
    threading.Thread(target=renew, args=[large_path, full], daemon=True).start()

    lone = [pulse(1000 * n, 1, 5, 9) for n in range(50000)]
    assert send("large", lone[:45000])
    fill_memory(lone, size=1)
    full.set()
    burst = {"pulses": [pulse(1000, 17, 400, 40)], "is_finished": False}
    call("machine", "POST", path, burst, 507, key="burst")

    # These need so much memory that the service may stop them partway, with 503.
    large = {"pulses": lone[45000:], "is_finished": False}
    for _ in range(8):
        assert attempt("machine", "POST", large_path, large)[0] in (503, 507)
        time.sleep(1)
    assert "a" not in to_erase(8000) and claims_on("large") == 1
    assert set(statuses) <= {200, 503, 507} and statuses[-1] == 507, statuses

    silence.set()
    time.sleep(10)
    assert "a" in to_erase(8000) and claims_on("large") == 0
finally:
    server.kill()
