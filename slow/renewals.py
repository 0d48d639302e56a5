#!/usr/bin/env python3
"""Keeps a claim by reports that a service with full memory can't save.

MEMORY=512M runs it at twice the size.
"""
import itertools, os, threading, time

from service import (
    Server, fill_memory, get, pulse, record_and_claim, report, send_while_room, take_job, to_erase,
    try_report,
)

statuses = []
silence = threading.Event()


def renew(job, until):
    for n in itertools.count():
        statuses.append(try_report(job, [], key=f"{job['id']}-{n}")[0])
        if until.wait(1):
            return


def claims_on(name):
    return len(get(f"/recordings/{name}")["claims"])


with Server(STET_MEMORY=os.environ.get("MEMORY", "256M"), DISK_BYTES="10000", CLAIM_SECONDS="5"):
    # The store refuses a new key when memory is short, once its caller has a thousand.
    for n in range(1000):
        take_job(status=204, key=f"poll-{n}")
    job = record_and_claim("a", 8000)
    large_job = record_and_claim("large", 1)
    full = threading.Event()
    threading.Thread(target=renew, args=[job, silence], daemon=True).start()
    threading.Thread(target=renew, args=[large_job, full], daemon=True).start()

    lone = [pulse(1000 * n, 1, 5, 9) for n in range(50000)]
    assert send_while_room("large", lone[:45000])
    fill_memory(lone, size=1)
    full.set()
    report(job, [pulse(1000, 17, 400, 40)], status=507, key="burst")

    # These need so much memory that the service may stop them partway, with 503.
    for _ in range(8):
        assert try_report(large_job, lone[45000:])[0] in (503, 507)
        time.sleep(1)
    assert "a" not in to_erase(8000) and claims_on("large") == 1
    assert set(statuses) <= {200, 503, 507} and statuses[-1] == 507, statuses

    silence.set()
    time.sleep(10)
    assert "a" in to_erase(8000) and claims_on("large") == 0
