#!/usr/bin/env python3
"""Stops the server's process for longer than a claim lasts."""
import signal, time

from service import Server, pulse, record_and_claim, report, to_erase

with Server(DISK_BYTES="1000", CLAIM_SECONDS="5") as server:
    job = record_and_claim("reported", 500)
    record_and_claim("silent", 500)
    server.process.send_signal(signal.SIGSTOP)
    time.sleep(8)
    server.process.send_signal(signal.SIGCONT)

    time.sleep(2)
    assert to_erase(500) == []
    report(job, [pulse(1000, 17, 400, 40)], is_finished=True)
    time.sleep(8)
    assert to_erase(500) == ["silent"]
