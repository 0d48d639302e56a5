#!/usr/bin/env python3
"""Stops the server's process for longer than a claim lasts."""
import signal, time

from service import add_recording, call, pulse, start, to_erase

server = start(DISK_BYTES="1000", CLAIM_SECONDS="5")
try:
    jobs = []
    for name in ("reported", "silent"):
        assert add_recording(name, 500) == 201
        jobs.append(call("machine", "POST", "/claims", {"max_trials": 1000}, 201))
    server.send_signal(signal.SIGSTOP)
    time.sleep(8)
    server.send_signal(signal.SIGCONT)

    time.sleep(2)
    assert to_erase(500) == []
    burst = {"pulses": [pulse(1000, 17, 400, 40)], "is_finished": True}
    call("machine", "POST", f"/recordings/reported/claims/{jobs[0]['id']}/report", burst)
    time.sleep(8)
    assert to_erase(500) == ["silent"]
finally:
    server.kill()
