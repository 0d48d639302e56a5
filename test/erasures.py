#!/usr/bin/env python3
"""Erases recordings whose interference has filled the memory, which a scene can't do.

MEMORY=512M runs it at twice the size, which takes about a minute.
"""
import os, time

from service import add_recording, call, fill_memory, pulse, send, start, to_erase

SETTINGS = {"STET_MEMORY": os.environ.get("MEMORY", "256M"), "DISK_BYTES": "100000"}
INTERFERENCE = [pulse(100 * (n // 8), n % 8, 5, 9) for n in range(50000)]

server = start(**SETTINGS)
try:
    fill_memory(INTERFERENCE, size=10)
    for name in to_erase(100000):
        call("recorder", "PUT", f"/deletions/{name}/erased", status=204, label="an erasure")
    disk = call("recorder", "GET", "/disk")
    assert (disk["free"], disk["released"]) == (100000, 0)

    server.kill()
    server.wait()
    server = start(**SETTINGS)
    deadline = time.monotonic() + 180
    while call("astronomer", "GET", "/candidates?status=interference")["items"]:
        assert time.monotonic() < deadline
        time.sleep(0.5)
    assert add_recording("new", 10) == 201 and send("new", INTERFERENCE)
finally:
    server.kill()
