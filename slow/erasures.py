#!/usr/bin/env python3
"""Erases recordings whose interference has filled the memory, which a scene can't do.

MEMORY=512M runs it at twice the size.
"""
import os

from service import (
    Server, erase, fill_memory, get, pulse, record, send_while_room, to_erase, wait_until_forgotten,
)

INTERFERENCE = [pulse(100 * (n // 8), n % 8, 5, 9) for n in range(50000)]

with Server(STET_MEMORY=os.environ.get("MEMORY", "256M"), DISK_BYTES="100000") as server:
    fill_memory(INTERFERENCE, size=10)
    for name in to_erase(100000):
        erase(name, label="an erasure")
    disk = get("/disk")
    assert (disk["free"], disk["released"]) == (100000, 0)

    server.restart()
    wait_until_forgotten("/candidates?status=interference", seconds=180)
    record("new", 10)
    assert send_while_room("new", INTERFERENCE)
