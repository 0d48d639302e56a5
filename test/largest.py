#!/usr/bin/env python3
"""Sends the built server its largest requests, and checks that they survive a kill."""
import concurrent.futures, os

from service import (
    Server, ask_room, erase, get, give_back, in_lists, judge, pulse, record, record_and_claim, report,
    send, take_job, to_erase, wait_until_forgotten,
)

RECORDINGS = int(os.environ.get("RECORDINGS", 5000))
TRIALS = 10**9
TERABYTE = 10**12
WHOLE_DISK = 1000 * TERABYTE
LAST_MS = 10**12


def crowd(count, beams, time_ms=LAST_MS):
    """Pulses at one time and neighboring trials, with the longest numbers that are allowed."""
    return [pulse(time_ms, 65535 - n % beams, TRIALS - 1 - n, 100 / 7) for n in range(count)]


def eighth_beam(count, time_ms):
    """One more beam at every tenth trial, which makes interference of a crowd's other seven."""
    return [pulse(time_ms, 65528, TRIALS - 1 - n * 10, 100 / 7) for n in range(count)]


def in_parallel(action, count):
    with concurrent.futures.ThreadPoolExecutor(16) as pool:
        list(pool.map(action, range(count)))


def search(name, places, first=()):
    """Searches a whole new recording, and finds a pulse at each time, beam and trial."""
    job = record_and_claim(name, 1, TRIALS)
    report(job, list(first))
    lists = in_lists([pulse(*place, 9) for place in places])
    for found in lists:
        report(job, found, is_finished=found is lists[-1])


def storm(name, is_trimmed):
    """The most claims and pulses, where one report turns all of them into interference, twice."""
    record(name, TERABYTE, TRIALS)
    small = [take_job(1) for _ in range(255)]
    job = take_job(TRIALS)
    report(job, crowd(5001, 7), status=400)
    for time_ms in (LAST_MS, LAST_MS - 1000):
        for at, found in enumerate(in_lists(crowd(49999, 7, time_ms))):
            report(job, found, label="a full report" if at == 8 else None)
        assert get(f"/recordings/{name}")["protecting_candidates"] == 49999
        assert len(get("/candidates?limit=200")["items"]) == 200
        report(job, eighth_beam(5000, time_ms), label="dismissing 54,999 pulses")

    events = get(f"/recordings/{name}/events", label="listing two storms")
    assert [event["pulses"] for event in events["items"]] == [54999, 50000]
    if is_trimmed:
        report(job, eighth_beam(5001, time_ms)[-1:], label="forgetting the weakest")
    for each in small + [job]:
        report(each, [], is_finished=True)
    assert get(f"/recordings/{name}")["standing"] == "fully_searched"


def one_large_event():
    """50,000 pulses at one time are one event, beside interference, and take one verdict."""
    noise = [pulse(1000, beam, 0, 8) for beam in range(20, 28)]
    search("large", [(1000, beam, trial) for beam in range(5) for trial in range(100, 10100)], noise)
    [event] = get("/events", label="listing one large event")["items"]
    peak = event["peak"]["pulse"]
    assert (event["pulses"], peak["beam"], peak["trial"]) == (50000, 0, 100)
    assert len(get(f"/events/{event['id']}/candidates")["items"]) == 50
    assert to_erase(WHOLE_DISK) == []
    rejected = judge(event, "rejected", ends_follow_up=True, label="rejecting 50,000 pulses")
    assert rejected["pulses"] == 50000
    assert to_erase(WHOLE_DISK) == ["large"]
    erase("large")


def storm_without_a_claim():
    """The same storms are sent, and then more pulses after the release and the erasure."""
    name = "u" * 100
    record(name, 1, TRIALS)
    send(name, crowd(5001, 7), status=400)
    for time_ms in (LAST_MS, LAST_MS - 1000):
        for at, found in enumerate(in_lists(crowd(49999, 7, time_ms))):
            label = "sending a full list" if at == 8 else None
            assert send(name, found, label=label)["saved"] == len(found)
        label = "sending what dismisses 54,999 pulses"
        assert send(name, eighth_beam(5000, time_ms), label=label)["saved"] == 5000

    assert to_erase(WHOLE_DISK) == [name]
    late = send(name, crowd(5000, 7, 0), status=409, label="refusing a late list")
    assert late["error"] == "released"
    erase(name)
    wait_until_forgotten(f"/recordings/{name}/candidates", seconds=30)
    assert send(name, crowd(5000, 8, 0))["saved"] == 5000
    assert get(f"/recordings/{name}/candidates")["items"] == []


def largest_release(server):
    """Two storms and thousands of other recordings are released at once, and that outlasts a kill."""
    erased = "s" * 100
    storm(erased, is_trimmed=False)
    storm("t" * 100, is_trimmed=True)
    in_parallel(lambda n: record(f"{n:0100}", 10**9, TRIALS), RECORDINGS)
    room = ask_room(WHOLE_DISK, label="releasing all")
    assert len(room["erase"]) == RECORDINGS + 2 and room["short_bytes"] == 0
    erase(erased, label="forgetting the pulses")
    wait_until_forgotten(f"/recordings/{erased}/candidates", seconds=30)

    server.restart()
    assert get(f"/deletions/{0:0100}")["lost"] == [{"from": 0, "to": TRIALS}]
    assert get(f"/recordings/{erased}/candidates")["items"] == []
    assert get("/disk")["released"] == RECORDINGS * 10**9 + TERABYTE


def many_claims(server):
    """A start gives every claim more time, and saves that, so a second can't take it back."""

    def add_work(n):
        record(f"held{n}", 1, TRIALS)
        take_job(TRIALS)  # This may get another thread's recording.

    count = RECORDINGS // 5
    in_parallel(add_work, count)
    expiries = set()
    for seconds in (3600, 600):
        server.restart(CLAIM_SECONDS=str(seconds))
        expiries |= {get(f"/recordings/held{n}")["claims"][0]["expires_at"] for n in range(count)}
    assert len(expiries) == 1


def many_events():
    """50,000 events at one time, and one that's in 50,000 beams."""
    search("lone", [(1000, n % 36, n * 51) for n in range(50000)])
    search("wide", [(n * 50, n, 0) for n in range(50000)])
    page = get("/events?limit=200", label="listing 50,001 events")
    assert [event["pulses"] for event in page["items"]] == [50000] + [1] * 199
    assert len(page["items"][0]["beams"]) == 50000
    assert len(get(f"/events?from={page['next']}")["items"]) == 50
    assert len(get("/recordings/lone/events?limit=200")["items"]) == 200
    label = "rejecting one of 50,000 events"
    assert judge(page["items"][1], "rejected", ends_follow_up=True, label=label)["pulses"] == 1


def many_gaps(claims=1000):
    """A lone machine gives back every other claim, and each of those leaves a gap."""
    record("patchy", 1, TRIALS)
    for n in range(claims):
        job = take_job(1, label=f"a claim after {n // 2:,} gaps" if n == claims - 2 else None)
        assert job["trials"]["from"] == n
        if n % 2:
            report(job, [], is_finished=True)
        else:
            give_back(job)
    assert len(get("/recordings/patchy")["trials"]["searched"]) == claims // 2


def sending_to_the_limit():
    """50,000 pulses with no claim, after which only repeats are taken."""
    name = "sent"
    record(name, 1, TRIALS)
    lone = [pulse(10 * n, 1, 500, 9) for n in range(50000)]
    for at, found in enumerate(in_lists(lone)):
        label = "sending the last of 50,000" if at == 9 else None
        assert send(name, found, label=label)["saved"] == 5000
    assert send(name, [pulse(5, 2, 500, 9)], status=409)["error"] == "too_many_pulses"
    assert send(name, lone[:1])["saved"] == 0


# The scenes share one service, so that the later ones, its starts and its shutdown have all of the
# earlier data to cope with. The comments say what that means for their order.
with Server() as server:
    # These ask for the whole disk, so they need it empty. Only the third doesn't leave it so.
    one_large_event()
    storm_without_a_claim()
    largest_release(server)

    # These need the queue to be empty, and leave it so. The second needs to be alone in having
    # unresolved events.
    many_claims(server)
    many_events()

    # These leave trials waiting, which the next claim would get. So the one that claims goes first.
    many_gaps()
    sending_to_the_limit()

    server.process.terminate()
    assert server.process.wait(30) == 0
