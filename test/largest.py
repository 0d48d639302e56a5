#!/usr/bin/env python3
"""Sends the built server its largest requests, and checks that they survive a kill."""
import concurrent.futures, os

from service import call, start

RECORDINGS = int(os.environ.get("RECORDINGS", 5000))
TERABYTE = 10**12


def record(name, size):
    body = {"name": name, "bytes": size, "trials": {"from": 0, "to": 10**9}}
    call("recorder", "POST", "/recordings", body, 201)


def report(job, pulses, is_finished=False, **expected):
    path = f"/recordings/{job['recording']}/claims/{job['id']}/report"
    call("machine", "POST", path, {"pulses": pulses, "is_finished": is_finished}, **expected)


def hand_in(name, pulses, **expected):
    return call("machine", "POST", f"/recordings/{name}/pulses", {"pulses": pulses}, **expected)


def pulses(first, count, beams, time_ms=10**12):
    return [
        {"time_ms": time_ms, "beam": 65535 - n % beams, "trial": 10**9 - 1 - n, "snr": 100 / 7}
        for n in range(first, first + count)
    ]


def eighth_beam(count, time_ms):
    """One more beam at every tenth trial, which makes interference of the other seven."""
    return [
        {"time_ms": time_ms, "beam": 65528, "trial": 10**9 - 1 - n * 10, "snr": 100 / 7}
        for n in range(count)
    ]


def storm(name, is_trimmed):
    """The most claims and pulses, where one report turns all of them into interference, twice."""
    record(name, TERABYTE)
    small = [call("machine", "POST", "/claims", {"max_trials": 1}, 201) for _ in range(255)]
    job = call("machine", "POST", "/claims", {"max_trials": 10**9}, 201)
    report(job, pulses(0, 5001, 7), status=400)
    for time_ms in (10**12, 10**12 - 1000):
        for first in range(0, 49999, 5000):
            label = "a full report" if first == 40000 else None
            report(job, pulses(first, min(5000, 49999 - first), 7, time_ms), label=label)
        assert call("astronomer", "GET", f"/recordings/{name}")["protecting_candidates"] == 49999
        assert len(call("astronomer", "GET", "/candidates?limit=200")["items"]) == 200
        report(job, eighth_beam(5000, time_ms), label="dismissing 54,999 pulses")

    events = call("astronomer", "GET", f"/recordings/{name}/events", label="listing two storms")
    assert [event["pulses"] for event in events["items"]] == [54999, 50000]
    if is_trimmed:
        report(job, eighth_beam(5001, time_ms)[-1:], label="forgetting the weakest")
    for each in small + [job]:
        report(each, [], is_finished=True)
    assert call("astronomer", "GET", f"/recordings/{name}")["standing"] == "fully_searched"


def unclaimed_storm(name):
    """The same storms with no claim, and then more pulses after the release and the erasure."""
    record(name, 1)
    hand_in(name, pulses(0, 5001, 7), status=400)
    for time_ms in (10**12, 10**12 - 1000):
        for first in range(0, 49999, 5000):
            found = pulses(first, min(5000, 49999 - first), 7, time_ms)
            label = "handing in a full list" if first == 40000 else None
            assert hand_in(name, found, label=label)["saved"] == len(found)
        label = "handing in what dismisses 54,999 pulses"
        assert hand_in(name, eighth_beam(5000, time_ms), label=label)["saved"] == 5000

    assert call("recorder", "POST", "/disk/room", {"bytes": 1000 * TERABYTE})["erase"] == [name]
    late = hand_in(name, pulses(0, 5000, 7, 0), status=409, label="refusing a late list")
    assert late["error"] == "released"
    call("recorder", "PUT", f"/deletions/{name}/erased", status=204)
    assert hand_in(name, pulses(0, 5000, 8, 0))["saved"] == 5000
    assert call("astronomer", "GET", f"/recordings/{name}/candidates")["items"] == []


def unclaimed_to_the_limit(name):
    """50,000 pulses with no claim, after which only repeats are taken."""
    record(name, 1)
    found = [{"time_ms": 10 * n, "beam": 1, "trial": 500, "snr": 9} for n in range(50000)]
    for at in range(0, len(found), 5000):
        label = "handing in the last of 50,000" if at == 45000 else None
        assert hand_in(name, found[at : at + 5000], label=label)["saved"] == 5000
    extra = {"time_ms": 5, "beam": 2, "trial": 500, "snr": 9}
    assert hand_in(name, [extra], status=409)["error"] == "too_many_pulses"
    assert hand_in(name, found[:1])["saved"] == 0


def fill(name, places, first=()):
    """Searches a whole recording, and finds a pulse at each time, beam and trial."""
    record(name, 1)
    job = call("machine", "POST", "/claims", {"max_trials": 10**9}, 201)
    report(job, list(first))
    found = [{"time_ms": ms, "beam": beam, "trial": trial, "snr": 9} for ms, beam, trial in places]
    for at in range(0, len(found), 5000):
        report(job, found[at : at + 5000], is_finished=at + 5000 >= len(found))


def judge(event, verdict, label):
    body = {"verdict": verdict, "ends_follow_up": True}
    return call("astronomer", "PUT", f"/events/{event['id']}/verdict", body, label=label)


def one_large_event():
    """50,000 pulses at one time are one event, beside interference, and take one verdict."""
    noise = [{"time_ms": 1000, "beam": beam, "trial": 0, "snr": 8} for beam in range(20, 28)]
    fill("large", [(1000, beam, trial) for beam in range(5) for trial in range(100, 10100)], noise)
    [event] = call("astronomer", "GET", "/events", label="listing one large event")["items"]
    peak = event["peak"]["pulse"]
    assert (event["pulses"], peak["beam"], peak["trial"]) == (50000, 0, 100)
    assert len(call("astronomer", "GET", f"/events/{event['id']}/candidates")["items"]) == 50
    everything = {"bytes": 1000 * TERABYTE}
    assert call("recorder", "POST", "/disk/room", everything)["erase"] == []
    assert judge(event, "rejected", "rejecting 50,000 pulses")["pulses"] == 50000
    assert call("recorder", "POST", "/disk/room", everything)["erase"] == ["large"]
    call("recorder", "PUT", "/deletions/large/erased", status=204)


def many_events():
    """50,000 events at one time, and one that's in 50,000 beams."""
    fill("lone", [(1000, n % 36, n * 51) for n in range(50000)])
    fill("wide", [(n * 50, n, 0) for n in range(50000)])
    page = call("astronomer", "GET", "/events?limit=200", label="listing 50,001 events")
    assert [event["pulses"] for event in page["items"]] == [50000] + [1] * 199
    assert len(page["items"][0]["beams"]) == 50000
    assert len(call("astronomer", "GET", f"/events?from={page['next']}")["items"]) == 50
    assert len(call("astronomer", "GET", "/recordings/lone/events?limit=200")["items"]) == 200
    assert judge(page["items"][1], "rejected", "rejecting one of 50,000 events")["pulses"] == 1


def record_and_claim(name):
    record(name, 1)
    call("machine", "POST", "/claims", {"max_trials": 10**9}, 201)


def patchwork(name, claims):
    """A lone machine gives back every other claim, and each of those leaves a gap."""
    record(name, 1)
    for n in range(claims):
        label = f"a claim after {n // 2:,} gaps" if n == claims - 2 else None
        job = call("machine", "POST", "/claims", {"max_trials": 1}, 201, label)
        assert job["trials"]["from"] == n
        if n % 2:
            report(job, [], is_finished=True)
        else:
            call("machine", "DELETE", f"/recordings/{name}/claims/{job['id']}", status=204)
    shown = call("astronomer", "GET", f"/recordings/{name}")
    assert len(shown["trials"]["searched"]) == claims // 2


server = start()
try:
    one_large_event()
    unclaimed_storm("u" * 100)
    name = "s" * 100
    storm(name, is_trimmed=False)
    storm("t" * 100, is_trimmed=True)
    with concurrent.futures.ThreadPoolExecutor(16) as pool:
        list(pool.map(lambda n: record(f"{n:0100}", 10**9), range(RECORDINGS)))
    room = call("recorder", "POST", "/disk/room", {"bytes": 1000 * TERABYTE}, label="releasing all")
    assert len(room["erase"]) == RECORDINGS + 2 and room["short_bytes"] == 0
    call("recorder", "PUT", f"/deletions/{name}/erased", status=204, label="forgetting the pulses")

    server.kill()
    server.wait()
    server = start()
    assert call("astronomer", "GET", f"/deletions/{0:0100}")["lost"] == [{"from": 0, "to": 10**9}]
    assert call("astronomer", "GET", f"/recordings/{name}/candidates")["items"] == []
    assert call("astronomer", "GET", "/disk")["released"] == RECORDINGS * 10**9 + TERABYTE

    # A start gives every one of these claims more time, and saves that.
    with concurrent.futures.ThreadPoolExecutor(16) as pool:
        list(pool.map(lambda n: record_and_claim(f"held{n}"), range(RECORDINGS // 5)))
    expiries = []
    for seconds in (3600, 600):
        server.kill()
        server.wait()
        server = start(CLAIM_SECONDS=str(seconds))
        shown = [call("astronomer", "GET", f"/recordings/held{n}") for n in range(RECORDINGS // 5)]
        expiries += [each["claims"][0]["expires_at"] for each in shown]
    assert len(set(expiries)) == 1

    many_events()
    patchwork("patchy", 1000)
    unclaimed_to_the_limit("unclaimed")
    server.terminate()
    assert server.wait(30) == 0
finally:
    server.kill()
