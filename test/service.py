"""Starts and calls the built server, for the scripts in this folder."""
import http.client, itertools, json, os, subprocess, threading, time

PORT = int(os.environ["PORT"])
connections = threading.local()


def token(caller):
    return f"the-long-test-token-of-a-{caller}"


def start(**settings):
    tokens = {f"{r.upper()}_TOKENS": f"x:{token(r)}" for r in ("machine", "recorder", "astronomer")}
    tokens["MACHINE_TOKENS"] += f",y:{token('other-machine')}"
    with open("server.log", "a") as log:
        server = subprocess.Popen(
            [os.environ["PROGRAM"]],
            env={**os.environ, **tokens, "DISK_BYTES": "1PB", **settings},
            stdout=subprocess.PIPE,
            stderr=log,
        )
    assert server.stdout.readline(), "the server didn't start"
    connections.own = None
    return server


def attempt(caller, method, path, body=None, key=None, label=None):
    """Returns the reply's status and its JSON."""
    if getattr(connections, "own", None) is None:
        connections.own = http.client.HTTPConnection("127.0.0.1", PORT, timeout=60)
    headers = {"authorization": f"Bearer {token(caller)}", "content-type": "application/json"}
    if key:
        headers["idempotency-key"] = key
    began = time.monotonic()
    connections.own.request(method, path, None if body is None else json.dumps(body), headers)
    reply = connections.own.getresponse()
    text = reply.read()
    took = time.monotonic() - began
    if label:
        print(f"{label}: {took:.3f} s")
    assert took < 10, (method, path, took)  # a few seconds, with room for a slow machine
    return reply.status, json.loads(text) if text else None


def call(caller, method, path, body=None, status=200, label=None, key=None):
    answer = attempt(caller, method, path, body, key, label)
    assert answer[0] == status, (method, path, str(answer)[:300])
    return answer[1]


def add_recording(name, size, trials=1000):
    body = {"name": name, "bytes": size, "trials": {"from": 0, "to": trials}}
    return attempt("recorder", "POST", "/recordings", body)[0]


def pulse(time_ms, beam, trial, snr):
    return {"time_ms": time_ms, "beam": beam, "trial": trial, "snr": snr}


def send(name, pulses):
    """Sends pulses from the other machine, and returns False if there is no room for a list."""
    for at in range(0, len(pulses), 5000):
        body = {"pulses": pulses[at : at + 5000]}
        for _ in range(4):
            status, reply = attempt("other-machine", "POST", f"/recordings/{name}/pulses", body)
            if status == 200:
                break
            assert status in (503, 507), (status, reply)  # 503 is "low on memory"
            time.sleep(0.5)
        else:
            return False
        assert reply["saved"] == len(body["pulses"])
    return True


def fill_memory(pulses, size):
    """Sends the pulses to one new recording after another, until the service takes no more."""
    names = (f"r{n}" for n in itertools.count())
    for batch in (pulses, pulses[:1000]):  # Large requests are stopped before it's quite full.
        for name in names:
            if add_recording(name, size) != 201 or not send(name, batch):
                break
    print(f"memory was full at {name}")


def to_erase(size):
    return call("recorder", "POST", "/disk/room", {"bytes": size})["erase"]


def judge_all(name, pulses, verdict):
    """Sends the pulses, and gives the verdict after each 50,000, which have to be one event."""
    for at in range(0, len(pulses), 50000):
        assert send(name, pulses[at : at + 50000])
        [event] = call("astronomer", "GET", "/events")["items"]
        call("astronomer", "PUT", f"/events/{event['id']}/verdict", {"verdict": verdict})
