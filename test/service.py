"""Starts and calls the built server, for the scripts in this folder and in slow/.

As in src/scenes.tests, a helper whose name begins with try_ returns the reply unchecked. The others
check it. Their `options` are `try_call`'s `key` and `label`.
"""
import http.client, itertools, json, os, subprocess, threading, time

PORT = int(os.environ["PORT"])
LIST_SIZE = 5000  # the most pulses in one request
connections = threading.local()


def token(caller):
    return f"the-long-test-token-of-a-{caller}"


class Server:
    """Runs the built server with these settings, until the end of a `with` block."""

    def __init__(self, **settings):
        tokens = {f"{r.upper()}_TOKENS": f"x:{token(r)}" for r in ("machine", "recorder", "astronomer")}
        tokens["MACHINE_TOKENS"] += f",y:{token('other-machine')}"
        self.env = {**os.environ, **tokens, "DISK_BYTES": "1PB", **settings}

    def __enter__(self):
        self.start()
        return self

    def __exit__(self, *failure):
        self.kill()

    def start(self, **settings):
        with open("server.log", "a") as log:
            self.process = subprocess.Popen(
                [os.environ["PROGRAM"]],
                env={**self.env, **settings},
                stdout=subprocess.PIPE,
                stderr=log,
            )
        assert self.process.stdout.readline(), "the server didn't start"
        connections.own = None

    def kill(self):
        self.process.kill()
        self.process.wait()

    def restart(self, **settings):
        """Kills the server, and starts it on the same data. The settings are for this start alone."""
        self.kill()
        self.start(**settings)


def try_call(caller, method, path, body=None, key=None, label=None):
    """Returns the reply's status and its JSON. With a label, it prints how long that took."""
    if getattr(connections, "own", None) is None:
        connections.own = http.client.HTTPConnection("127.0.0.1", PORT, timeout=60)
    headers = {"authorization": f"Bearer {token(caller)}", "content-type": "application/json"}
    if key:
        headers["idempotency-key"] = key
    began = time.monotonic()
    connections.own.request(method, path, None if body is None else json.dumps(body), headers)
    reply = connections.own.getresponse()
    text = reply.read()
    took = time.monotonic() - began
    if label:
        print(f"{label}: {took:.3f} s")
    assert took < 10, (method, path, took)  # a few seconds, with room for a slow machine
    return reply.status, json.loads(text) if text else None


def checked(answer, status):
    assert answer[0] == status, (status, str(answer)[:300])
    return answer[1]


def call(caller, method, path, body=None, status=200, **options):
    return checked(try_call(caller, method, path, body, **options), status)


def get(path, **options):
    return call("astronomer", "GET", path, **options)


def try_recording(name, size, trials=1000):
    body = {"name": name, "bytes": size, "trials": {"from": 0, "to": trials}}
    return try_call("recorder", "POST", "/recordings", body)


def record(name, size, trials=1000):
    checked(try_recording(name, size, trials), 201)


def take_job(max_trials=1000, status=201, **options):
    return call("machine", "POST", "/claims", {"max_trials": max_trials}, status, **options)


def record_and_claim(name, size, trials=1000):
    """Adds a recording and claims all of it. That fails if the queue offers another first."""
    record(name, size, trials)
    job = take_job(trials)
    assert job["recording"] == name, job
    return job


def claim_path(job):
    return f"/recordings/{job['recording']}/claims/{job['id']}"


def try_report(job, pulses, is_finished=False, **options):
    body = {"pulses": pulses, "is_finished": is_finished}
    return try_call("machine", "POST", f"{claim_path(job)}/report", body, **options)


def report(job, pulses, is_finished=False, status=200, **options):
    return checked(try_report(job, pulses, is_finished, **options), status)


def give_back(job):
    call("machine", "DELETE", claim_path(job), status=204)


def pulse(time_ms, beam, trial, snr):
    return {"time_ms": time_ms, "beam": beam, "trial": trial, "snr": snr}


def in_lists(pulses):
    return [pulses[at : at + LIST_SIZE] for at in range(0, len(pulses), LIST_SIZE)]


def try_send(name, pulses, caller="machine", **options):
    return try_call(caller, "POST", f"/recordings/{name}/pulses", {"pulses": pulses}, **options)


def send(name, pulses, status=200, **options):
    """Sends one list of pulses by the route that needs no claim."""
    return checked(try_send(name, pulses, **options), status)


def send_while_room(name, pulses):
    """Sends new pulses from the other machine, and returns False if there is no room for a list."""
    for each in in_lists(pulses):
        for _ in range(4):
            status, reply = try_send(name, each, "other-machine")
            if status == 200:
                break
            assert status in (503, 507), (status, reply)  # 503 is "low on memory"
            time.sleep(0.5)
        else:
            return False
        assert reply["saved"] == len(each)
    return True


def fill_memory(pulses, size):
    """Sends the pulses to one new recording after another, until the service takes no more."""
    names = (f"r{n}" for n in itertools.count())
    for batch in (pulses, pulses[:1000]):  # Large requests are stopped before it's quite full.
        for name in names:
            if try_recording(name, size)[0] != 201 or not send_while_room(name, batch):
                break
    print(f"memory was full at {name}")


def ask_room(size, **options):
    return call("recorder", "POST", "/disk/room", {"bytes": size}, **options)


def to_erase(size):
    return ask_room(size)["erase"]


def erase(name, **options):
    call("recorder", "PUT", f"/deletions/{name}/erased", status=204, **options)


def wait_until_forgotten(path, seconds):
    """Waits for a list of candidates to empty. An erasure may answer before it has forgotten all."""
    deadline = time.monotonic() + seconds
    while get(path)["items"]:
        assert time.monotonic() < deadline, path
        time.sleep(0.5)


def judge(event, verdict, ends_follow_up=False, **options):
    body = {"verdict": verdict, "ends_follow_up": ends_follow_up}
    return call("astronomer", "PUT", f"/events/{event['id']}/verdict", body, **options)


def judge_all(name, pulses, verdict):
    """Sends the pulses, and gives the verdict after each 50,000, which have to be one event."""
    for at in range(0, len(pulses), 50000):
        assert send_while_room(name, pulses[at : at + 50000])
        [event] = get("/events")["items"]
        judge(event, verdict)
