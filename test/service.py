"""Starts and calls the built server, for the scripts beside this file.

They need the program's path in PROGRAM, a free port in PORT and that port's address in URL.
"""
import itertools
import json
import math
import os
import subprocess
import time
import urllib.error
import urllib.request
from concurrent.futures import ThreadPoolExecutor
from datetime import datetime, timezone
from decimal import Decimal

INTERVALS, CARRIERS, TIERS, PEAK = 8928, 16, 10, 1_000_000_000
QUOTA = 100  # A buyer's tenders.
PASSWORD = "a long password"
DAY = 86_400

README_TRAFFIC = [100, 900, 40, 1000]
README_TARIFFS = {
    "north": {"capacity_mbps": 1000, "commit_mbps": 10, "unbilled_percent": 25,
              "tiers": [{"from_mbps": 0, "price_per_mbps": 2}]},
    "south": {"capacity_mbps": 1000, "commit_mbps": 0, "unbilled_percent": 25,
              "tiers": [{"from_mbps": 0, "price_per_mbps": 0.5}, {"from_mbps": 45, "price_per_mbps": 0.085}]},
}
README_TOTALS = ["46.33", "95.18", "1800.00"]


class Server:
    """Runs the program with these settings for as long as a `with` block does."""

    def __init__(self, **settings):
        self.settings = settings

    def __enter__(self):
        self.start()
        return self

    def __exit__(self, *_):
        self.kill()

    def start(self):
        environment = os.environ | self.settings
        self.process = subprocess.Popen([os.environ["PROGRAM"]], stdout=subprocess.PIPE, env=environment)
        assert self.process.stdout.readline(), "the server didn't start"

    def stop(self):
        self.process.terminate()
        assert self.process.wait(20) == 0, "the server didn't stop cleanly"

    def kill(self):
        self.process.kill()
        self.process.wait()


def send(token, method, path, body=None):
    """Returns the reply's status and its JSON. A body that's bytes is sent as it is."""
    headers = {"content-type": "application/json"}
    if token:
        headers["authorization"] = f"Bearer {token}"
    data = body if body is None or isinstance(body, bytes) else json.dumps(body, indent=4).encode()
    request = urllib.request.Request(os.environ["URL"] + path, data, headers, method=method)
    try:
        reply = urllib.request.urlopen(request, timeout=60)
    except urllib.error.HTTPError as refusal:
        reply = refusal
    with reply:
        return reply.status, json.loads(reply.read() or "null", parse_float=Decimal)


def call(token, method, path, body=None):
    status, reply = send(token, method, path, body)
    assert status < 300, f"{method} {path} got {status}: {reply}"
    return reply


def join(name):
    return call(None, "POST", "/join", {"name": name, "password": PASSWORD})["token"]


def log_in(name):
    return call(None, "POST", "/login", {"name": name, "password": PASSWORD})["token"]


def terms(traffic, deadline, max_carriers=3):
    """A tender's body. The deadline is in seconds, as `time.time` gives them."""
    closes_at = datetime.fromtimestamp(deadline, timezone.utc).isoformat()
    return {"title": "Transit", "closes_at": closes_at, "max_carriers": max_carriers, "traffic_mbps": traffic}


def filler(max_carriers=3):
    """The body of a full month of zeros that closes tomorrow. It's encoded once, to be sent many times."""
    return json.dumps(terms([0] * INTERVALS, time.time() + DAY, max_carriers)).encode()


def open_tender(buyer, traffic, deadline, max_carriers=3):
    """Returns its path."""
    return "/tenders/" + call(buyer, "POST", "/tenders", terms(traffic, deadline, max_carriers))["id"]


def enter(buyer, path, tariffs, tokens):
    """Invites each carrier that has a tariff here, and has it sealed."""
    for name, tariff in tariffs.items():
        call(buyer, "POST", f"{path}/carriers", {"name": name})
        call(tokens[name], "PUT", f"{path}/tariff", tariff)


def wait_for(buyer, path, status, until):
    while (shown := call(buyer, "GET", path)["status"]) != status:
        assert time.time() < until, f"the tender is still {shown}"
        time.sleep(0.05)


def totals(buyer, path):
    return [str(it["total"]) for it in call(buyer, "GET", f"{path}/combinations")["combinations"]]


def listed(buyer):
    return {f"/tenders/{it['id']}" for it in call(buyer, "GET", "/tenders")["tenders"]}


def fillers(max_carriers=3):
    return itertools.repeat(filler(max_carriers))


def open_until_full(buyer, bodies):
    """Opens a tender for each body, up to the buyer's quota or the first 507, and returns their paths."""
    paths = []
    for body in itertools.islice(bodies, QUOTA):
        status, reply = send(buyer, "POST", "/tenders", body)
        if status == 507:
            break
        assert status == 201, f"a new tender got {status}: {reply}"
        paths.append(f"/tenders/{reply['id']}")
    return paths


def in_parallel(work, items, workers=8):
    with ThreadPoolExecutor(workers) as pool:
        return list(pool.map(work, items))


def make_traffic(rng):
    shape = [
        1.2 + 0.6 * math.sin(at * math.tau / 288) + 0.2 * rng.random()
        + (2 * rng.random() if rng.random() < 0.03 else 0)
        for at in range(INTERVALS)
    ]
    top = max(shape)
    return [round(PEAK * value / top) for value in shape]


def make_tariff(rng):
    """Tight capacity and rising tiers make the search work hardest."""
    capacity = rng.randrange(PEAK // 4, PEAK * 2 // 5)
    price = rng.randrange(3000, 4000)
    return {
        "capacity_mbps": capacity,
        "commit_mbps": rng.randrange(capacity // 20),
        "unbilled_percent": rng.choice([5, 7.5, 10, 25]),
        "tiers": [
            {"from_mbps": i * capacity // TIERS, "price_per_mbps": (price + 137 * i) / 10_000}
            for i in range(TIERS)
        ],
    }


def make_roomy_tariff(rng):
    """It has every tier, and is in every combination, but is quick to steer."""
    return make_tariff(rng) | {"capacity_mbps": PEAK, "unbilled_percent": 0}
