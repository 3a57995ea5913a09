#!/usr/bin/env python3
"""Whatever their shape, a server has to see through every tender that it accepts.

Each round opens tenders on a small server until one is refused. Only then does it give them all that
they can hold, so the server must have allowed for that from the start.
"""
import os
import random
import time
from concurrent.futures import ProcessPoolExecutor

from service import (
    CARRIERS, INTERVALS, PASSWORD, TIERS, Server, call, enter, in_parallel, join, listed, send, terms, wait_for,
)

# The least and most samples, and the choices of max_carriers.
SHAPES = [(1, INTERVALS, [2]), (8193, INTERVALS, [3]), (100, 200, [3, 4]), (1, 20, [2, 3, 4])]


def make_tariff(rng):
    """Any one carrier can carry the peak, so the ranking has every combination."""
    return {
        "capacity_mbps": 20,
        "commit_mbps": 0,
        "unbilled_percent": rng.randrange(5, 25),
        "tiers": [{"from_mbps": i, "price_per_mbps": rng.randrange(1, 9)} for i in range(TIERS)],
    }


def fill_with_tenders(rng, shape, deadline):
    """Returns each buyer's token, and its tenders."""
    least, most, sizes = shape
    opened = {}
    for number in range(10):
        buyer = join(f"buyer{number}".ljust(64, "x"))
        opened[buyer] = []
        for _ in range(100):
            traffic = rng.choices(range(21), k=rng.randint(least, most))
            body = terms(traffic, deadline, rng.choice(sizes)) | {"title": "\U0001f4c8" * 200}
            status, reply = send(buyer, "POST", "/tenders", body)
            if status == 507:
                return opened
            assert status == 201, f"a new tender got {status}: {reply}"
            opened[buyer].append(f"/tenders/{reply['id']}")
    return opened


def play(number):
    port = int(os.environ["PORT"]) + number
    os.environ.update(PORT=str(port), URL=f"http://127.0.0.1:{port}")
    rng = random.Random(number)
    tariffs = {f"carrier{i}".ljust(64, "x"): make_tariff(rng) for i in range(CARRIERS)}
    with Server(STET_MEMORY="64M", DATA=f"data{number}") as server:
        tokens = {name: join(name) for name in tariffs}
        deadline = time.time() + 40
        opened = fill_with_tenders(rng, SHAPES[number], deadline)
        tenders = [(buyer, path) for buyer, paths in opened.items() for path in paths]
        assert tenders, "no tender was accepted"

        in_parallel(lambda it: enter(*it, tariffs, tokens), tenders)
        print(f"{SHAPES[number]}: {len(tenders)} tenders, sealed with {deadline - time.time():.0f} s to spare")
        for buyer, path in tenders:
            wait_for(buyer, path, "ranked", deadline + 120)

        def rankings():
            return [call(buyer, "GET", f"{path}/combinations?limit=5") for buyer, path in tenders]

        before = rankings()
        server.stop()
        server.start()
        assert {buyer: listed(buyer) for buyer in opened} == {it: set(opened[it]) for it in opened}
        assert rankings() == before

        # It still has room for a login, and for a whole tender in place of one that's deleted.
        buyer = call(None, "POST", "/login", {"name": "buyer0".ljust(64, "x"), "password": PASSWORD})["token"]
        path = tenders[0][1]
        body = terms(call(buyer, "GET", f"{path}/traffic")["traffic_mbps"], time.time() + 3600,
                     call(buyer, "GET", path)["max_carriers"])
        call(buyer, "DELETE", path)
        enter(buyer, f"/tenders/{call(buyer, 'POST', '/tenders', body)['id']}", tariffs, tokens)
        server.stop()


if __name__ == "__main__":
    with ProcessPoolExecutor(len(SHAPES), max_tasks_per_child=1) as pool:
        list(pool.map(play, range(len(SHAPES))))
