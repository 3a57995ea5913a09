#!/usr/bin/env python3
"""Whatever their shape, a server has to see through every tender that it accepts.

Each round opens tenders on a small server until one is refused. Only then does it give them all that
they can hold, so the server must have allowed for that from the start.
"""
import os
import random
import time
from concurrent.futures import ProcessPoolExecutor

from service import (
    CARRIERS, INTERVALS, QUOTA, TIERS, Server, call, enter, in_parallel, join, listed, log_in, open_until_full,
    terms, wait_for,
)

# The least and most samples, and the choices of max_carriers.
SHAPES = [(1, INTERVALS, [2]), (8193, INTERVALS, [3]), (100, 200, [3, 4]), (1, 20, [2, 3, 4])]


def make_tiny_tariff(rng):
    """Any one carrier can carry the peak, so the ranking has every combination."""
    return {
        "capacity_mbps": 20,
        "commit_mbps": 0,
        "unbilled_percent": rng.randrange(5, 25),
        "tiers": [{"from_mbps": i, "price_per_mbps": rng.randrange(1, 9)} for i in range(TIERS)],
    }


def longest_name(name):
    return name.ljust(64, "x")


def drawn_bodies(rng, shape, deadline):
    least, most, sizes = shape
    while True:
        traffic = rng.choices(range(21), k=rng.randint(least, most))
        yield terms(traffic, deadline, rng.choice(sizes)) | {"title": "\U0001f4c8" * 200}


def play(number):
    port = int(os.environ["PORT"]) + number
    os.environ.update(PORT=str(port), URL=f"http://127.0.0.1:{port}")
    rng = random.Random(number)
    tariffs = {longest_name(f"carrier{i}"): make_tiny_tariff(rng) for i in range(CARRIERS)}
    with Server(STET_MEMORY="64M", DATA=f"data{number}") as server:
        tokens = {name: join(name) for name in tariffs}
        deadline = time.time() + 40
        bodies, opened = drawn_bodies(rng, SHAPES[number], deadline), {}
        for i in range(10):
            buyer = join(longest_name(f"buyer{i}"))
            opened[buyer] = open_until_full(buyer, bodies)
            if len(opened[buyer]) < QUOTA:
                break
        tenders = [(buyer, path) for buyer, paths in opened.items() for path in paths]
        assert tenders, "no tender was accepted"

        in_parallel(lambda it: enter(*it, tariffs, tokens), tenders)
        print(f"{SHAPES[number]}: {len(tenders)} tenders, sealed with {deadline - time.time():.0f} s to spare")
        for buyer, path in tenders:
            wait_for(buyer, path, "ranked", deadline + 120)

        def rankings():
            return [call(buyer, "GET", f"{path}/combinations?limit=5") for buyer, path in tenders]

        before = rankings()
        server.stop()
        server.start()
        assert {buyer: listed(buyer) for buyer in opened} == {it: set(opened[it]) for it in opened}
        assert rankings() == before

        # It still has room for a login, and for a whole tender in place of one that's deleted.
        buyer = log_in(longest_name("buyer0"))
        path = tenders[0][1]
        body = terms(call(buyer, "GET", f"{path}/traffic")["traffic_mbps"], time.time() + 3600,
                     call(buyer, "GET", path)["max_carriers"])
        call(buyer, "DELETE", path)
        enter(buyer, f"/tenders/{call(buyer, 'POST', '/tenders', body)['id']}", tariffs, tokens)
        server.stop()


if __name__ == "__main__":
    with ProcessPoolExecutor(len(SHAPES), max_tasks_per_child=1) as pool:
        list(pool.map(play, range(len(SHAPES))))
