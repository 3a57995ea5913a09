#!/usr/bin/env python3
"""Nobody waits for the ranking of a tender that has been deleted."""
import itertools
import random
import time

from service import (
    CARRIERS, README_TARIFFS, README_TOTALS, README_TRAFFIC, Server, call, enter, join, make_tariff,
    make_traffic, open_tender, totals, wait_for,
)

rng = random.Random(1)
TRAFFIC = make_traffic(rng)
TARIFFS = {f"carrier{i}": make_tariff(rng) for i in range(CARRIERS)}
numbers = itertools.count()


def new_buyer():
    return join(f"buyer{next(numbers)}")


def open_largest(buyer, deadline, tokens):
    path = open_tender(buyer, TRAFFIC, deadline, max_carriers=4)
    enter(buyer, path, TARIFFS, tokens)
    return path


def check_no_wait(buyer, tokens):
    deadline = time.time() + 1
    path = open_tender(buyer, README_TRAFFIC, deadline)
    enter(buyer, path, README_TARIFFS, tokens)
    wait_for(buyer, path, "ranked", deadline + 3)
    assert totals(buyer, path) == README_TOTALS


def check_deleting_during_ranking(tokens, deletes_accounts):
    buyers, deadline = [new_buyer(), new_buyer()], time.time() + 3
    tenders = [(buyer, open_largest(buyer, deadline, tokens)) for buyer in buyers]
    for buyer, path in tenders:
        wait_for(buyer, path, "replaying", deadline + 10)
    time.sleep(0.5)
    for buyer, path in tenders:
        call(buyer, "DELETE", "/me" if deletes_accounts else path)
    check_no_wait(tokens["cdn"], tokens)


def main():
    with Server() as server:
        tokens = {name: join(name) for name in ["cdn", *README_TARIFFS, *TARIFFS]}
        for deletes_accounts in [False, True]:
            check_deleting_during_ranking(tokens, deletes_accounts)
        server.stop()


main()
