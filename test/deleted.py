#!/usr/bin/env python3
"""Nobody waits for the ranking of a tender that has been deleted."""
import itertools
import os
import random
import time

from service import (
    CARRIERS, README_TARIFFS, README_TOTALS, README_TRAFFIC, Server, call, enter, in_parallel, join,
    make_tariff, make_traffic, open_tender, send, terms, totals, wait_for,
)

rng = random.Random(1)
TRAFFIC = make_traffic(rng)
TARIFFS = {f"carrier{i}": make_tariff(rng) for i in range(CARRIERS)}
numbers = itertools.count()


def new_buyer():
    return join(f"buyer{next(numbers)}")


def open_largest(buyer, deadline, tokens):
    path = open_tender(buyer, TRAFFIC, deadline, max_carriers=4)
    enter(buyer, path, TARIFFS, tokens)
    return path


def check_no_wait(buyer, tokens):
    deadline = time.time() + 1
    path = open_tender(buyer, README_TRAFFIC, deadline)
    enter(buyer, path, README_TARIFFS, tokens)
    wait_for(buyer, path, "ranked", deadline + 3)
    assert totals(buyer, path) == README_TOTALS


def check_deleting_during_ranking(tokens, deletes_accounts):
    buyers, deadline = [new_buyer(), new_buyer()], time.time() + 3
    tenders = [(buyer, open_largest(buyer, deadline, tokens)) for buyer in buyers]
    for buyer, path in tenders:
        wait_for(buyer, path, "replaying", deadline + 10)
    time.sleep(0.5)
    for buyer, path in tenders:
        call(buyer, "DELETE", "/me" if deletes_accounts else path)
    check_no_wait(tokens["cdn"], tokens)


def cpu_seconds(server):
    with open(f"/proc/{server.process.pid}/stat") as stat:
        fields = stat.read().rsplit(")", 1)[1].split()
    return (int(fields[11]) + int(fields[12])) / os.sysconf("SC_CLK_TCK")


def check_work_stops(server, tokens):
    """However and whenever tenders are deleted, running or in line, the server soon has nothing to do."""
    buyers, deadline = [new_buyer() for _ in range(3)], time.time() + 3
    opened = {buyer: [open_largest(buyer, deadline, tokens) for _ in range(2)] for buyer in buyers}
    time.sleep(max(deadline - time.time(), 0))
    if rng.random() < 0.5:
        server.kill()
        server.start()
    for buyer in rng.sample(buyers, 3):
        for path in rng.choice([["/me"], opened[buyer], opened[buyer][::-1]]):
            time.sleep(rng.choice([0, 0.01, 0.3]))
            call(buyer, "DELETE", path)

    time.sleep(2)
    before = cpu_seconds(server)
    time.sleep(0.5)
    assert cpu_seconds(server) - before < 0.1, "the server is still at work"


def check_no_turns_are_lost(tokens, keeps_first):
    """While others have tenders in line, a buyer's next one doesn't wait a turn for each that it deleted."""
    rivals, buyer, deadline = [new_buyer(), new_buyer()], new_buyer(), time.time() + 6
    few = dict(list(TARIFFS.items())[:7])
    for rival in rivals * 20:
        enter(rival, open_tender(rival, TRAFFIC, deadline, max_carriers=4), few, tokens)
    first = open_tender(buyer, TRAFFIC, deadline, max_carriers=4)
    enter(buyer, first, dict(list(TARIFFS.items())[:10]), tokens)
    unwanted = [open_tender(buyer, [1], deadline + 0.01) for _ in range(60)]
    wanted = open_tender(buyer, [1], deadline + 0.1)

    def rivals_ranked():
        return sum(it["status"] == "ranked" for rival in rivals for it in call(rival, "GET", "/tenders")["tenders"])

    wait_for(buyer, wanted, "replaying", deadline + 10)
    for path in unwanted + ([] if keeps_first else [first]):
        call(buyer, "DELETE", path)
    if keeps_first:
        wait_for(buyer, first, "ranked", deadline + 120)
    before = rivals_ranked()
    wait_for(buyer, wanted, "ranked", deadline + 120)
    assert rivals_ranked() - before <= 4, "it waited for the tenders that were deleted"
    for rival in rivals:
        call(rival, "DELETE", "/me")


def check_line_is_bounded(tokens):
    """The jobs of deleted tenders stay while one before them is ranked, and mustn't fill the memory."""
    buyer, deadline = new_buyer(), time.time() + 3
    first = open_largest(buyer, deadline, tokens)
    wait_for(buyer, first, "replaying", deadline + 10)

    def open_and_delete(_):
        deadline = time.time() + 1
        status, reply = send(buyer, "POST", "/tenders", terms([1], deadline))
        if status == 201:
            wait_for(buyer, f"/tenders/{reply['id']}", "replaying", deadline + 10)
            call(buyer, "DELETE", f"/tenders/{reply['id']}")
        return status

    statuses = in_parallel(open_and_delete, range(300), workers=70)
    assert set(statuses) == {201, 507} and statuses.count(201) >= 199, "the line has no end"
    check_no_wait(tokens["cdn"], tokens)
    call(buyer, "DELETE", first)
    check_no_wait(buyer, tokens)


def main():
    with Server() as server:
        tokens = {name: join(name) for name in ["cdn", *README_TARIFFS, *TARIFFS]}
        for deletes_accounts in [False, True]:
            check_deleting_during_ranking(tokens, deletes_accounts)
        for _ in range(3):
            check_work_stops(server, tokens)
        for keeps_first in [False, True]:
            check_no_turns_are_lost(tokens, keeps_first)
        check_line_is_bounded(tokens)
        server.stop()


main()
