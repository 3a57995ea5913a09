#!/usr/bin/env python3
"""A server of 512M holds just as many tenders as README.md says, and each keeps its room until it's deleted."""
import itertools
import tempfile
import time

from service import (
    DAY, INTERVALS, QUOTA, Server, call, filler, fillers, join, open_tender, open_until_full, send, terms, wait_for,
)


def empty_server():
    return Server(STET_MEMORY="512M", DATA=tempfile.mkdtemp(dir="."))


def fill(max_carriers):
    """New buyers open fillers until one is refused. Returns each buyer's token, and its tenders."""
    opened = {}
    for i in itertools.count():
        buyer = join(f"buyer{i}")
        opened[buyer] = open_until_full(buyer, fillers(max_carriers))
        if len(opened[buyer]) < QUOTA:
            return opened


def check_no_room(buyer, max_carriers):
    status, reply = send(buyer, "POST", "/tenders", filler(max_carriers))
    assert (status, reply.get("error")) == (507, "memory"), f"a new tender got {status}: {reply}"


def check_count(max_carriers, expected):
    with empty_server():
        opened = fill(max_carriers)
        assert sum(map(len, opened.values())) == expected
        check_no_room(list(opened)[-1], max_carriers)


def check_order_of_refusals():
    """The 507 comes after any 400, and before the quota's 409."""
    with empty_server():
        opened = fill(3)
        assert [len(paths) for paths in opened.values()] == [100, 100, 100, 100, 8]
        first, *_, fifth = opened
        check_no_room(first, 3)
        status, reply = send(first, "POST", "/tenders", terms([0] * INTERVALS, time.time() - DAY))
        assert (status, reply["field"]) == (400, "closes_at")

        call(fifth, "DELETE", opened[fifth][0])
        assert send(first, "POST", "/tenders", filler())[0] == 409
        assert send(fifth, "POST", "/tenders", filler())[0] == 201


def check_ranked_tender_keeps_its_room():
    with empty_server() as server:
        cdn, stranger = join("cdn"), join("stranger")
        deadline = time.time() + 5
        path = open_tender(cdn, [0] * INTERVALS, deadline, max_carriers=4)
        assert len(open_until_full(stranger, fillers(4))) == 46
        check_no_room(stranger, 4)

        wait_for(cdn, path, "ranked", deadline + 60)
        check_no_room(stranger, 4)
        server.kill()
        server.start()
        check_no_room(stranger, 4)

        call(cdn, "DELETE", path)
        assert len(open_until_full(stranger, fillers(4))) == 1


def main():
    for max_carriers, expected in [(2, 1603), (3, 408), (4, 47)]:
        check_count(max_carriers, expected)
    check_order_of_refusals()
    check_ranked_tender_keeps_its_room()


main()
