#!/usr/bin/env python3
"""Strangers fill a server of 512M with tenders, and then with tariffs. It has to start again with
all of them, and to see cdn's tenders through.
"""
import random
import time

from service import (
    CARRIERS, README_TARIFFS, README_TOTALS, README_TRAFFIC, Server, call, enter, filler, fillers, in_parallel,
    join, listed, log_in, make_roomy_tariff, make_traffic, open_tender, open_until_full, send, totals, wait_for,
)


def main():
    rng = random.Random(1)
    tariffs = {f"carrier{i}": make_roomy_tariff(rng) for i in range(CARRIERS)}
    with Server(STET_MEMORY="512M") as server:
        tokens = {name: join(name) for name in ["cdn", *README_TARIFFS, *tariffs]}
        strangers = [join(f"stranger{i}") for i in range(60)]

        deadline = time.time() + 45
        small = open_tender(tokens["cdn"], README_TRAFFIC, deadline)
        largest = open_tender(tokens["cdn"], make_traffic(rng), deadline, max_carriers=4)
        call(tokens["cdn"], "POST", f"{small}/carriers", {"name": "north"})

        opened = in_parallel(lambda stranger: open_until_full(stranger, fillers()), strangers)
        accepted = [(stranger, path) for stranger, paths in zip(strangers, opened) for path in paths]
        print(f"{len(accepted)} fillers were accepted")
        assert 300 <= len(accepted) < 6000
        call(tokens["north"], "PUT", f"{small}/tariff", README_TARIFFS["north"])

        for end in [server.stop, server.kill]:
            end()
            server.start()
            assert [listed(stranger) for stranger in strangers] == [set(paths) for paths in opened]
            assert send(strangers[-1], "POST", "/tenders", filler())[0] == 507

        in_parallel(lambda it: enter(*it, tariffs, tokens), accepted[:300])
        cdn = log_in("cdn")
        enter(cdn, small, {"south": README_TARIFFS["south"]}, tokens)
        enter(cdn, largest, tariffs, tokens)
        print(f"sealed with {deadline - time.time():.0f} s to spare")

        server.kill()
        server.start()
        for path in [small, largest]:
            wait_for(cdn, path, "ranked", deadline + 120)
        assert totals(cdn, small) == README_TOTALS
        assert call(cdn, "GET", f"{largest}/combinations")["count"] == 2516

        # Each way of deleting makes room for just as many as it removed.
        for path in opened[0]:
            call(strangers[0], "DELETE", path)
        assert len(open_until_full(strangers[0], fillers())) == len(opened[0])
        call(strangers[0], "DELETE", "/me")
        until = time.time() + 10
        while send(cdn, "POST", "/tenders", filler())[0] != 201:
            assert time.time() < until, "deleting an account made no room"
        assert len(open_until_full(strangers[-1], fillers())) == len(opened[0]) - 1
        server.stop()


main()
