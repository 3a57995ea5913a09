#!/usr/bin/env python3
"""Earlier releases took over 4,300 full months in 512M. Such data has to start there, and work."""
import time

from service import (
    README_TARIFFS, README_TOTALS, README_TRAFFIC, Server, enter, filler, fillers, in_parallel, join, listed,
    open_tender, open_until_full, send, totals, wait_for,
)


def main():
    with Server(STET_MEMORY="8G") as server:
        tokens = {name: join(name) for name in ["cdn", *README_TARIFFS]}
        strangers = [join(f"stranger{i}") for i in range(44)]
        opened = in_parallel(lambda stranger: open_until_full(stranger, fillers()), strangers)
        assert sum(map(len, opened)) == 4400
        deadline = time.time() + 20
        path = open_tender(tokens["cdn"], README_TRAFFIC, deadline)
        server.stop()

    with Server(STET_MEMORY="512M") as server:
        enter(tokens["cdn"], path, README_TARIFFS, tokens)
        assert [listed(stranger) for stranger in strangers] == [set(paths) for paths in opened]
        assert send(tokens["cdn"], "POST", "/tenders", filler())[0] == 507
        wait_for(tokens["cdn"], path, "ranked", deadline + 60)
        assert totals(tokens["cdn"], path) == README_TOTALS
        server.stop()


main()
