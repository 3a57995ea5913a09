#!/usr/bin/env python3
"""Runs the largest tender through the built server, kills the server during the replay, and checks
the results and their outages against the tariffs with Python's own arithmetic.
"""
import math
import random
import time
from decimal import ROUND_HALF_UP, Decimal

from service import CARRIERS, INTERVALS, Server, call, enter, join, make_tariff, make_traffic, open_tender


def bill(tariff, loads):
    unbilled = int(len(loads) * Decimal(str(tariff["unbilled_percent"])) / 100)
    left = max(sorted(loads, reverse=True)[unbilled], tariff["commit_mbps"])
    total = 0
    for tier in reversed(tariff["tiers"]):
        mbps = max(left - tier["from_mbps"], 0)
        amount = mbps * Decimal(str(tier["price_per_mbps"]))
        total += amount.quantize(Decimal("0.01"), ROUND_HALF_UP)
        left -= mbps
    return total


def check_month(shown, schedule, ranked, traffic, tariffs):
    assert schedule["carriers"] == ranked["carriers"] == [it["carrier"] for it in shown["invoices"]]
    assert [sum(row) for row in schedule["loads_mbps"]] == traffic
    for invoice, loads in zip(shown["invoices"], zip(*schedule["loads_mbps"])):
        tariff = tariffs[invoice["carrier"]]
        assert 0 <= min(loads) and max(loads) <= tariff["capacity_mbps"]
        assert invoice["total"] == bill(tariff, loads)
    assert shown["total"] == sum(invoice["total"] for invoice in shown["invoices"])


def check_combination(buyer, path, ranked, traffic, tariffs):
    path = f"{path}/combinations/{ranked['rank']}"
    growths = "&".join(f"growth={percent}" for percent in range(0, -40, -2))
    shown, schedule = call(buyer, "GET", f"{path}?{growths}"), call(buyer, "GET", f"{path}/schedule")
    check_month(shown, schedule, ranked, traffic, tariffs)
    assert shown["total"] == ranked["total"] == shown["forecasts"][0]["total"]


def check_worst_outages(buyer, path, intervals, traffic, tariffs):
    began = time.monotonic()
    page = call(buyer, "GET", f"{path}/combinations?outage_intervals={intervals}")["combinations"]
    seconds = time.monotonic() - began
    print(f"the worst outages of {intervals} intervals took {seconds:.1f} s")
    assert seconds < 10

    # These are the slowest rows, since every outage has to be priced.
    assert len(page) == 50 and all(it["recommended"] and len(it["carriers"]) == 4 for it in page)
    assert all(it["worst_outage"]["total"] is not None for it in page)

    for ranked in page[::24]:
        worst, outage = ranked["worst_outage"], f"{path}/combinations/{ranked['rank']}/outage"
        query = f"carrier={worst['carrier']}&start={worst['start']}&intervals={intervals}"
        shown = call(buyer, "GET", f"{outage}?{query}")
        schedule = call(buyer, "GET", f"{outage}/schedule?{query}")
        check_month(shown, schedule, ranked, traffic, tariffs)
        assert shown["total"] == worst["total"]
        down = ranked["carriers"].index(worst["carrier"])
        assert not any(row[down] for row in schedule["loads_mbps"][worst["start"]:][:intervals])


def check_taking_back(buyer, path, name, carrier, tariff):
    """Takes one carrier out of the full tender, and then lets it back in."""
    listed = call(buyer, "GET", f"{path}/carriers")["carriers"]
    call(carrier, "DELETE", f"{path}/tariff")
    call(buyer, "DELETE", f"{path}/carriers?name={name}")
    assert call(buyer, "GET", f"{path}/carriers")["carriers"] == [it for it in listed if it["name"] != name]
    assert call(carrier, "GET", "/invitations")["tenders"] == []
    call(buyer, "POST", f"{path}/carriers", {"name": name})
    call(carrier, "PUT", f"{path}/tariff", tariff)


def main():
    rng = random.Random(1)
    traffic = make_traffic(rng)
    tariffs = {f"carrier{i}": make_tariff(rng) for i in range(CARRIERS)}
    with Server() as server:
        buyer, tokens = join("buyer"), {name: join(name) for name in tariffs}
        path = open_tender(buyer, traffic, time.time() + 8, max_carriers=4)
        enter(buyer, path, tariffs, tokens)
        check_taking_back(buyer, path, "carrier0", tokens["carrier0"], tariffs["carrier0"])

        while call(buyer, "GET", path)["status"] == "open":
            time.sleep(0.1)
        server.kill()
        server.start()
        began = time.monotonic()
        while call(buyer, "GET", path)["status"] != "ranked":
            assert time.monotonic() - began < 240, "the tender wasn't ranked"
            assert call(tokens["carrier0"], "GET", path)["status"] == "closed"
            time.sleep(0.1)
        assert call(tokens["carrier0"], "GET", path)["status"] == "closed"
        print(f"ranked in {time.monotonic() - began:.1f} s")

        ranking = []
        while page := call(buyer, "GET", f"{path}/combinations?limit=200&offset={len(ranking)}")["combinations"]:
            ranking += page
        assert sum(len(it["carriers"]) == 4 for it in ranking) == math.comb(CARRIERS, 4)
        assert ranking[0]["recommended"] and not ranking[-1]["recommended"]
        assert ranking == sorted(ranking, key=lambda it: (not it["recommended"], it["total"]))
        for ranked in ranking:
            capacities = [tariffs[name]["capacity_mbps"] for name in ranked["carriers"]]
            assert ranked["recommended"] == (sum(capacities) - max(capacities) >= max(traffic))
        for ranked in ranking[::200] + ranking[-1:]:
            check_combination(buyer, path, ranked, traffic, tariffs)
        for intervals in [1, 48, INTERVALS // 2, INTERVALS]:
            check_worst_outages(buyer, path, intervals, traffic, tariffs)

        server.stop()


main()
