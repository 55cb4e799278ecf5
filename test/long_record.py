#!/usr/bin/env python3
"""Reads the largest page of a supplier's record from the built server.

The supplier has won every lot of 201 tenders, whose terms and bids are as large as allowed. It has
sealed bids in many later ones, which an officer's page has to pass over.

Usage: PROGRAM=server PORT=8080 long_record.py [SEALED_BIDS]
"""
import sys
import tempfile
import time
from concurrent.futures import ThreadPoolExecutor

from support.largest import LOTS, MAX_CENTS, offer, publish, scorecard
from support.server import call, join, log_in, serving, wait_for_closing

AWARDS = 201
SMALL_TERMS = {
    "title": "Meals",
    "closes_at": "2999-01-01T00:00:00Z",
    "lots": [{"title": "North", "budget_cents": 100_000}],
    "price_weight": 60,
    "criteria": [{"name": "Taste", "weight": 40}],
    "tiebreaks": [],
    "max_lots_per_supplier": 1,
}
SMALL_OFFER = {"quotes": [{"lot": 1, "price_cents": 70_000, "proposal": "Stew"}]}


def timed_record(label, token, query):
    began = time.monotonic()
    record = call("GET", f"/suppliers/acme?{query}", token)
    print(f"{label} took {time.monotonic() - began:.2f} s")
    return record


def main(sealed_bids=1_000):
    with tempfile.TemporaryDirectory(dir=".") as data, serving(data), ThreadPoolExecutor(4) as pool:
        admin, acme, eve = log_in("admin"), join("acme", "supplier"), join("eve", "evaluator")
        call("PUT", "/suppliers/acme", admin)
        call("PUT", "/evaluators/eve", admin)

        def bid_in_large(_):
            tender = publish(admin, seconds_to_bid=10)
            call("PUT", f"{tender}/bid", acme, offer("acme", is_cheapest=True))
            return tender

        def bid_in_small(_):
            call("PUT", f"/tenders/{call('POST', '/tenders', admin, SMALL_TERMS)['id']}/bid", acme, SMALL_OFFER)

        def award(tender):
            wait_for_closing(tender)
            call("PUT", f"{tender}/panel/eve", admin)
            call("POST", f"{tender}/declaration", eve, {"conflicts": []})
            call("PUT", f"{tender}/bids/acme/scores", eve, scorecard(50))
            call("POST", f"{tender}/award", admin)

        awarded = list(pool.map(bid_in_large, range(AWARDS)))
        list(pool.map(bid_in_small, range(sealed_bids)))
        list(pool.map(award, awarded))

        first = timed_record("the officer's first page", admin, "limit=200")
        last = timed_record("the officer's last page", admin, f"limit=200&from={first['next']}")
        assert (first["bid_count"], len(first["bids"]), "next" in last) == (AWARDS, 200, False)
        entries = first["bids"] + last["bids"]
        assert [f"/tenders/{entry['tender']}" for entry in entries] == sorted(awarded, reverse=True)
        assert all((entry["won"], entry["won_cents"]) == (list(LOTS), 16 * MAX_CENTS * 40 // 100) for entry in entries)
        assert timed_record("the supplier's page", acme, "limit=200")["bid_count"] == AWARDS + sealed_bids


main(*map(int, sys.argv[1:]))
