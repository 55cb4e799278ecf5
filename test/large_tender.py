#!/usr/bin/env python3
"""Runs two tenders through the built server, with the most lots, criteria, bundles and text allowed.

Every quote stands in the first, which makes for the longest search. In the second, all but one bid's
are turned down, which makes for the largest debriefs.

Usage: PROGRAM=server PORT=8080 large_tender.py [BIDS [EVALUATORS [SECONDS_TO_BID]]]
"""
import sys
import tempfile
import time

from support.largest import LOTS, MAX_CENTS, score_tender
from support.server import call, start

REASON = "r" * 2_000


def exclude_first_lots(tender, admin, suppliers, cheapest):
    """Excludes every bid whole, and then reinstates all but the losers' first lots."""
    for name in suppliers:
        call("PUT", f"{tender}/bids/{name}/exclusion", admin, {"reason": REASON, "lots": list(LOTS)})
    assert call("GET", f"{tender}/panel", admin)["excluded"] == sorted(suppliers)
    assert call("GET", f"{tender}/bids/{cheapest}/exclusion", suppliers[cheapest])["reason"] == REASON

    call("DELETE", f"{tender}/bids/{cheapest}/exclusion", admin)
    for name in suppliers.keys() - {cheapest}:
        call("PUT", f"{tender}/bids/{name}/exclusion", admin, {"reason": REASON, "lots": [1]})


def expect_turned_down(debrief):
    first, *others = debrief["lots"]
    assert (first["outcome"], first["reason"]) == ("excluded", REASON)
    assert [(lot["outcome"], lot["failed_criteria"]) for lot in others] == [("below_minimum", ["c" * 500] * 20)] * 15


def run_tender(bids, evaluators, seconds_to_bid, turns_down):
    tender, admin, suppliers, cheapest = score_tender(bids, evaluators, seconds_to_bid, 99 if turns_down else 100)
    if turns_down:
        exclude_first_lots(tender, admin, suppliers, cheapest)
    began = time.monotonic()
    notice = call("POST", f"{tender}/award", admin)
    print(f"{bids} bids and {evaluators} evaluators, {turns_down=}: the award took {time.monotonic() - began:.1f} s")
    assert [lot["winner"] for lot in notice["lots"]] == [cheapest] * 16
    debrief = call("GET", f"{tender}/bids/{cheapest}/debrief", suppliers[cheapest])
    assert [lot["price_cents"] for lot in debrief["lots"]] == [MAX_CENTS * 40 // 100] * 16
    if turns_down:
        for name in suppliers.keys() - {cheapest}:
            expect_turned_down(call("GET", f"{tender}/bids/{name}/debrief", suppliers[name]))
    return tender, notice


def run_and_restart(bids, evaluators, seconds_to_bid, turns_down):
    with tempfile.TemporaryDirectory(dir=".") as data:
        server = start(data)
        try:
            tender, notice = run_tender(bids, evaluators, seconds_to_bid, turns_down)
            server.kill()
            server.wait()
            server = start(data)
            assert call("GET", f"{tender}/award") == notice, "the award didn't survive a kill"
        finally:
            server.terminate()
            code = server.wait()
        assert code == 0, "the server didn't stop cleanly"


def main(bids=20, evaluators=3, seconds_to_bid=15):
    for turns_down in [False, True]:
        run_and_restart(bids, evaluators, seconds_to_bid, turns_down)


main(*map(int, sys.argv[1:]))
