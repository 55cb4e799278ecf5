#!/usr/bin/env python3
"""Links every bidder in a large tender into one firm on the built server, and then makes the award.

Each link moves all of the accounts so far, and their conflicts. All but one of the panel have declared
a conflict with the first bidder, and so end up with a conflict with them all.

Usage: PROGRAM=server PORT=8080 large_firm.py [BIDS [EVALUATORS [SECONDS_TO_BID]]]
"""
import sys
import tempfile
import time

from support.largest import score_tender
from support.server import call, log_in, serving


def main(bids=10, evaluators=20, seconds_to_bid=10):
    with tempfile.TemporaryDirectory(dir=".") as data, serving(data):
        tender, admin, suppliers, cheapest = score_tender(bids, evaluators, seconds_to_bid)
        names = list(suppliers)
        for i in range(1, evaluators):
            call("POST", f"{tender}/declaration", log_in(f"evaluator{i}"), {"conflicts": names[:1]})

        slowest = 0
        for name, other in zip(names, names[1:]):
            began = time.monotonic()
            call("PUT", f"/suppliers/{name}/same-as/{other}", admin)
            slowest = max(slowest, time.monotonic() - began)
        print(f"{bids} accounts and {evaluators} evaluators: the slowest link took {slowest:.2f} s")

        panel = call("GET", f"{tender}/panel", admin)["evaluators"]
        assert [each["conflicts"] for each in panel] == [[]] + [sorted(names)] * (evaluators - 1)
        assert [lot["winner"] for lot in call("POST", f"{tender}/award", admin)["lots"]] == [cheapest] * 16


main(*map(int, sys.argv[1:]))
