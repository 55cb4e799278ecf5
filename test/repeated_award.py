#!/usr/bin/env python3
"""Checks that asking for an award many times at once costs about as much as asking once.

It compares the server's CPU time, which a scene can't see, and which a busy machine hardly changes.

Usage: PROGRAM=server PORT=8080 repeated_award.py
"""
import os
import shutil
import tempfile
from concurrent.futures import ThreadPoolExecutor

from support.largest import score_tender
from support.server import call, serving


def main():
    with tempfile.TemporaryDirectory(dir=".") as folder:
        scored = f"{folder}/scored"
        with serving(scored):
            tender, admin, _, cheapest = score_tender(bids=10, evaluators=1, seconds_to_bid=10)

        def cpu_seconds(requests):
            began = os.times().children_user
            with serving(shutil.copytree(scored, f"{folder}/{requests}")), ThreadPoolExecutor(requests) as pool:
                notices = list(pool.map(lambda _: call("POST", f"{tender}/award", admin), range(requests)))
            assert [lot["winner"] for lot in notices[0]["lots"]] == [cheapest] * 16
            assert notices == [notices[0]] * requests
            return os.times().children_user - began

        once, repeated = cpu_seconds(1), cpu_seconds(12)
        print(f"asking once took {once:.1f} s of CPU time, and asking 12 times took {repeated:.1f} s")
        assert repeated < 3 * once, "the repeats made searches of their own"


main()
