#!/usr/bin/env python3
"""Takes a backup of the built server as README.md says to, and starts the server on the copy.

Usage: PROGRAM=server PORT=8080 backup.py
"""
import shutil
import tempfile

from support.largest import offer, publish, score_tender
from support.server import call, send, serving


def main():
    with tempfile.TemporaryDirectory(dir=".") as folder:
        with serving(f"{folder}/data"):
            won, admin, suppliers, name = score_tender(bids=1, evaluators=1, seconds_to_bid=5)
            assert call("POST", f"{won}/award", admin)["lots"][0]["winner"] == name
            sealed = publish(admin, seconds_to_bid=3_600)
            call("PUT", f"{sealed}/bid", suppliers[name], offer(name, is_cheapest=False))
            paths = [f"{won}/award", f"{won}/bids/{name}/debrief", f"{sealed}/bid"]
            before = [call("GET", path, suppliers[name]) for path in paths]

        with serving(shutil.copytree(f"{folder}/data", f"{folder}/copy")):
            assert [call("GET", path, suppliers[name]) for path in paths] == before
            status, refusal = send("GET", f"{sealed}/bids/{name}", admin)
            assert (status, refusal["error"]) == (403, "sealed")


main()
