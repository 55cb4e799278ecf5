#!/usr/bin/env python3
"""Runs the built server on data that was written before suppliers needed approval.

In data/before_approval.zip, admin has published a tender that closes in 2999. The supplier acme has
bid in it, and bolt hasn't. eve is an evaluator, and deputy is a second administrator.

Usage: PROGRAM=server PORT=8080 upgrade.py
"""
import pathlib
import shutil
import tempfile

from large_tender import call, join, log_in, send, serving

DATA = pathlib.Path(__file__).parent / "data"
OFFER = {"quotes": [{"lot": 1, "price_cents": 70_000, "proposal": "Stew"}]}


def approvals(officer):
    return [(each["name"], each["approved"]) for each in call("GET", "/suppliers", officer)["suppliers"]]


def main():
    with tempfile.TemporaryDirectory(dir=".") as data:
        shutil.unpack_archive(DATA / "before_approval.zip", data)
        with serving(data):
            admin, acme, bolt = map(log_in, ["admin", "acme", "bolt"])
            tender = "/tenders/" + call("GET", "/tenders")["tenders"][0]["id"]
            assert call("GET", tender)["method"] == (DATA / "published_method.txt").read_text().splitlines()

            assert approvals(admin) == [("bolt", True), ("acme", True)]
            assert send("PUT", f"{tender}/bid", acme, OFFER)[0] == 200
            assert send("PUT", f"{tender}/bid", bolt, OFFER)[0] == 201
            status, refusal = send("PUT", f"{tender}/bid", join("cork", "supplier"), OFFER)
            assert (status, refusal["error"]) == (403, "not_approved")
            call("DELETE", "/suppliers/bolt", admin)

        with serving(data, administrator="chief"):
            assert approvals(admin) == [("cork", False), ("bolt", False), ("acme", True)]
            for name in ["admin", "deputy"]:
                call("DELETE", f"/officers/{name}", log_in("chief"))
                assert send("GET", "/suppliers", log_in(name))[0] == 403


main()
