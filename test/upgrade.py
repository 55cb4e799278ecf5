#!/usr/bin/env python3
"""Runs the built server on data that was written by earlier releases.

In data/before_supplier_approval.zip, admin has published a tender that closes in 2999. The supplier
acme has bid in it, and bolt hasn't. eve is an evaluator, and deputy is a second administrator.

data/before_exclusion.zip has an awarded tender, whose notice and debriefs that release gave as in
data/before_exclusion_replies.txt. A second tender was still open when it stopped, and is now due to
close. There acme has bid 1 and bolt 80,000, and eve is the panel.

data/before_record.zip has "Meals", which olga has awarded. acme quoted lots 3, 1 and 2, and won the
last two at a discount. bolt quoted lots 1 and 3, and won lot 3.

In data/before_evaluator_approval.zip, eve is the panel of two tenders that have closed. In the
earlier one, she has declared a conflict with bolt. In the later one, acme has bid 80,000. eli has no
seat, and olga is an approved officer.

Usage: PROGRAM=server PORT=8080 upgrade.py
"""
import json
import pathlib
import shutil
import tempfile

from support.largest import publish
from support.server import call, join, log_in, send, serving, wait_for_closing

DATA = pathlib.Path(__file__).parent / "data"
FIRST_METHOD = (DATA / "published_method.txt").read_text().splitlines()
NEW_METHOD = FIRST_METHOD + (DATA / "method_on_turning_down.txt").read_text().splitlines()
RULING = {"reason": "Abnormally low"}
OFFER = {"quotes": [{"lot": 1, "price_cents": 70_000, "proposal": "Stew"}]}


def approvals(officer):
    return [(each["name"], each["approved"]) for each in call("GET", "/suppliers", officer)["suppliers"]]


def record(name, token):
    reply = call("GET", f"/suppliers/{name}", token)
    assert (reply["name"], reply["approved"], reply["bid_count"]) == (name, True, len(reply["bids"]))
    return reply["bids"]


def from_before_supplier_approval():
    with tempfile.TemporaryDirectory(dir=".") as data:
        shutil.unpack_archive(DATA / "before_supplier_approval.zip", data)
        with serving(data):
            admin, acme, bolt = map(log_in, ["admin", "acme", "bolt"])
            tender = "/tenders/" + call("GET", "/tenders")["tenders"][0]["id"]
            assert call("GET", tender)["method"] == FIRST_METHOD

            assert approvals(admin) == [("bolt", True), ("acme", True)]
            assert call("GET", "/evaluators", admin) == {"evaluators": [{"name": "eve", "approved": True}]}
            assert [bid["stage"] for bid in record("acme", acme)] == ["bidding"]
            assert record("acme", admin) == []
            assert send("PUT", f"{tender}/bid", acme, OFFER)[0] == 200
            assert send("PUT", f"{tender}/bid", bolt, OFFER)[0] == 201
            status, refusal = send("PUT", f"{tender}/bid", join("cork", "supplier"), OFFER)
            assert (status, refusal["error"]) == (403, "not_approved")
            call("DELETE", "/suppliers/bolt", admin)
            status, refusal = send("PUT", f"{tender}/bids/acme/exclusion", admin, RULING)
            assert (status, refusal["error"]) == (403, "sealed")

        with serving(data, administrator="chief"):
            assert approvals(admin) == [("cork", False), ("bolt", False), ("acme", True)]
            for name in ["admin", "deputy"]:
                call("DELETE", f"/officers/{name}", log_in("chief"))
                assert send("GET", "/suppliers", log_in(name))[0] == 403
            officers = call("GET", "/officers", log_in("chief"))["officers"]
            assert [(each["name"], each["approved"], each["administrator"]) for each in officers] == [
                ("chief", True, True),
                ("deputy", False, False),
                ("admin", False, False),
            ]


def expect_unchanged_award(tender, officer):
    replies = (DATA / "before_exclusion_replies.txt").read_text().splitlines()
    paths = ["award", "bids/acme/debrief", "bids/bolt/debrief"]
    assert [call("GET", f"{tender}/{path}", officer) for path in paths] == list(map(json.loads, replies))


def from_before_exclusion():
    with tempfile.TemporaryDirectory(dir=".") as data:
        shutil.unpack_archive(DATA / "before_exclusion.zip", data)
        with serving(data):
            admin, acme, eve = (log_in(name, f"{name} has a password") for name in ["admin", "acme", "eve"])
            was_open, awarded = ("/tenders/" + each["id"] for each in call("GET", "/tenders")["tenders"])
            assert [call("GET", tender)["method"] for tender in [was_open, awarded]] == [FIRST_METHOD] * 2
            expect_unchanged_award(awarded, admin)
            for name in ["acme", "bolt"]:
                lots = call("GET", f"{awarded}/bids/{name}/debrief", admin)["lots"]
                won = {lot["lot"]: lot["price_cents"] for lot in lots if lot["outcome"] == "won"}
                oldest = record(name, admin)[-1]
                assert (oldest["won"], oldest["won_cents"]) == (list(won), sum(won.values()))

            wait_for_closing(was_open)
            for tender in [was_open, awarded]:
                status, refusal = send("PUT", f"{tender}/bids/acme/exclusion", admin, RULING)
                assert (status, refusal["error"]) == (409, "not_in_method")
                assert send("GET", f"{tender}/bids/acme/exclusion", acme)[0] == 404
            call("POST", f"{was_open}/declaration", eve, {"conflicts": []})
            for name, mark in [("acme", 0), ("bolt", 80)]:
                call("PUT", f"{was_open}/bids/{name}/scores", eve, {"lots": [{"lot": 1, "marks": [mark]}]})
            assert call("POST", f"{was_open}/award", admin)["lots"][0]["winner"] == "acme"

            new = publish(admin, seconds_to_bid=5)
            assert call("GET", new)["method"] == NEW_METHOD
            call("PUT", f"{new}/bid", acme, OFFER)
            wait_for_closing(new)
            assert send("PUT", f"{new}/bids/acme/exclusion", admin, RULING)[0] == 204

        with serving(data):
            assert call("GET", new)["method"] == NEW_METHOD
            assert [call("GET", tender)["method"] for tender in [was_open, awarded]] == [FIRST_METHOD] * 2
            expect_unchanged_award(awarded, admin)


def from_before_record():
    with tempfile.TemporaryDirectory(dir=".") as data:
        shutil.unpack_archive(DATA / "before_record.zip", data)
        with serving(data):
            olga = log_in("olga")
            tender = call("GET", "/tenders")["tenders"][0]["id"]
            for name, quoted, won, cents in [("acme", [1, 2, 3], [1, 2], 148_001), ("bolt", [1, 3], [3], 60_000)]:
                entry = {
                    "tender": tender,
                    "title": "Meals",
                    "stage": "awarded",
                    "lodged_at": call("GET", f"/tenders/{tender}/bids/{name}", olga)["lodged_at"],
                    "quoted": quoted,
                    "excluded": [],
                    "won": won,
                    "won_cents": cents,
                }
                assert record(name, olga) == record(name, log_in(name)) == [entry]


def from_before_evaluator_approval():
    def evaluators():
        return [(each["name"], each["approved"]) for each in call("GET", "/evaluators", olga)["evaluators"]]

    with tempfile.TemporaryDirectory(dir=".") as data:
        shutil.unpack_archive(DATA / "before_evaluator_approval.zip", data)
        with serving(data):
            admin, olga, eve = map(log_in, ["admin", "olga", "eve"])
            first, earlier = ("/tenders/" + each["id"] for each in call("GET", "/tenders")["tenders"])
            assert evaluators() == [("eli", True), ("eve", True)]
            assert approvals(olga) == [("bolt", True), ("acme", True)]
            second = publish(olga, seconds_to_bid=3_600)
            assert send("PUT", f"{second}/panel/eli", olga)[0] == 204
            join("ed", "evaluator")
            assert [send("DELETE", "/evaluators/eve", admin)[0] for _ in range(2)] == [204, 204]
            join("bolt2", "supplier")
            call("PUT", "/suppliers/bolt/same-as/bolt2", admin)

        with serving(data):
            assert evaluators() == [("ed", False), ("eli", True), ("eve", False)]
            status, refusal = send("PUT", f"{second}/panel/eve", olga)
            assert (status, refusal["error"]) == (409, "not_approved")
            assert send("PUT", f"{first}/panel/eve", olga)[0] == 204
            call("POST", f"{first}/declaration", eve, {"conflicts": []})
            call("PUT", f"{first}/bids/acme/scores", eve, {"lots": [{"lot": 1, "marks": [50]}]})
            assert call("POST", f"{first}/award", olga)["lots"][0]["winner"] == "acme"
            assert call("GET", f"{first}/bids/acme/debrief", olga)["lots"][0]["points"] == 32
            assert call("POST", f"{earlier}/declaration", eve, {"conflicts": []})["conflicts"] == ["bolt"]


from_before_supplier_approval()
from_before_exclusion()
from_before_record()
from_before_evaluator_approval()
