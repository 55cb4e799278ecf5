#!/usr/bin/env python3
"""Runs two tenders through the built server, with the most lots, criteria, bundles and text allowed.

Every quote stands in the first, which makes for the longest search. In the second, all but one bid's
are turned down, which makes for the largest debriefs.

Usage: PROGRAM=server PORT=8080 large_tender.py [BIDS [EVALUATORS [SECONDS_TO_BID]]]
"""
import contextlib
import datetime
import json
import os
import random
import subprocess
import sys
import tempfile
import time
import urllib.error
import urllib.request
from concurrent.futures import ThreadPoolExecutor

LOTS = range(1, 17)
MAX_CENTS = 10**13
PASSWORD = "a long password"
REASON = "r" * 2_000


def start(data, administrator="admin"):
    settings = {"DATA": data, "ADMIN_NAME": administrator, "ADMIN_PASSWORD": PASSWORD, "MIN_BIDDING_SECONDS": "0"}
    server = subprocess.Popen([os.environ["PROGRAM"]], env=os.environ | settings, stdout=subprocess.PIPE)
    assert server.stdout.readline(), "the server didn't start"
    return server


@contextlib.contextmanager
def serving(data, administrator="admin"):
    server = start(data, administrator)
    try:
        yield
    finally:
        server.terminate()
        server.wait()


def send(method, path, token=None, body=None):
    """Returns the reply's status and its JSON."""
    headers = {"Content-Type": "application/json"}
    if token:
        headers["Authorization"] = f"Bearer {token}"
    data = None if body is None else json.dumps(body).encode()
    request = urllib.request.Request(f"http://127.0.0.1:{os.environ['PORT']}{path}", data, headers, method=method)
    try:
        with urllib.request.urlopen(request, timeout=600) as reply:
            return reply.status, json.loads(reply.read() or "null")
    except urllib.error.HTTPError as refusal:
        return refusal.status, json.load(refusal)


def call(method, path, token=None, body=None):
    status, reply = send(method, path, token, body)
    assert status < 300, f"{method} {path} got {status}: {reply}"
    return reply


def join(name, role):
    return call("POST", "/join", body={"name": name, "password": PASSWORD, "role": role})["token"]


def log_in(name, password=PASSWORD):
    return call("POST", "/login", body={"name": name, "password": password})["token"]


def publish(admin, seconds_to_bid, min_mark=0):
    closes_at = datetime.datetime.now(datetime.timezone.utc) + datetime.timedelta(seconds=seconds_to_bid)
    terms = {
        "title": "t" * 500,
        "closes_at": closes_at.isoformat(),
        "lots": [{"title": "l" * 500, "description": "d" * 10_000, "budget_cents": MAX_CENTS} for _ in LOTS],
        "price_weight": 40,
        "criteria": [{"name": "c" * 500, "weight": 3, "min_mark": min_mark}] * 20,
        "tiebreaks": ["lower_price", "higher_quality", "more_suppliers"],
        "max_lots_per_supplier": 16,
    }
    return "/tenders/" + call("POST", "/tenders", admin, terms)["id"]


def offer(supplier, is_cheapest):
    """The cheapest bid has the highest quotes, and only wins by its discount for all 16 lots."""
    rng = random.Random(supplier)
    prices = [MAX_CENTS if is_cheapest else rng.randrange(MAX_CENTS // 2, MAX_CENTS) for _ in LOTS]
    bundles = [{"lots": rng.sample(LOTS, rng.randint(2, 8)), "discount_percent": rng.randint(1, 10)} for _ in range(50)]
    if is_cheapest:
        bundles[0] = {"lots": list(LOTS), "discount_percent": 60}
    quotes = [{"lot": lot, "price_cents": price, "proposal": "p" * 10_000} for lot, price in zip(LOTS, prices)]
    return {"quotes": quotes, "bundles": bundles}


def score_tender(bids, evaluators, seconds_to_bid, losing_mark=100):
    """Returns a tender that's ready for its award, the officer's and suppliers' tokens, and who should win.

    The winner is marked 100, which is also every criterion's minimum.
    """
    admin = log_in("admin")
    suppliers = {f"supplier{i}": join(f"supplier{i}", "supplier") for i in range(bids)}
    for name in suppliers:
        call("PUT", f"/suppliers/{name}", admin)
    panel = {f"evaluator{i}": join(f"evaluator{i}", "evaluator") for i in range(evaluators)}
    for name in panel:
        call("PUT", f"/evaluators/{name}", admin)
    cheapest = f"supplier{bids // 2}"

    tender = publish(admin, seconds_to_bid, min_mark=100)
    for name, token in suppliers.items():
        call("PUT", f"{tender}/bid", token, offer(name, name == cheapest))
    while call("GET", tender)["stage"] == "bidding":
        time.sleep(0.5)

    def evaluate(name):
        call("PUT", f"{tender}/panel/{name}", admin)
        call("POST", f"{tender}/declaration", panel[name], {"conflicts": []})
        assert len(call("GET", f"{tender}/bids/{cheapest}/proposals", panel[name])["proposals"]) == 16
        for supplier in call("GET", f"{tender}/bids", panel[name])["suppliers"]:
            mark = 100 if supplier == cheapest else losing_mark
            card = {"lots": [{"lot": lot, "marks": [mark] * 20} for lot in LOTS]}
            call("PUT", f"{tender}/bids/{supplier}/scores", panel[name], card)

    with ThreadPoolExecutor(4) as pool:
        list(pool.map(evaluate, panel))
    assert not any(each["unscored"] for each in call("GET", f"{tender}/panel", admin)["evaluators"])
    return tender, admin, suppliers, cheapest


def exclude_first_lots(tender, admin, suppliers, cheapest):
    """Excludes every bid whole, and then reinstates all but the losers' first lots."""
    for name in suppliers:
        call("PUT", f"{tender}/bids/{name}/exclusion", admin, {"reason": REASON, "lots": list(LOTS)})
    assert call("GET", f"{tender}/panel", admin)["excluded"] == sorted(suppliers)
    assert call("GET", f"{tender}/bids/{cheapest}/exclusion", suppliers[cheapest])["reason"] == REASON

    call("DELETE", f"{tender}/bids/{cheapest}/exclusion", admin)
    for name in suppliers.keys() - {cheapest}:
        call("PUT", f"{tender}/bids/{name}/exclusion", admin, {"reason": REASON, "lots": [1]})


def expect_turned_down(debrief):
    first, *others = debrief["lots"]
    assert (first["outcome"], first["reason"]) == ("excluded", REASON)
    assert [(lot["outcome"], lot["failed_criteria"]) for lot in others] == [("below_minimum", ["c" * 500] * 20)] * 15


def run_tender(bids, evaluators, seconds_to_bid, turns_down):
    tender, admin, suppliers, cheapest = score_tender(bids, evaluators, seconds_to_bid, 99 if turns_down else 100)
    if turns_down:
        exclude_first_lots(tender, admin, suppliers, cheapest)
    began = time.monotonic()
    notice = call("POST", f"{tender}/award", admin)
    print(f"{bids} bids and {evaluators} evaluators, {turns_down=}: the award took {time.monotonic() - began:.1f} s")
    assert [lot["winner"] for lot in notice["lots"]] == [cheapest] * 16
    debrief = call("GET", f"{tender}/bids/{cheapest}/debrief", suppliers[cheapest])
    assert [lot["price_cents"] for lot in debrief["lots"]] == [MAX_CENTS * 40 // 100] * 16
    if turns_down:
        for name in suppliers.keys() - {cheapest}:
            expect_turned_down(call("GET", f"{tender}/bids/{name}/debrief", suppliers[name]))
    return tender, notice


def run_and_restart(bids, evaluators, seconds_to_bid, turns_down):
    with tempfile.TemporaryDirectory(dir=".") as data:
        server = start(data)
        try:
            tender, notice = run_tender(bids, evaluators, seconds_to_bid, turns_down)
            server.kill()
            server.wait()
            server = start(data)
            assert call("GET", f"{tender}/award") == notice, "the award didn't survive a kill"
        finally:
            server.terminate()
            code = server.wait()
        assert code == 0, "the server didn't stop cleanly"


def main(bids=20, evaluators=3, seconds_to_bid=15):
    for turns_down in [False, True]:
        run_and_restart(bids, evaluators, seconds_to_bid, turns_down)


if __name__ == "__main__":
    main(*map(int, sys.argv[1:]))
