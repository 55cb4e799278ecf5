"""Tenders, bids and marks with the most lots, criteria, bundles and text allowed."""
import datetime
import random
from concurrent.futures import ThreadPoolExecutor

from .server import call, join, log_in, wait_for_closing

LOTS = range(1, 17)
MAX_CENTS = 10**13


def publish(admin, seconds_to_bid, min_mark=0):
    closes_at = datetime.datetime.now(datetime.timezone.utc) + datetime.timedelta(seconds=seconds_to_bid)
    terms = {
        "title": "t" * 500,
        "closes_at": closes_at.isoformat(),
        "lots": [{"title": "l" * 500, "description": "d" * 10_000, "budget_cents": MAX_CENTS} for _ in LOTS],
        "price_weight": 40,
        "criteria": [{"name": "c" * 500, "weight": 3, "min_mark": min_mark}] * 20,
        "tiebreaks": ["lower_price", "higher_quality", "more_suppliers"],
        "max_lots_per_supplier": 16,
    }
    return "/tenders/" + call("POST", "/tenders", admin, terms)["id"]


def offer(supplier, is_cheapest):
    """The cheapest bid has the highest quotes, and only wins by its discount for all 16 lots."""
    rng = random.Random(supplier)
    prices = [MAX_CENTS if is_cheapest else rng.randrange(MAX_CENTS // 2, MAX_CENTS) for _ in LOTS]
    bundles = [{"lots": rng.sample(LOTS, rng.randint(2, 8)), "discount_percent": rng.randint(1, 10)} for _ in range(50)]
    if is_cheapest:
        bundles[0] = {"lots": list(LOTS), "discount_percent": 60}
    quotes = [{"lot": lot, "price_cents": price, "proposal": "p" * 10_000} for lot, price in zip(LOTS, prices)]
    return {"quotes": quotes, "bundles": bundles}


def scorecard(mark):
    return {"lots": [{"lot": lot, "marks": [mark] * 20} for lot in LOTS]}


def score_tender(bids, evaluators, seconds_to_bid, losing_mark=100):
    """Returns a tender that's ready for its award, the officer's and suppliers' tokens, and who should win.

    The winner is marked 100, which is also every criterion's minimum.
    """
    admin = log_in("admin")
    suppliers = {f"supplier{i}": join(f"supplier{i}", "supplier") for i in range(bids)}
    for name in suppliers:
        call("PUT", f"/suppliers/{name}", admin)
    panel = {f"evaluator{i}": join(f"evaluator{i}", "evaluator") for i in range(evaluators)}
    for name in panel:
        call("PUT", f"/evaluators/{name}", admin)
    cheapest = f"supplier{bids // 2}"

    tender = publish(admin, seconds_to_bid, min_mark=100)
    for name, token in suppliers.items():
        call("PUT", f"{tender}/bid", token, offer(name, name == cheapest))
    wait_for_closing(tender)

    def evaluate(name):
        call("PUT", f"{tender}/panel/{name}", admin)
        call("POST", f"{tender}/declaration", panel[name], {"conflicts": []})
        assert len(call("GET", f"{tender}/bids/{cheapest}/proposals", panel[name])["proposals"]) == 16
        for supplier in call("GET", f"{tender}/bids", panel[name])["suppliers"]:
            mark = 100 if supplier == cheapest else losing_mark
            call("PUT", f"{tender}/bids/{supplier}/scores", panel[name], scorecard(mark))

    with ThreadPoolExecutor(4) as pool:
        list(pool.map(evaluate, panel))
    assert not any(each["unscored"] for each in call("GET", f"{tender}/panel", admin)["evaluators"])
    return tender, admin, suppliers, cheapest
