# Sealed tender award service

An HTTP service that keeps suppliers' bids sealed until closing, collects scores from evaluators who
have no conflict, and awards the best combination of lots under the published rules.

## Running it
    stet build
    ADMIN_NAME=admin ADMIN_PASSWORD='a long password' tmp/main

It listens on `HOST` and `PORT` (127.0.0.1:8080), and keeps its records in the folder `DATA` (data).
The administrator is an officer who also approves the other officers.

This runs a whole tender, from another shell:

```sh
send() { curl -sS -X "$1" "127.0.0.1:8080$2" -H "Authorization: Bearer $3" --json "${4:-}"; echo; }
field() { python3 -c "import json, sys; print(json.load(sys.stdin)['$1'])"; }
enter() { curl -sS "127.0.0.1:8080/$1" --json "{\"password\": \"a long password\", $2}" | field token; }

officer=$(enter login '"name": "admin"')
acme=$(enter join '"name": "acme", "role": "supplier"')
eve=$(enter join '"name": "eve", "role": "evaluator"')

tender=/tenders/$(send POST /tenders "$officer" '{
  "title": "School meals", "closes_at": "'"$(date -u -d '+5 seconds' +%FT%TZ)"'",
  "lots": [{"title": "North", "budget_cents": 100000}, {"title": "South", "budget_cents": 80000}],
  "price_weight": 60, "criteria": [{"name": "Taste", "weight": 30}, {"name": "Waste", "weight": 10}],
  "tiebreaks": ["higher_quality", "lower_price"], "max_lots_per_supplier": 2}' | field id)
send PUT "$tender/panel/eve" "$officer"
send PUT "$tender/bid" "$acme" '{
  "quotes": [{"lot": 1, "price_cents": 90000, "proposal": "Soup"},
             {"lot": 2, "price_cents": 70000, "proposal": "Stew"}],
  "bundles": [{"lots": [1, 2], "discount_percent": 7.5}]}'

sleep 7
send POST "$tender/declaration" "$eve" '{"conflicts": []}'
send PUT "$tender/bids/acme/scores" "$eve" '{"lots": [{"lot": 1, "marks": [80, 60]}, {"lot": 2, "marks": [70, 60]}]}'
send POST "$tender/award" "$officer"
send GET "$tender/bids/acme/debrief" "$acme"
```

| Route | Who | What it does |
|-|-|-|
| `POST /join`, `POST /login` | anyone | Returns a bearer token. A role is `supplier`, `evaluator` or `officer` |
| `POST /logout` | signed in | Ends the token |
| `PUT`, `DELETE /officers/:name` | administrator | Approves or dismisses someone who joined as an officer |
| `POST /tenders` | officer | Publishes a tender |
| `GET /tenders`, `GET /tenders/:id` | anyone | Lists tenders (`?from=&limit=`), or shows one and its method |
| `PUT`, `GET`, `DELETE /tenders/:id/bid` | supplier | Lodges or revises, shows, or withdraws its own bid |
| `PUT`, `DELETE /tenders/:id/panel/:name` | officer | Appoints or dismisses an evaluator |
| `GET /tenders/:id/panel` | officer | Shows conflicts, and what's left to score |
| `GET /tenders/:id/bids` | officer, panel | Names the bidders, after closing |
| `POST /tenders/:id/declaration` | panel | Declares conflicts, by suppliers' names |
| `GET /tenders/:id/bids/:supplier` | officer | Shows a whole bid, after closing |
| `GET …/bids/:supplier/proposals` | panel | Shows a bid without its prices |
| `PUT`, `GET …/bids/:supplier/scores` | panel | Saves or shows the evaluator's own marks |
| `POST /tenders/:id/award` | officer | Makes the award |
| `GET /tenders/:id/award` | anyone | Names each lot's winner |
| `GET …/bids/:supplier/debrief` | that supplier, officer | Gives prices, points, and why each lot was won or lost |

## How the award is decided
A bid earns up to 100 points on a lot. It gets the price weight times the part of the lot's budget
that it saves, after discounts, and each criterion's weight times the panel's mean mark out of 100.
Among the combinations that respect the cap, the award is the one with:

1. the most lots awarded,
2. then the highest sum of each lot's budget times its winner's points,
3. then the best result on the tender's `tiebreaks`, in order. They can be `lower_price`,
   `higher_quality` and `more_suppliers`,
4. then the advantage to the earlier bid.

Each tender's `method` gives the exact rules. The search is exact. At the largest size, which is 500
bids for all of 16 lots, it takes a little over a minute, and 20 such bids take about 3 seconds.

## What's proved, and what's tested
These are proved, taking the sign-in and the store on trust:
- Before closing, a stored bid can only be opened for its own supplier. Afterward it can also be
  opened for an officer, or for a panel member who has made a declaration.
- Neither of those opens it for someone with a recorded conflict with its supplier. Such a person
  can't save a score for it, their earlier scores aren't among those fetched for the award, and a
  conflict is never withdrawn.
- Only its supplier changes a bid, and no bid changes from the closing time on. A tender never
  closes early or reopens.
- Published terms never change. Nor do an award, its scores or its debriefs.
- Given the scored bids, the search's answer gives no lot twice, gives only lots that were bid for,
  and respects the cap. No other such combination beats it under the four rules above.
- A price is only discounted when a whole bundle that has its lot is won, by the largest such
  discount.

These are only tested:
- That replies give nothing else away, such as who has bid before closing.
- Averaging the marks, putting bids in order of receipt, and saving and announcing the search's answer.
- The debriefs' figures and reasons, the checks on input, and the officers' rights.
- That bids survive crashes, and that races with the closing or the award end consistently.

That only evaluators are appointed to panels is checked on every change. The tests also compare the
search with trying every combination. slow/largest_tender.sh runs the largest tender.
