# Sealed tender award service

An HTTP service that keeps suppliers' bids sealed until closing, collects scores from evaluators who
have no conflict, and awards the best combination of lots under the published rules.

## Running it
    stet build
    ADMIN_NAME=admin ADMIN_PASSWORD='a long password' MIN_BIDDING_SECONDS=2 tmp/main

It listens on `HOST` and `PORT` (127.0.0.1:8080), and keeps its records in the folder `DATA` (data).
All of the records stay in memory, and the largest tender has about 80 MB of them.

`MIN_BIDDING_SECONDS` is the least time from publishing a tender to its closing, so that rivals have
time to see it. It's a whole number from 0 to 31,536,000, and the server won't start with any other
value. The 2 above is only for the example below. For real tenders, leave it out to get a day (86,400),
or set what your rules require. Changing it doesn't affect a tender that's already published.

An administrator is an officer who also approves the other officers. To replace one, restart with an
`ADMIN_NAME` that no account has, and have the new administrator dismiss the earlier one. The
officers and evaluators whom that one approved stay approved, so check `GET /officers` and
`GET /evaluators`. A name that's in use adds nobody and changes no password, and the log warns if its
account isn't now an administrator.

Anyone can join as a supplier, but can't bid until an officer approves them. The service can't tell
that two accounts are one firm, so the officer has to check that first. A firm with two approved
accounts could get around the cap. Suppliers who joined before approval was needed count as approved.

If a supplier is shut out of its account, an officer suspends that one, approves a new one and excludes
the old one's bids, and an administrator links the two. Linked accounts are one firm for good, so a
conflict with any of them is a conflict with all. The cap is still per account. The service only knows
of the links that it's given, so a conflict doesn't reach an account that nobody has linked.

Anyone can join as an evaluator too, but gets no seat on a panel until an administrator approves them.
The administrator must check who an evaluator is, since an officer with an approved second account
could score a tender alone. Evaluators who joined before approval was needed count as approved, so
check those too. Take a backup before upgrading, since an earlier release can't read the upgraded data.

This runs a whole tender, from another shell:

```sh
send() { curl -sS -X "$1" "127.0.0.1:8080$2" -H "Authorization: Bearer $3" --json "${4:-}"; echo; }
field() { python3 -c "import json, sys; print(json.load(sys.stdin)['$1'])"; }
enter() { curl -sS "127.0.0.1:8080/$1" --json "{\"password\": \"a long password\", $2}" | field token; }

officer=$(enter login '"name": "admin"')
acme=$(enter join '"name": "acme", "role": "supplier"')
eve=$(enter join '"name": "eve", "role": "evaluator"')
send PUT /suppliers/acme "$officer"
send PUT /evaluators/eve "$officer"

tender=/tenders/$(send POST /tenders "$officer" '{
  "title": "School meals", "closes_at": "'"$(date -u -d '+5 seconds' +%FT%TZ)"'",
  "lots": [{"title": "North", "budget_cents": 100000}, {"title": "South", "budget_cents": 80000}],
  "price_weight": 60, "criteria": [{"name": "Taste", "weight": 30}, {"name": "Waste", "weight": 10}],
  "tiebreaks": ["higher_quality", "lower_price"], "max_lots_per_supplier": 2}' | field id)
send PUT "$tender/panel/eve" "$officer"
send PUT "$tender/bid" "$acme" '{
  "quotes": [{"lot": 1, "price_cents": 90000, "proposal": "Soup"},
             {"lot": 2, "price_cents": 70000, "proposal": "Stew"}],
  "bundles": [{"lots": [1, 2], "discount_percent": 7.5}]}'

sleep 7
send POST "$tender/declaration" "$eve" '{"conflicts": []}'
send PUT "$tender/bids/acme/scores" "$eve" '{"lots": [{"lot": 1, "marks": [80, 60]}, {"lot": 2, "marks": [70, 60]}]}'
send POST "$tender/award" "$officer"
send GET "$tender/bids/acme/debrief" "$acme"
send GET /suppliers/acme "$acme"
```

| Route | Who | What it does |
|-|-|-|
| `POST /join`, `POST /login` | anyone | Returns a bearer token. A role is `supplier`, `evaluator` or `officer` |
| `POST /logout` | signed in | Ends the token |
| `POST /password` | signed in | Takes `old_password` and `new_password`, ends all of the caller's tokens, and returns a new one |
| `PUT`, `DELETE /officers/:name` | administrator | Approves or dismisses an officer, or dismisses an earlier administrator |
| `GET /officers` | officer | Lists everyone who joined as an officer or has been an administrator, newest first (`?from=&limit=`), and whether each is now `approved` and an `administrator` |
| `GET /evaluators` | officer | Lists evaluators, newest first (`?from=&limit=`), and whether each is approved |
| `PUT`, `DELETE /evaluators/:name` | administrator | Approves an evaluator for new seats, or takes that back |
| `PUT`, `DELETE /suppliers/:name` | officer | Approves or suspends a supplier, for every tender |
| `PUT /suppliers/:name/same-as/:other` | administrator | Links two suppliers' accounts as one firm, for good |
| `GET /suppliers` | officer | Lists suppliers, newest first (`?from=&limit=`), and whether each is approved |
| `GET /suppliers/:name` | that supplier, officer | Lists its bids, latest tender first (`?from=&limit=`), with the lots quoted, excluded and won. An officer sees and counts only closed tenders |
| `POST /tenders` | officer | Publishes a tender |
| `GET /tenders`, `GET /tenders/:id` | anyone | Lists tenders (`?from=&limit=`), or shows one and its method |
| `PUT`, `GET`, `DELETE /tenders/:id/bid` | supplier | Lodges or revises (if it's approved), shows, or withdraws its own bid |
| `PUT`, `DELETE /tenders/:id/panel/:name` | officer | Appoints an approved evaluator, or dismisses one |
| `GET /tenders/:id/panel` | officer | Shows conflicts, who has an exclusion, and what's left to score |
| `GET /tenders/:id/bids` | officer, panel | Names the bidders, after closing |
| `POST /tenders/:id/declaration` | panel | Declares conflicts, by suppliers' names |
| `GET /tenders/:id/bids/:supplier` | officer | Shows a whole bid, after closing |
| `GET …/bids/:supplier/proposals` | panel | Shows a bid without its prices |
| `PUT`, `GET …/bids/:supplier/scores` | panel | Saves or shows the evaluator's own marks |
| `PUT`, `DELETE …/bids/:supplier/exclusion` | officer | Excludes a bid's `lots` (by default all) for a `reason`, or reinstates them |
| `GET …/bids/:supplier/exclusion` | that supplier, officer | Shows the excluded lots, why, by whom and when |
| `POST /tenders/:id/award` | officer | Makes the award |
| `GET /tenders/:id/award` | anyone | Names each lot's winner |
| `GET …/bids/:supplier/debrief` | that supplier, officer | Gives prices, points, and why each lot was won or lost |

## How the award is decided
A quote is turned down if an officer has excluded it, or if its exact mean mark on a criterion is under
that criterion's `min_mark` (0 to 100, by default 0). The award is made as if those quotes, and every
bundle that has one, had never been offered. Their debriefs say `excluded` with the `reason`, or
`below_minimum` with the `failed_criteria`. Tenders published before these rules have neither.

A bid earns up to 100 points on a lot. It gets the price weight times the part of the lot's budget
that it saves, after discounts, and each criterion's weight times the panel's mean mark out of 100.
Among the combinations that respect the cap, the award is the one with:

1. the most lots awarded,
2. then the highest sum of each lot's budget times its winner's points,
3. then the best result on the tender's `tiebreaks`, in order. They can be `lower_price`,
   `higher_quality` and `more_suppliers`,
4. then the advantage to the earlier bid.

Each tender's `method` gives the exact rules. The search is exact. At the largest size, which is 500
bids for all of 16 lots, it has taken 65 to 195 seconds, depending on the machine. 20 such bids take
3 to 6 seconds.

## What's proved, and what's tested
The proofs take the sign-in, the store, the HTTP library and the machine's clock on trust. They're
about requests that end without a panic. They know accounts and not people, so one person with two
accounts counts as two. They don't keep anything from whoever can read the data folder or the log.

### Proved of every change, whichever route or job makes it
- Only its supplier changes a bid, and no bid changes from the closing time on. A tender never
  closes early or reopens.
- A tender is only published with at least `MIN_BIDDING_SECONDS` left until it closes. Reading that
  setting is only tested.
- A bid is only lodged or revised by a supplier who is approved at that moment. Only an officer
  approves or suspends a supplier.
- Only an officer publishes a tender, makes its award, or appoints and dismisses its panel.
- Only an evaluator who is approved at that moment gets a new seat on a panel. Only an administrator
  gives that approval or takes it back.
- Only evaluators sit on panels. Only the evaluator makes their declaration of conflicts, between the
  closing and the award. Nobody records another person's conflict, except that a link carries one that
  they already had over to the rest of that firm. A conflict is never withdrawn.
- Only an administrator links accounts.
- A score is only saved by a panel member who has made a declaration, and has no recorded conflict
  with that supplier's firm. Marks are deleted when their evaluator is dismissed, and at no other
  time.
- Only an officer excludes or reinstates, and only between the closing and the award. A bid is only
  excluded if its tender's method allows that.
- Published terms never change, nor which method a tender has. Nor do an award, its panel, its scores
  or its debriefs. That the words of each method stay the same is only tested.
- Accounts that are one firm stay so, and no link takes a conflict away from any of them.
- An award is made from every bid in its tender, once each, as lodged and in order of receipt.
  Unless it's wholly excluded, a bid's quality is the rounded mean of the weighted marks from all of
  the panel who have no conflict with its supplier's firm.
- No lot has two winners, and nobody wins more than the cap. Suppliers win only with quotes that they
  made, that aren't excluded, and that meet every minimum. No other such combination beats the award
  under the four rules above.
- A debrief is saved for each bidder with the award, and has the right lots won and the right prices.
  A price is only discounted when a whole bundle that has its lot is won, by the largest such
  discount. So no discount depends on a quote that was turned down.

All but the last four are also checked as each change is saved. For awards that an earlier release
made, the last three are only tested.

### Proved of today's routes
These are proved of the function behind each route. That the route gives it the right caller and
request, and sends back its answer, is only tested. So is accepting a valid request, apart from a bid.

- Before closing, only its own supplier can read a bid. Afterward so can an officer, and a panel
  member who has made a declaration can read its proposals. Neither can if they have a recorded
  conflict with any account of its supplier's firm.
- Whether a supplier has a sealed bid, and what's in it, makes no difference to anyone else's reply
  or refusal, except that a new bidder is told if a tender is full. Nor does it affect what their
  request saves, apart from bids. This leaves out the routes for accounts, for approving and
  dismissing officers, and for making another tender's award. It says nothing of timing, or of what a
  receipt's id shows (see NOTES.md).
- A supplier's bid is accepted exactly when the supplier is approved, the tender is open, the bid fits
  its terms, and it's a revision or there are fewer than 500 bids. That's once its JSON has been read,
  and if the store has room.
- Approving or suspending a supplier sets its approval as asked, and changes no bid and no other
  account.
- Approving an evaluator, or taking that back, sets their approval as asked, and changes no seat, no
  marks and no other account.
- An accepted link makes the two accounts' firms one, and joins no others. It changes no approval,
  bid, scorecard, award or debrief.
- An accepted request saves its offer or marks as they were sent, or every conflict that it names.
- Only an officer or that supplier can read an exclusion's reason. An accepted exclusion excludes
  just the lots asked for. Neither it nor a reinstatement changes anything else.
- The public notice names the saved winners.
- A supplier's record is only given to an officer or that supplier. It shows nothing won in a tender
  until the award. Then it shows the lots that the award gave that supplier, and the sum of their
  prices in the debrief. That no lot is listed or counted twice is only tested.
- A debrief only says `outscored` if it has the winner with more points, and none of the bidder's
  discounts would have closed the gap. A bundle with a quote that was turned down doesn't count.

### Only tested
- That an award is made once scoring is complete, and that tenders close on time. The proofs only say
  that neither happens wrongly.
- That receipts sort in the order that bids were lodged, and that a revision gets a new one.
- That the routes for accounts, officers and another tender's award don't give a sealed bid away.
- That between the closing and the award, a rival or an evaluator with a conflict can't infer what's
  in a bid.
- That a declaration records no conflict with a firm that it doesn't name, and which conflicts its
  reply and the panel's page show.
- That the debrief a bidder is shown matches the one that was saved.
- The debriefs' points, mean marks, bundles and other reasons, including `excluded`,
  `below_minimum` and the failed criteria.
- That nothing shows whether a quote meets a minimum until the award, that a wholly excluded bid
  needs no scores, and which refusal each exclusion route gives.
- That awards and debriefs from before minimums and exclusion read as they did.
- That asking for an award again during its search doesn't start another.
- The checks on terms and scorecards, the limit on a panel's size, and who may approve officers.
- That a change of password ends the old one and every earlier token, and sets nobody else's.
- That only a later administrator dismisses an earlier one, and that a restart with old settings
  undoes neither that nor a change of password.
- That a restart warns about `ADMIN_NAME` just when its account isn't an administrator.
- That a tender shows the `method` that it was published with. Its words aren't stored, so the tests
  compare them with the files in test/data.
- Who may list suppliers, evaluators and officers, what the lists show, and that a suspended supplier
  can still read and withdraw its bid.
- The rest of a supplier's record: that officers and the supplier do get it, which refusal others
  get, its count, order and pages, and each entry's other fields.
- That data from before suppliers or evaluators needed approval opens, with them approved, and that
  its conflicts follow a link.
- That bids survive crashes, and that races with the closing or the award end consistently.

The tests also compare the search with trying every combination, and break each checked rule on
purpose. slow/largest_tender.sh runs the largest tender, once with every quote standing and once with
all but one bid turned down, and slow/largest_firm.sh runs it with all of its bidders linked.
test/long_record.py reads the largest page of a record. A record looks through every tender, which
has taken 0.1 seconds for 100,000 of them.
