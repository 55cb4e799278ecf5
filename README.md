# Sealed tender award service

This HTTP service lets a public buyer run a *tender*, which is a competition among suppliers for a
purchase. It keeps the suppliers' bids sealed until the closing time, and then collects marks for their
quality from evaluators who have no conflict of interest. From the marks and the prices, it works out
who wins under the rules that the buyer published.

## How a tender works
1. An *officer*, who acts for the buyer, publishes the tender. It's split into *lots*, which are parts
   of the purchase that can go to different suppliers, and there can be up to 16. Its *cap* is the most
   lots that one supplier may win.
2. Each *supplier* lodges a bid, and can revise or withdraw it until the closing. A bid has a *quote*,
   which is a price and a written proposal, for each lot that the supplier wants. It may also have
   *bundles*, which are sets of lots with a discount that only counts if the supplier wins all of them.
3. The officer appoints *evaluators* to the tender's *panel*. After the closing, each of them declares
   any conflicts with the bidders. They then mark the other bidders' proposals, without seeing prices.
4. An officer may *exclude* some or all of a bid's quotes, and has to give a reason.
5. Once the scoring is complete, an officer asks for the *award*, which is the choice of a winner for
   each lot. Anyone can read who won. Each bidder also gets a private *debrief*, which says why it won
   or lost each lot.

Anyone can join in any of the three roles, but has to be approved before acting in it. Officers approve
suppliers. An *administrator* is an officer who also approves the evaluators and the other officers.

## Run a tender
Build the server and start it. The last setting lets the example's tender close within seconds, so
leave it out for real tenders.

    stet build
    ADMIN_NAME=admin ADMIN_PASSWORD='a long password' MIN_BIDDING_SECONDS=2 tmp/main

Then run this in another shell. It needs curl and Python, and a server on which acme and eve haven't
joined yet. It takes about seven seconds.

```sh
send() { curl -sS -X "$1" "127.0.0.1:8080$2" -H "Authorization: Bearer $3" --json "${4:-}"; echo; }
field() { python3 -c "import json, sys; print(json.load(sys.stdin)['$1'])"; }
enter() { curl -sS "127.0.0.1:8080/$1" --json "{\"password\": \"a long password\", $2}" | field token; }

# A supplier and an evaluator join, and the administrator approves them.
officer=$(enter login '"name": "admin"')
acme=$(enter join '"name": "acme", "role": "supplier"')
eve=$(enter join '"name": "eve", "role": "evaluator"')
send PUT /suppliers/acme "$officer"
send PUT /evaluators/eve "$officer"

# The administrator, who is also an officer, publishes a tender and appoints its panel.
tender=/tenders/$(send POST /tenders "$officer" '{
  "title": "School meals", "closes_at": "'"$(date -u -d '+5 seconds' +%FT%TZ)"'",
  "lots": [{"title": "North", "budget_cents": 100000}, {"title": "South", "budget_cents": 80000}],
  "price_weight": 60, "criteria": [{"name": "Taste", "weight": 30}, {"name": "Waste", "weight": 10}],
  "tiebreaks": ["higher_quality", "lower_price"], "max_lots_per_supplier": 2}' | field id)
send PUT "$tender/panel/eve" "$officer"

# acme bids for both lots, and offers 7.5% off if it wins both.
send PUT "$tender/bid" "$acme" '{
  "quotes": [{"lot": 1, "price_cents": 90000, "proposal": "Soup"},
             {"lot": 2, "price_cents": 70000, "proposal": "Stew"}],
  "bundles": [{"lots": [1, 2], "discount_percent": 7.5}]}'

# After the closing, eve declares no conflicts and marks each lot for taste and waste.
sleep 7
send POST "$tender/declaration" "$eve" '{"conflicts": []}'
send PUT "$tender/bids/acme/scores" "$eve" '{"lots": [{"lot": 1, "marks": [80, 60]}, {"lot": 2, "marks": [70, 60]}]}'

# The officer makes the award, and acme reads its debrief and its record.
send POST "$tender/award" "$officer"
send GET "$tender/bids/acme/debrief" "$acme"
send GET /suppliers/acme "$acme"
```

It prints an empty line for each reply that has no body, and five lines of JSON. Your ids and times
will differ, and the long lines are wrapped here. The first three are acme's receipt, eve's conflicts
and the public notice of the award, which says that acme won both lots.

```json
{"receipt":"06647c8ab899a0e877758cad51b97672","lodged_at":"2027-01-07T15:32:06.340Z"}
{"conflicts":[]}
{"awarded_at":"2027-01-07T15:32:13.375Z",
 "lots":[{"lot":1,"title":"North","winner":"acme"},{"lot":2,"title":"South","winner":"acme"}]}
```

Next is acme's debrief. It won its whole bundle, so each price is 7.5% less than it quoted. On the
first lot, it earned 30 points for quality, and 10.05 for saving 16.75% of the budget.

```json
{"lots":[
  {"lot":1,"outcome":"won","explanation":"You won this lot.","price_cents":83250,
   "mean_marks":[80.00,60.00],"quality_points":30.00,"points":40.05,
   "winner":{"name":"acme","points":40.05}},
  {"lot":2,"outcome":"won","explanation":"You won this lot.","price_cents":64750,
   "mean_marks":[70.00,60.00],"quality_points":27.00,"points":38.43,
   "winner":{"name":"acme","points":38.43}}],
 "bundles":[{"lots":[1,2],"discount_percent":7.50,"won_whole":true}]}
```

Last is acme's *record*, which lists its bids in every tender and what they won.

```json
{"name":"acme","approved":true,"bid_count":1,"bids":[
  {"tender":"06647c8ab5981899d25a24b10f9cb75d","title":"School meals","stage":"awarded",
   "lodged_at":"2027-01-07T15:32:06.340Z","quoted":[1,2],"excluded":[],"won":[1,2],"won_cents":148000}]}
```

## How the award is decided
A quote is *turned down* if an officer has excluded it, or if its exact mean mark on a criterion is
under that criterion's `min_mark`. That minimum is from 0 to 100, is 0 by default, and applies even if
the criterion's weight is 0. The award is made as if those quotes, and every bundle that has one, had
never been offered. Their debriefs say `excluded` with the `reason`, or `below_minimum` with the
`failed_criteria`.

A bid earns up to 100 points on a lot. It gets the price weight times the part of the lot's budget
that it saves, after discounts, and each criterion's weight times the panel's mean mark out of 100.
Among the combinations that respect the cap, the award is the one with:

1. the most lots awarded,
2. then the highest sum of each lot's budget times its winner's points,
3. then the best result on the tender's `tiebreaks`, in order. They can be `lower_price`,
   `higher_quality` and `more_suppliers`,
4. then the advantage to the earlier bid.

So with a cap of 1, the only bidder for a tiny lot gets it, even if it was the cheapest for a huge one.
A lot with no quote left goes to nobody.

Each tender shows its exact rules in its `method`. The search for the best combination is exact. At the
largest size, which is 500 bids for all of 16 lots, it has taken 65 to 195 seconds, depending on the
machine. With 20 such bids, it has taken 3 to 6 seconds.

## Routes
Send the token from joining or logging in as `Authorization: Bearer TOKEN`. A list comes in pages of
50, or of up to 200 with `limit`. To get the following page, pass a page's `next` as `from`.

| Route | Who | What it does |
|-|-|-|
| `POST /join`, `POST /login` | anyone | Returns a bearer token. A role is `supplier`, `evaluator` or `officer` |
| `POST /logout` | signed in | Ends the token |
| `POST /password` | signed in | Takes `old_password` and `new_password`, ends all of the caller's tokens, and returns a new one |
| `PUT`, `DELETE /officers/:name` | administrator | Approves or dismisses an officer, or dismisses an earlier administrator |
| `GET /officers` | officer | Lists everyone who joined as an officer or has been an administrator, newest first (`?from=&limit=`), and whether each is now `approved` and an `administrator` |
| `GET /evaluators` | officer | Lists evaluators, newest first (`?from=&limit=`), and whether each is approved |
| `PUT`, `DELETE /evaluators/:name` | administrator | Approves an evaluator for new seats, or takes that back |
| `PUT`, `DELETE /suppliers/:name` | officer | Approves or suspends a supplier, for every tender |
| `PUT /suppliers/:name/same-as/:other` | administrator | Links two suppliers' accounts as one firm, for good |
| `GET /suppliers` | officer | Lists suppliers, newest first (`?from=&limit=`), and whether each is approved |
| `GET /suppliers/:name` | that supplier, officer | Lists its bids, latest tender first (`?from=&limit=`), with the lots quoted, excluded and won. An officer sees and counts only closed tenders |
| `POST /tenders` | officer | Publishes a tender |
| `GET /tenders`, `GET /tenders/:id` | anyone | Lists tenders (`?from=&limit=`), or shows one and its method |
| `PUT`, `GET`, `DELETE /tenders/:id/bid` | supplier | Lodges or revises (if it's approved), shows, or withdraws its own bid |
| `PUT`, `DELETE /tenders/:id/panel/:name` | officer | Appoints an approved evaluator, or dismisses one |
| `GET /tenders/:id/panel` | officer | Shows conflicts, who has an exclusion, and what's left to score |
| `GET /tenders/:id/bids` | officer, panel | Names the bidders, after closing |
| `POST /tenders/:id/declaration` | panel | Declares conflicts, by suppliers' names |
| `GET /tenders/:id/bids/:supplier` | officer | Shows a whole bid, after closing |
| `GET …/bids/:supplier/proposals` | panel | Shows a bid without its prices |
| `PUT`, `GET …/bids/:supplier/scores` | panel | Saves or shows the evaluator's own marks |
| `PUT`, `DELETE …/bids/:supplier/exclusion` | officer | Excludes a bid's `lots` (by default all) for a `reason`, or reinstates them |
| `GET …/bids/:supplier/exclusion` | that supplier, officer | Shows the excluded lots, why, by whom and when |
| `POST /tenders/:id/award` | officer | Makes the award |
| `GET /tenders/:id/award` | anyone | Names each lot's winner |
| `GET …/bids/:supplier/debrief` | that supplier, officer | Gives prices, points, and why each lot was won or lost |

## Operating the service
### Settings
The server listens on `HOST` and `PORT`, which are 127.0.0.1 and 8080 by default. It keeps its data in
the folder that `DATA` names, which is `data` by default.

`MIN_BIDDING_SECONDS` is the least time from publishing a tender to its closing, so that rivals have
time to see it. It's a whole number from 0 to 31,536,000, and the server won't start with any other
value. By default it's a day (86,400). Changing it doesn't affect a tender that's already published.

`ADMIN_NAME` and `ADMIN_PASSWORD` add an administrator when the server starts. A name that's in use adds
nobody and changes no password, and the log warns if its account isn't now an administrator.

### Looking after accounts
To replace an administrator, restart with an `ADMIN_NAME` that no account has, and have the new
administrator dismiss the earlier one. An approval stands when whoever gave it is dismissed, so then
check `GET /officers` and `GET /evaluators`. Suppliers and evaluators who joined before they needed
approval count as approved, so check those lists after an upgrade too.

There's no way to reset a password, since whoever could reset one could open sealed bids. If a supplier
is shut out of its account, an officer suspends that one, approves a new one and excludes the old one's
bids, and an administrator links the two.

Accounts that are linked, directly or through others, are one *firm*, and a link can't be undone. A
conflict with any of a firm's accounts is a conflict with all of them, in every tender and for good.
A link affects nothing else, so approvals, bids, records and the cap stay per account.

### Limits to know about
- To take a backup, stop the server and copy the whole data folder. A copy whose journal has lost its
  end can open without the latest changes.
- Take a backup before upgrading, since an earlier release may not be able to read the upgraded data.
- A clock that runs fast closes tenders for good. Setting it right doesn't reopen them.
- A bid can't be excluded in a tender that was published before exclusion existed. Such a tender has
  no minimum marks either.
- An administrator who approves their own second account can score a tender alone. So can an officer
  whose second account is approved, so check who an evaluator is before approving them.
- The service can't tell that two accounts are one firm, so check that before approving a supplier.
  A firm with two approved accounts can get around the cap, and a conflict doesn't reach an account
  that nobody has linked.
- Whoever can read the data folder can read sealed bids, and the log shows which accounts have bid.
- All of the data stays in memory, and the largest tender has about 80 MB of it. Reading a supplier's
  record looks through every tender, which has taken 0.1 seconds for 100,000 of them.

## What's proved, and what's only tested
A proof covers every input, and a test covers just the cases that it tries. The proofs take the sign-in,
the store, the HTTP library and the machine's clock on trust. They're about requests that end without
a panic. They know accounts and not people, so one person with two accounts counts as two. They don't
keep anything from whoever can read the data folder or the log.

Each subject below has up to three lists:
- What's **proved of every change** holds whichever route or job changes the data, including one that's
  added later. Unless its list says otherwise, the server also checks it as each change is saved, and
  the tests break it on purpose to see that check work.
- What's **proved of today's routes** is proved of the function behind each route. That the route gives
  that function the right caller and request, and sends back its answer, is only tested. Apart from
  bids, it's also only tested that a valid request is accepted.
- What's **only tested** has no proof.

### Accounts and approvals
Proved of every change:
- Only an officer approves or suspends a supplier.
- Only an administrator approves an evaluator, or takes that approval back.

Proved of today's routes:
- Approving or suspending a supplier sets its approval as asked, and changes no bid and no other
  account.
- Approving an evaluator, or taking that back, sets their approval as asked, and changes no seat, no
  marks and no other account.

Only tested:
- Only an administrator approves or dismisses an officer, and only a later administrator dismisses an
  earlier one.
- A change of password ends the old one and every earlier token, and sets nobody else's.
- A restart with old settings undoes neither a dismissal nor a change of password. It warns about
  `ADMIN_NAME` just when that account isn't an administrator.
- Only officers can list suppliers, evaluators and officers, and the lists show the right people.

### Publishing and closing
Proved of every change:
- Only an officer publishes a tender, and only with at least `MIN_BIDDING_SECONDS` left until it closes.
- Published terms never change, and nor does which method a tender has.
- A tender never closes early or reopens.

Only tested:
- The server reads `MIN_BIDDING_SECONDS` correctly, and refuses terms that make no sense.
- A tender closes on time.
- A tender shows the words of the `method` that it was published with. They aren't stored, so the tests
  compare them with the files in test/data.

### Bidding
Proved of every change:
- Only its supplier changes a bid, and no bid changes from the closing time on.
- A bid is only lodged or revised by a supplier who is approved at that moment.

Proved of today's routes:
- A bid is accepted exactly when its supplier is approved, the tender is open, the bid fits its terms,
  and it's a revision or there are fewer than 500 bids. That's once its JSON has been read, and if the
  store has room.
- An accepted bid is saved as it was sent.

Only tested:
- Receipts sort in the order that bids were lodged, and a revision gets a new one.
- A suspended supplier can still read and withdraw its bid.
- Bids survive crashes, and a revision that races the closing is either counted or refused.

### Keeping bids secret
Proved of today's routes:
- Before closing, only its own supplier can read a bid. Afterward so can an officer, and a panel
  member who has made a declaration can read its proposals. Neither can if they have a recorded
  conflict with any account of its supplier's firm.
- Whether a supplier has a sealed bid, and what's in it, makes no difference to anyone else's reply
  or refusal, except that a new bidder is told if a tender is full. Nor does it affect what their
  request saves, apart from bids. This leaves out the routes for signing in and passwords, for
  approving and dismissing officers, and for making another tender's award. It says nothing of timing,
  or of what a receipt's id shows (see NOTES.md).

Only tested:
- The routes for signing in and passwords, for approving and dismissing officers, and for making
  another tender's award don't give a sealed bid away.
- Between the closing and the award, a rival or an evaluator with a conflict can't infer what's in a
  bid.

### Panels and scores
Proved of every change:
- Only an officer appoints and dismisses a panel. Only an evaluator who is approved at that moment gets
  a new seat on one.
- A score is only saved by a panel member who has made a declaration, and has no recorded conflict
  with that supplier's firm.
- Marks are deleted when their evaluator is dismissed, and at no other time.

Proved of today's routes:
- An accepted scorecard is saved as it was sent.

Only tested:
- A panel has at most 20 people, and a scorecard has to cover each lot of the bid and each criterion.

### Conflicts and firms
Proved of every change:
- Only the evaluator makes their declaration of conflicts, between the closing and the award. Nobody
  records another person's conflict, except that a link carries one that they already had over to the
  rest of that firm. A conflict is never withdrawn.
- Only an administrator links accounts.
- Accounts that are one firm stay so, and no link takes a conflict away from any of them. The server
  doesn't check this one again as it runs.

Proved of today's routes:
- An accepted declaration records every conflict that it names.
- An accepted link makes the two accounts' firms one, and joins no others. It changes no approval,
  bid, scorecard, award or debrief.

Only tested:
- A declaration records no conflict with a firm that it doesn't name. Its reply and the panel's page
  show the right conflicts.

### Exclusions and minimum marks
Proved of every change:
- Only an officer excludes or reinstates, and only between the closing and the award. A bid is only
  excluded if its tender's method allows that.

Proved of today's routes:
- Only an officer or that supplier can read an exclusion's reason.
- An accepted exclusion excludes just the lots asked for. Neither it nor a reinstatement changes
  anything else.

Only tested:
- A wholly excluded bid needs no scores, and each exclusion route gives the right refusal.
- Nothing shows whether a quote meets a minimum until the award.

### The award
Proved of every change:
- Only an officer makes an award. Once it's made, it never changes, and nor do its panel, its scores or
  its debriefs.

Proved of every change that makes an award, but not checked again as the server runs:
- An award is made from every bid in its tender, once each, as lodged and in order of receipt.
  Unless it's wholly excluded, a bid's quality is the rounded mean of the weighted marks from all of
  the panel who have no conflict with its supplier's firm.
- No lot has two winners, and nobody wins more than the cap. Suppliers win only with quotes that they
  made, that aren't excluded, and that meet every minimum. No other such combination beats the award
  under the rules in "How the award is decided".
- A debrief is saved for each bidder with the award, and has the right lots won and the right prices.
  A price is only discounted when a whole bundle that has its lot is won, by the largest such
  discount. So no discount depends on a quote that was turned down.

Proved of today's routes:
- The public notice names the saved winners.

Only tested:
- An award is made once the scoring is complete. The proofs only say that no wrong one is made.
- Asking for an award again during its search doesn't start another, and a request that races the
  award is either counted or refused.
- The largest tender can be awarded. slow/largest_tender.sh runs it once with every quote standing and
  once with all but one bid turned down, and slow/largest_firm.sh runs it with all of its bidders linked.

The tests also compare the search with trying every combination.

### Debriefs and records
Proved of today's routes:
- A debrief only says `outscored` if it has the winner with more points, and none of the bidder's
  discounts would have closed the gap. A bundle with a quote that was turned down doesn't count.
- A supplier's record is only given to an officer or that supplier. It shows nothing won in a tender
  until the award. Then it shows the lots that the award gave that supplier, and the sum of their
  prices in the debrief.

Only tested:
- The debrief that a bidder is shown matches the one that was saved.
- A debrief has the right points, mean marks, bundles and other reasons, including `excluded`,
  `below_minimum` and the failed criteria.
- Officers and the supplier do get its record, and others get the right refusal. It lists and counts no
  lot twice, and has the right count, order, pages and other fields. test/long_record.py reads the
  largest page.

### Earlier releases' data, and backups
The proofs about how an award is made don't cover the awards and debriefs that an earlier release saved.

Only tested:
- Awards and debriefs from before minimums and exclusion read as they did.
- Data from before suppliers or evaluators needed approval opens with them approved, and its conflicts
  follow a link.
- The server starts on a copy of a stopped server's data folder, with its awards, its tokens and its
  sealed bids.
