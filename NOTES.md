# Notes

## Rules that must always hold
1. Until closing, nobody but me can see my bid, or tell what's in it. Nor can they tell whether I have
   one, apart from the two limits under "Tenders and bids".
2. Nobody else changes my bid, even by approving, suspending or listing suppliers. After closing,
   nobody can add, change or withdraw one.
3. Only a supplier who is approved at that moment can lodge or revise a bid, and only an officer can
   approve or suspend one.
4. No tender is published with less than the minimum time to bid.
5. The rules don't change once they're published, and nor does an award once it's made.
6. Nobody gets a new seat on a panel unless an administrator has approved them.
7. An evaluator who has a conflict with a supplier never reads or scores its bids, or those of any
   account that's linked to it.
8. Only an officer excludes or reinstates, only between closing and the award, and only officers and
   that supplier see the reason.
9. No lot goes to two suppliers, to one who didn't bid for it, or to a quote that's excluded or under a
   published minimum. Nobody wins more than the cap.
10. No combination of the quotes that weren't turned down beats the award under the published rules,
    with ties settled as published.
11. My discount only counts if I win the whole bundle, so none depends on a quote that was turned down.
12. Only officers and the supplier itself can read its record.
13. The lots that my record says I won, and their total price, agree with the award and with my debrief.
14. Once I've changed my password, nobody gets in by the old one or by an earlier token.

## Other rules
These are the ones that neither SPEC.md nor README.md gives.

### Accounts and approvals
- An account's role is fixed when it joins, and accounts aren't deleted. Routes take a name exactly
  as it was spelled at joining.
- A change of password gets 403 if the old one is wrong, and 400 if joining would refuse the new one.
  If the two are the same, the password stays, and the earlier tokens still end.
- Administrators who were added before administrators could be dismissed can't dismiss each other.
  Approving an administrator as an officer gets 403. What a dismissed officer or administrator did
  stands, and they can be approved again, as an ordinary officer.
- An unapproved or suspended supplier's bid gets 403 `not_approved`, even if the tender is closed or
  full. A bid that it had lodged is scored, and can win unless it's excluded. It can read that bid's
  exclusion and debrief.
- Seating an unapproved evaluator gets 409 `not_approved`, even on a full panel. They can declare and
  score from a seat that they already hold, and seating them there again gets 204. Once they're
  dismissed from it, it would be a new seat.
- Repeating a request with its idempotency key returns the first reply and saves nothing, even for a
  supplier who has since been suspended. An administrator who is now an ordinary officer gets 403
  `forbidden` for repeating an officer's approval, and 409 `role_lowered` for an evaluator's or a link.

### Tenders and bids
- There's one buyer, so any approved officer may act on any tender. A tender can't be canceled.
- A tender that closes too soon gets 400 for `closes_at`. The time counts from when it's saved, and
  exactly the minimum is enough, unless that's 0, since the closing has to be in the future.
- The weights of the price and of 1 to 20 criteria add up to 100. Amounts are whole cents, up to 10^13.
- A price can't be over its lot's budget, and a proposal has at most 10,000 bytes. A bid has at most 50
  bundles. Each has at least two lots, all quoted, and no more than the cap.
- The number of bids is secret until closing, with two accepted limits. One is that a full tender
  says so. The other is that a receipt starts with the time, or with a counter if the clock hasn't
  moved on since the last one. So it counts the bids and tenders that were made earlier in the same
  millisecond, or since the clock was set back. That doesn't say whose they were, in which tender, or
  what was in them.
- Bids can be read once the closing has been saved, which is usually within two seconds of its time.

### Conflicts and scores
- The service only knows of the conflicts that evaluators declare. A declaration may be empty, and can
  only name accounts that have a bid in that tender. Its reply has every bidder that the evaluator's
  conflicts cover.
- An evaluator can add conflicts and revise marks until the award, when their access ends.
- A conflict that's declared late, or that a link brings, takes that evaluator's marks for the firm's
  bids out of every award that's still to be made.
- Nobody else ever sees one evaluator's marks, apart from the panel's means in the debriefs.
- A request for a link is refused in this order: 401, 403 for anyone but an administrator, 404 unless
  both names are suppliers', and 400 for the same name twice.

### Exclusions
- A new exclusion replaces the whole of the earlier one, including who made it and when. No record is
  kept of one that was replaced or lifted. `"lots": null` gets 400, and doesn't mean all of them.
- An exclusion is refused in this order: 400 for a malformed body, 403 `sealed`, 404 for no bid, 409
  `not_in_method`, 409 `awarded`, and 400 for a lot that the bid doesn't quote. A reinstatement never
  gets `not_in_method`. A supplier who asks for its own exclusion before closing gets 404.
- The panel isn't told of exclusions, so a scorecard covers the excluded lots too. An excluded bid's
  marks are kept, and count again if it's reinstated.

### Awards, debriefs and records
- Scoring is complete when each evaluator has scored every bid that they have no conflict with, and
  each bid has at least one scorecard. Wholly excluded bids don't count. An award is made even if no
  lot has a winner.
- If the marks that count or the excluded lots change during the search, the request gets 409
  `scores_changed` and can be repeated. If the change leaves a bid to be scored, it gets
  `scoring_incomplete`. Asking for an award that has been made returns it, and asking during its
  search waits for it.
- The public notice has no prices. A debrief shows only a winner's name and total points, even where
  those give the winner's price away, as when only price counts. Points are rounded down to a
  hundredth, and if that hides the winner's lead, the debrief says so.
- A debrief has every lot and bundle that was offered. A lot that's both excluded and under a minimum
  is `excluded`.
- A bidder whose bundle would have matched the winner on a lot is told that the bundle lost as a
  whole, unless it has a quote that was turned down. It isn't told which rule decided that, since
  finding out would take another search.
- A request for a supplier's record is refused in this order: 401, 403 for anyone but an officer or
  that supplier, 400 for a bad `limit`, and 404 for a name that isn't a supplier's.
- A record's `excluded` has only the lots that an officer excluded, and not those under a minimum.
