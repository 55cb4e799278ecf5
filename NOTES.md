# Notes

## Rules that must always hold
1. Until closing, nobody but me can see my bid, or tell what's in it.
2. After closing, nobody can add, change or withdraw a bid.
3. An evaluator who has a conflict with a supplier never reads or scores its bids.
4. No lot goes to two suppliers or to one who didn't bid for it, and nobody wins more than the cap.
5. No combination of the quotes that weren't turned down beats the award under the published rules,
   with ties settled as published.
6. My discount only counts if I win the whole bundle.
7. The rules don't change once they're published, and nor does an award once it's made.
8. Only a supplier who is approved at that moment can lodge or revise a bid, and only an officer can
   approve or suspend one.
9. Approving, suspending or listing suppliers never changes a bid, or tells anyone whether a supplier
   has a sealed one.
10. Once I've changed my password, nobody gets in by the old one or by an earlier token.
11. A quote that's excluded or under a published minimum never wins, and no discount depends on it.
12. Only an officer excludes or reinstates, only between closing and the award, and only officers and
    that supplier see the reason.
13. Only officers and the supplier itself can read its record.
14. The lots that my record says I won, and their total price, agree with the award and with my debrief.
15. No tender is published with less than the minimum time to bid.
16. Nobody gets a new seat on a panel unless an administrator has approved them.
17. An evaluator who has a conflict with one of a firm's linked accounts never reads or scores a bid
    from any of them.

## Other rules
- An account's role is fixed when it joins, and accounts aren't deleted. Routes take a name exactly
  as it was spelled at joining.
- A change of password gets 403 if the old one is wrong, and 400 if joining would refuse the new one.
  If the two are the same, the password stays, and the earlier tokens still end.
- There's no password reset, since whoever could reset one could open sealed bids. If a supplier is
  shut out, an officer suspends that account, approves a new one, and excludes the old one's bids,
  and an administrator links the two.
- No administrator can dismiss themselves or a later one. Those who were added before administrators
  could be dismissed can't dismiss each other. Approving an administrator as an officer gets 403.
- A dismissed administrator is like any dismissed officer: what they did stands, and they can be
  approved again, as an ordinary officer. A restart with the old settings doesn't bring them back.
- A supplier starts unapproved, and suspending one makes it unapproved again. Those who joined before
  approval was needed count as approved. An approval stands if its officer is dismissed.
- An unapproved supplier's bid gets 403 `not_approved`, even if the tender is closed or full. Repeating
  an earlier request with its idempotency key returns that request's reply, and saves nothing.
- Suspension leaves a lodged bid standing: it's scored, and can win unless it's excluded. Its supplier
  can still read it, withdraw it until closing, and read its exclusion and its debrief.
- An evaluator starts unapproved, and those who joined before approval was needed count as approved.
  An approval stands if its administrator is dismissed. An administrator may also seat those whom they
  approve.
- Seating an unapproved evaluator gets 409 `not_approved`, even on a full panel. A seat that they hold
  stands, with its marks: they can still declare and score, and seating them there again gets 204.
  Once they're dismissed from it, it would be a new seat.
- A minimum applies to the exact mean of the marks that count, even if the criterion's weight is 0.
  Until the award, nothing shows whether a quote meets one.
- A new exclusion replaces the whole of the earlier one, including who made it and when. No record is
  kept of one that was replaced or lifted. `"lots": null` gets 400, and doesn't mean all of them.
- An officer's exclusion is refused in this order: 400 for a malformed body, 403 `sealed`, 404 for no
  bid, 409 `not_in_method`, 409 `awarded`, and 400 for a lot that the bid doesn't quote.
- A supplier who asks for its own exclusion before closing gets 404, since there's none.
- A tender that was published before minimums and exclusion keeps its rules, and shows a `min_mark`
  of 0. Reinstating a bid in it is answered as in any other tender, and changes nothing.
- The panel isn't told of exclusions, and a scorecard still covers the whole bid. An excluded bid's
  marks are kept, and count again if it's reinstated.
- There's one buyer, so any approved officer may act on any tender. A tender can't be canceled.
- A tender that closes too soon gets 400 for `closes_at`. The time counts from when it's saved, and
  exactly the minimum is enough, unless that's 0, since the closing has to be in the future.
- A tender has 16 lots at most, since the search for the award can triple with each lot.
- Awarding the most lots comes before value, since the budget says what the buyer will pay. So with
  a cap of one, the only bidder for a tiny lot gets it, even if it was the cheapest for a huge one.
- The weights of the price and of 1 to 20 criteria add up to 100. Amounts are whole cents, up to 10^13.
- A price can't be over its lot's budget. A bundle has at least two lots, all quoted, and no more
  than the cap.
- A bid has at most 50 bundles, and 10,000 bytes of proposal for each lot. A tender takes at most 500
  bids, and a supplier who is refused for that learns that it's full. A panel has at most 20 people.
- The number of bids is secret until closing, with two accepted limits. One is that a full tender
  says so. The other is that a receipt starts with the time, or with a counter if the clock hasn't
  moved on since the last one. So it counts the bids and tenders that were made earlier in the same
  millisecond, or since the clock was set back. That doesn't say whose they were, in which tender, or
  what was in them.
- Bids are refused from the closing time exactly. They can be read once the closing has been saved,
  which is usually within two seconds.
- An evaluator reads nothing in a bid until they've made a declaration, which may be empty. They can
  add conflicts and revise marks until the award, when their access ends.
- A conflict is between a person and a firm. It's permanent, and covers every tender. The service
  only knows of the conflicts that evaluators declare. A declaration can only name an account that has
  a bid in that tender, and its reply has every bidder that the evaluator's conflicts cover.
- Accounts that are linked, directly or through others, are one firm for good. A link that was a
  mistake can't be undone. It only affects conflicts, so approvals, bids, records and the cap stay per
  account. A request for a link is refused in this order: 401, 403 for anyone but an administrator,
  404 unless both names are suppliers', and 400 for the same name twice.
- A conflict that's declared late, or that a link brings, takes that evaluator's marks for the firm's
  bids out of every award that's still to be made. Awards that were already made stand.
- Dismissing an evaluator deletes their marks in that tender. Nobody else ever sees one evaluator's
  marks, apart from the panel's means in the debriefs.
- The award waits until each evaluator has scored every bid that they have no conflict with, and each
  bid has at least one scorecard. A bid whose lots are all excluded needs none. A lot with no quote
  left goes to nobody, even if that's every lot.
- If the marks that count or the excluded lots change during the search, the request gets 409
  `scores_changed` and can be repeated. If the change leaves a bid to be scored, it gets
  `scoring_incomplete`. Asking for an award that has been made returns it, and asking during its
  search waits for it.
- The public notice has no prices. A debrief shows only a winner's name and total points. It keeps
  those points even where they give the winner's price away, as when only price counts.
- A bidder whose bundle would have matched the winner on a lot is told that the bundle lost as a
  whole. It isn't told which rule decided that, since finding out would take another search.
- A debrief has every lot and bundle that was offered. A lot that's both excluded and under a minimum
  is `excluded`. A bundle that has a turned-down quote is never given as why another lot was lost.
- A debrief's points are rounded down to a hundredth. If that hides the winner's lead, it says so.
- A request for a supplier's record is refused in this order: 401, 403 for anyone but an officer or
  that supplier, 400 for a bad `limit`, and 404 for a name that isn't a supplier's.
- An officer's view of a record leaves out the tenders that are still open, from `bids`, `bid_count`
  and `next`, as if there were no bid. The supplier sees them all.
- A record's `excluded` has only the lots that an officer excluded, and not those under a minimum.
