# Reviews

## 2027-01-07, of 0a6bab6
**No bug found.** All of this was tried on the built server:
- 1,200 random tenders with many ties, revisions, withdrawals, bundles, minimums, exclusions, late
  conflicts and dismissals. Every award and debrief agreed with a separate model that tries every
  combination, and so did every page of the suppliers' records after a kill.
- The routes that read bids, marks, exclusions, awards and suppliers, as seven kinds of caller,
  before closing, after it and after the award.
- Odd names, dates, numbers, text and cursors, reused idempotency keys, and bodies of about 1 MB.
- A bid whose body ends after closing, and eight requests for one award at once. During a search: an
  exclusion, the officer's dismissal, a client that hangs up, and a kill.
- A second server on the same data, and a journal cut in half. The server refuses to start on either.
- 500 bids on 16 lots with 20 evaluators. The award took 117 s, or 273 s beside nine other large
  awards. Meanwhile, bids in another tender were each answered within 0.2 s.

Not tried: a full disk, a clock that's set back, and upgrades, which the project's own tests cover
in part.

### For the owner to decide
Each of these was seen, and none breaks a written rule. The likeliest to do harm come first.

1. **An officer can score a tender alone.** olga joined again as the evaluator olga2, dismissed the
   panel, appointed olga2, gave a bid 100 and made the award. Nobody approves evaluators, and as an
   officer she can read the prices. The panel's page shows no sign of the dismissed evaluator, whose
   marks are deleted. Should a second officer have to agree to a change of panel after closing?
2. **A conflict doesn't follow a firm to a new account.** eve had declared a conflict with acme. The
   firm then bid as acme2, which is what NOTES.md advises for a lost password. eve declared nothing
   new, and could read and score that bid. An officer can't record a conflict for her.
3. **A tiny lot can cost the buyer a huge one.** With a cap of 1, acme quoted 50,000,000 cents on a
   huge lot and 100 on a tiny one. bolt quoted 100,000,000 on the huge lot alone, with the same marks.
   bolt got the huge lot, so buying a lot of 100 cents cost 50,000,000 more. That's the published
   rule. The officer's only way around it is to exclude acme's sound quote on the tiny lot.
4. **Whoever runs the machine can read sealed bids.** A sealed proposal is plain text in the data
   folder, and the log says which account sent a bid to which tender. Only the server's user can read
   the data's files. It matters if an officer also runs the server or keeps its backups.
5. **A debrief can give away the winner's price.** With only price counting and a budget of 100,000,
   the loser was shown the winner's 38.77 points, which gives its price of 61,230 to within 10 cents.
6. **A conflict can't be declared once the award is made** (409 `awarded`), nor with a supplier who
   has no bid in the tender (400). So one that comes to light late isn't on record for the next tender.
7. **A lifted exclusion leaves no record.** Its supplier gets 404, and the reason is gone.
8. **A full tender shows when a sealed bid is withdrawn.** A 501st supplier got 409 `too_many_bids`,
   and then 201 once another had withdrawn.
9. **An officer's view of a record leaves out open tenders,** so it gave `bid_count` 0 for a supplier
   with three sealed bids. The ticket asked for them all, but SPEC.md rules that out, and this review
   agrees with keeping them sealed. It's still the open question in NOTES.md.
