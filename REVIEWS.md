# Reviews

## 2027-01-07, of 0a6bab6
**No bug found.** All of this was tried on the built server:
- 1,200 random tenders with many ties, revisions, withdrawals, bundles, minimums, exclusions, late
  conflicts and dismissals. Every award and debrief agreed with a separate model that tries every
  combination, and so did every page of the suppliers' records after a kill.
- The routes that read bids, marks, exclusions, awards and suppliers, as seven kinds of caller,
  before closing, after it and after the award.
- Odd names, dates, numbers, text and cursors, reused idempotency keys, and bodies of about 1 MB.
- A bid whose body ends after closing, and eight requests for one award at once. During a search: an
  exclusion, the officer's dismissal, a client that hangs up, and a kill.
- A second server on the same data, and a journal cut in half. The server refuses to start on either.
- 500 bids on 16 lots with 20 evaluators. The award took 117 s, or 273 s beside nine other large
  awards. Meanwhile, bids in another tender were each answered within 0.2 s.

Not tried: a full disk, a clock that's set back, and upgrades, which the project's own tests cover
in part.

### For the owner to decide
Each of these was seen, and none breaks a written rule. The likeliest to do harm come first.

1. **An officer can score a tender alone.** olga joined again as the evaluator olga2, dismissed the
   panel, appointed olga2, gave a bid 100 and made the award. Nobody approves evaluators, and as an
   officer she can read the prices. The panel's page shows no sign of the dismissed evaluator, whose
   marks are deleted. Should a second officer have to agree to a change of panel after closing?
2. **A conflict doesn't follow a firm to a new account.** eve had declared a conflict with acme. The
   firm then bid as acme2, which is what NOTES.md advises for a lost password. eve declared nothing
   new, and could read and score that bid. An officer can't record a conflict for her.
3. **A tiny lot can cost the buyer a huge one.** With a cap of 1, acme quoted 50,000,000 cents on a
   huge lot and 100 on a tiny one. bolt quoted 100,000,000 on the huge lot alone, with the same marks.
   bolt got the huge lot, so buying a lot of 100 cents cost 50,000,000 more. That's the published
   rule. The officer's only way around it is to exclude acme's sound quote on the tiny lot.
4. **Whoever runs the machine can read sealed bids.** A sealed proposal is plain text in the data
   folder, and the log says which account sent a bid to which tender. Only the server's user can read
   the data's files. It matters if an officer also runs the server or keeps its backups.
5. **A debrief can give away the winner's price.** With only price counting and a budget of 100,000,
   the loser was shown the winner's 38.77 points, which gives its price of 61,230 to within 10 cents.
6. **A conflict can't be declared once the award is made** (409 `awarded`), nor with a supplier who
   has no bid in the tender (400). So one that comes to light late isn't on record for the next tender.
7. **A lifted exclusion leaves no record.** Its supplier gets 404, and the reason is gone.
8. **A full tender shows when a sealed bid is withdrawn.** A 501st supplier got 409 `too_many_bids`,
   and then 201 once another had withdrawn.
9. **An officer's view of a record leaves out open tenders,** so it gave `bid_count` 0 for a supplier
   with three sealed bids. The ticket asked for them all, but SPEC.md rules that out, and this review
   agrees with keeping them sealed. It's still the open question in NOTES.md.

## 2027-01-07, of 25ea517
This looked where the review above didn't. **It found one small bug, in the log,** and none in a bid,
an award or who may see them.

### The bug: every restart warns that a working administrator isn't one
- **Input:** start the server on an empty folder with README.md's `ADMIN_NAME=admin` and
  `ADMIN_PASSWORD`. Stop it, and start it again with the same settings.
- **Right answer:** no warning about the administrator. admin still holds office, logs in and approves
  officers (204). The release 0424ff3 gives no warning on the same steps.
- **What it did:** it logged `WARNING: no working admin has the admin's name. A member has it or once
  had it, so it isn't added again. To add an admin, give a new name`. That's false, and its advice adds
  an administrator who outranks the real one. It's also, word for word, the warning that's given when a
  supplier has taken the name, so an operator can't tell that failure from an ordinary restart.

### What was tried
On the built server:
- Upgrades from b2f5bd4, 0424ff3 and cda29cd, each directly and all in turn, with 180 tenders that were
  open, half scored or awarded. Old replies, tokens and idempotency keys held, and the records and pages
  of suppliers were right. Each old release refused the upgraded data, and left it usable.
- Full memory, and a journal that couldn't grow, across a closing. No accepted bid was lost, and no
  late one was taken.
- 25 kills among 60,000 revisions by 16 suppliers at once. Every revision that got a receipt was kept,
  unless a later one had replaced it.
- Data files that were changed, cut, emptied or missing, and a folder that was linked, or replaced
  while in use. Only a cut lost anything (gap 13).
- Twelve writes as six kinds of caller who may not make them, including a dismissed officer who
  repeats its idempotency keys. 38 odd names were taken from joining through to the debrief.
- 500 bids of the largest size at once, which took under a second. The largest award took 140 s within
  400 MB, and 179 s beside 32 busy readers. SIGTERM during its search saved nothing. Beside eight large
  searches, a login and a small award each took under 0.1 s.

In scenes that aren't committed: a clock set back across a restart, both between two tied bids and
after closing, a clock that jumps forward, and a full disk at the closing and at the award.

Not tried: a real disk that's full, a power cut, and running behind a proxy.

### For the owner to decide
These go on from the nine above. Each was seen, and the likeliest to do harm come first.

10. **Nobody can list the officers.** admin approved a spare account, and was then replaced and
    dismissed. The spare went on to publish a tender, exclude its bid and make the award. No route lists
    the officers, and the log doesn't say whom an approval was for. So a new administrator can't find
    what a dishonest one left behind. Nor does a tender or its notice say who published or awarded it.
11. **A tender needn't stay open for any length of time.** One was published to close in 0.2 seconds. A
    supplier who was ready for it bid the whole budget, was marked 0, and won. Should there be a minimum?
12. **A stranger's bid in a tender from an earlier release can't be stopped.** A stranger bid 1 cent
    under 0424ff3. After the upgrade it was suspended and marked 0, and still beat a bid of 80,000 that
    was marked 100. Excluding it got 409 `not_in_method`, and a tender can't be canceled. NOTES.md's cure
    for a supplier who is shut out needs an exclusion too, so it doesn't work in such a tender.
13. **A journal that has lost its end can be accepted, and change an award.** After an award to acme
    the server was killed, and state.1 was cut inside acme's last revision, as a partial copy might be.
    The server started, and only its log said that some bytes were incomplete. The revision and the award
    were gone, and scoring again gave the lot to bolt. That's how the store recovers from a crash, and
    it did refuse a file that was cut after a clean restart and stop. README.md says to take a backup,
    but not how.
14. **A clock that's briefly fast opens sealed bids for good.** In a scene, it ran two days ahead for
    five seconds. Once it was right again, a day before the published closing, an officer could read the
    bids and a revision got `closed`. Nothing records that the tender closed early.
15. **Suspension doesn't stop a thief.** Someone with acme's password changed it, which shut acme out.
    After an officer suspended the account, the thief still read acme's sealed bid, and withdrew it.
    Should an officer be able to freeze an account?
