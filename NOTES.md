# Notes

## Open questions about the spec
- **Is a combination that leaves a lot unawarded ever "the best"?** A cap can force a choice between
  buying every lot and getting more value from fewer. We assume that the buyer needs every lot, so
  the number of lots awarded comes first, and value second.
- **How many lots can a tender have?** With bundles, the work of finding the exact best combination
  can triple with each lot, and a search that may give up could leave a closed tender with no award.
  So a tender with more than 16 lots is refused when it's published.
- **How far does a conflict reach?** We take it to be between a person and a supplier, so it covers
  that supplier's bids in every tender, and can't be withdrawn. The service only knows of the
  conflicts that evaluators declare.

## Rules that must always hold
1. Until closing, nobody but me can see my bid, or tell what's in it.
2. After closing, nobody can add, change or withdraw a bid.
3. An evaluator who has a conflict with a supplier never reads or scores its bids.
4. No lot goes to two suppliers or to one who didn't bid for it, and nobody wins more than the cap.
5. No other combination beats the award under the published rules, with ties settled as published.
6. My discount only counts if I win the whole bundle.
7. The rules don't change once they're published, and nor does an award once it's made.
