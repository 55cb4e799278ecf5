A bid earns up to 100 points on a lot: the price weight times the part of the budget that it saves, plus each criterion's weight times its mark out of 100. The panel's mean of the quality points is rounded to the nearest hundredth.
A discount counts only if its whole bundle is won, and is rounded down to a cent on each lot. A lot in several such bundles gets the largest discount.
Each lot has at most one winner, and no supplier wins more than max_lots_per_supplier.
The award covers as many lots as possible. Among those awards, it has the highest sum of each lot's budget times its winner's points.
Ties follow the tiebreaks in order. lower_price is the total price, higher_quality is the sum of each lot's budget times its quality points, and more_suppliers is the number of winners.
If awards are still tied, the earliest bid that they treat differently gets the highest-numbered lot on which they differ for it. A revised bid counts from its last revision.
