A quote is one bid's offer for one lot. It's turned down if its exact mean mark on any criterion is under that criterion's min_mark, even if the criterion's weight is 0. The mean is of the marks that count toward the award.
Between the closing and the award, an officer may exclude some or all of a bid's quotes, for a reason that its supplier can read at once, and may reinstate them. A quote that's excluded when the award is made is turned down. A bid whose quotes are all excluded needs no marks.
The award is made as if the quotes that are turned down, and every bundle that has one, had never been offered. The bid's other quotes and bundles stand, as does its place in a tie. A lot with no quote left goes to nobody.
