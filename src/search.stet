// Finds the best award exactly, by dynamic programming over sets of lots. It takes up to
// 3^lots steps for each bid, whatever the prices and bundles are, so no bidder can make it hang.
part proofs/search

import ./award_rules { exact, is_allowed, is_best, is_subset, may_take, total, worth }
import ./merit { Entry, LotSet, Merit }
import ./terms { Terms }

// Returns the lots that each entry wins. The entries are in the order that they were lodged. Among
// equally good awards, the first entry that they treat differently gets the larger LotSet.
pub fn best_award(tender: Terms, entries: [Entry]) -> List<LotSet> {
  claim is_best(tender, entries, merit.all_lots(tender), result)

  all_lots = merit.all_lots(tender)

  // `merits[free]` is the most that the entries so far can make of the lots in `free`. They're
  // added from last to first, so that the first has the first choice in a tie.
  var merits = List.filled(Int(all_lots) + 1, Merit {}), choices = List<List<LotSet>>()
  for at, entry in reverse entries {
    invariant merits.size == Int(all_lots) + 1 and is_solved(tender, entries[at..], choices, merits)

    round = add_entry(tender, entry, merits)
    proof one_more_is_solved(tender, entries[at..], choices, merits, round)
    merits = round.merits
    choices.insert(0, round.shares)
  }

  var award = List<LotSet>(), free = all_lots
  for at, shares in choices {
    invariant award + follow(choices[at..], free) == follow(choices, all_lots)

    award.push(shares[free])
    free ^= shares[free]
  }

  award
}

// For each set of free lots, the best merit with one more entry, and that entry's share in it.
data Round { merits: List<Merit>, shares: List<LotSet> }

fn add_entry(tender: Terms, entry: Entry, others: [Merit]) -> Round {
  claim is_best_round(tender, entry, others, result)

  own = List.filled_by(others.size, share => {
    if may_win(tender, entry, LotSet(share)) {
      entry.merit(tender, LotSet(share))
    } else {
      Merit {}
    }
  })

  var round = Round { merits: [], shares: [] }
  for free in 0..others.size {
    invariant round.merits.size == free and round.shares.size == free
    invariant every done in 0..free {
      is_best_split(tender, entry, others, LotSet(done), round.merits[done], round.shares[done])
    }

    (best, share) = best_share(tender, entry, own, others, LotSet(free))
    round.merits.push(best)
    round.shares.push(share)
  }

  round
}

fn may_win(tender: Terms, entry: Entry, share: LotSet) -> Bool {
  merit.is_within(share, entry.standing_lots) and share.count_ones() <= tender.max_lots_per_supplier
}

// Tries every way to split `free` between this entry and the others.
fn best_share(
  tender: Terms,
  entry: Entry,
  own: [Merit],
  others: [Merit],
  free: LotSet,
) -> (Merit, LotSet) {
  proved require free < others.size and own.size == others.size
  proved require every won: LotSet {
    if may_take(tender, entry, free, won) {
      won < own.size and exact(own[won]) == worth(tender, entry, won)
    }
  }

  claim is_best_split(tender, entry, others, free, result.0, result.1)

  wanted = free & entry.standing_lots
  var best = others[free], chosen: LotSet = 0, share: LotSet = 0
  proof no_lots_are_worth_nothing(tender, entry)
  while share != wanted {
    invariant is_subset(share, wanted) and chosen <= share and may_take(tender, entry, free, chosen)
    invariant exact(best) == split(tender, entry, others, free, chosen)
    invariant every tried: LotSet {
      if tried <= share and may_take(tender, entry, free, tried) {
        is_no_better(tender, entry, others, free, tried, chosen)
      }
    }

    proof skips_no_subset(share, wanted)
    share = (share -% wanted) & wanted  // the next larger subset of `wanted`
    if share.count_ones() > tender.max_lots_per_supplier { continue }
    candidate = own[share].plus(others[free ^ share])
    prove may_take(tender, entry, free, share)
    prove exact(candidate) == split(tender, entry, others, free, share)
    prove (candidate >= best) == not award_rules.exceeds(exact(best), exact(candidate))
    if candidate >= best {
      best = candidate
      chosen = share
    }
  }

  (best, chosen)
}
