// Finds the best award exactly, by dynamic programming over sets of lots. It takes up to
// 3^lots steps for each bid, whatever the prices and bundles are, so no bidder can make it hang.
import ./merit { Entry, LotSet, Merit }
import ./terms { Terms }

// Returns the lots that each entry wins. The entries are in the order that they were lodged. Among
// equally good awards, the first entry that they treat differently gets the larger LotSet.
pub fn best_award(tender: Terms, entries: [Entry]) -> List<LotSet> {
  set_count = 1 << tender.lots.size

  // `merits[free]` is the most that the entries so far can make of the lots in `free`. They're
  // added from last to first, so that the first has the first choice in a tie.
  var merits = List.filled(set_count, Merit {}), choices = List<List<LotSet>>()
  for entry in reverse entries {
    round = add_entry(tender, entry, merits)
    merits = round.merits
    choices.insert(0, round.shares)
  }

  var award = List<LotSet>(), free = LotSet(set_count - 1)
  for shares in choices {
    award.push(shares[free])
    free ^= shares[free]
  }

  award
}

// For each set of free lots, the best merit with one more entry, and that entry's share in it.
data Round { merits: List<Merit>, shares: List<LotSet> }

fn add_entry(tender: Terms, entry: Entry, others: [Merit]) -> Round {
  own = List.filled_by(others.size, share => {
    if may_win(tender, entry, LotSet(share)) {
      entry.merit(tender, LotSet(share))
    } else {
      Merit {}
    }
  })

  var round = Round { merits: [], shares: [] }
  for free in 0..others.size {
    (best, share) = best_share(tender, entry, own, others, LotSet(free))
    round.merits.push(best)
    round.shares.push(share)
  }

  round
}

fn may_win(tender: Terms, entry: Entry, share: LotSet) -> Bool {
  merit.is_within(share, entry.lots) and share.count_ones() <= tender.max_lots_per_supplier
}

// Tries every way to split `free` between this entry and the others.
fn best_share(
  tender: Terms,
  entry: Entry,
  own: [Merit],
  others: [Merit],
  free: LotSet,
) -> (Merit, LotSet) {
  wanted = free & entry.lots
  var best = others[free], chosen: LotSet = 0, share: LotSet = 0
  while share != wanted {
    share = (share -% wanted) & wanted  // the next larger subset of `wanted`
    if share.count_ones() > tender.max_lots_per_supplier { continue }
    candidate = own[share].plus(others[free ^ share])
    if candidate >= best {
      best = candidate
      chosen = share
    }
  }

  (best, chosen)
}
