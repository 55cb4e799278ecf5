// Why the search finds the best award: the best one for some entries is the best split of the lots
// between the first entry and the best award for the rest.
part of search

// What it's worth if this entry wins `share`, and the others do their best with the rest of `free`.
spec fn split(
  tender: Terms,
  entry: Entry,
  others: [Merit],
  free: LotSet,
  share: LotSet,
) -> award_rules.Worth {
  award_rules.sum(worth(tender, entry, share), exact(others.get(free ^ share) else Merit {}))
}

spec fn is_no_better(
  tender: Terms,
  entry: Entry,
  others: [Merit],
  free: LotSet,
  tried: LotSet,
  chosen: LotSet,
) -> Bool {
  (a, b) = (split(tender, entry, others, free, chosen), split(tender, entry, others, free, tried))
  award_rules.exceeds(a, b) or (a == b and tried <= chosen)
}

spec fn is_best_split(
  tender: Terms,
  entry: Entry,
  others: [Merit],
  free: LotSet,
  best: Merit,
  chosen: LotSet,
) -> Bool {
  may_take(tender, entry, free, chosen)
    and exact(best) == split(tender, entry, others, free, chosen)
    and every tried: LotSet {
      if may_take(tender, entry, free, tried) {
        is_no_better(tender, entry, others, free, tried, chosen)
      }
    }
}

spec fn is_best_round(tender: Terms, entry: Entry, others: [Merit], round: Round) -> Bool {
  round.merits.size == others.size and round.shares.size == others.size and every free: LotSet {
    if free < others.size {
      is_best_split(tender, entry, others, free, round.merits[free], round.shares[free])
    }
  }
}

// The award that comes of giving each entry in turn its chosen share of what's still free.
spec fn follow(choices: [List<LotSet>], free: LotSet) -> [LotSet] {
  shares = choices.first() else return []
  share = shares.get(free) else 0
  [share] + follow(choices[1..], free ^ share)
}

spec fn is_solved_for(
  tender: Terms,
  entries: [Entry],
  choices: [List<LotSet>],
  free: LotSet,
  best: Merit,
) -> Bool {
  is_best(tender, entries, free, follow(choices, free))
    and exact(best) == total(tender, entries, follow(choices, free))
}

spec fn is_solved(
  tender: Terms,
  entries: [Entry],
  choices: [List<LotSet>],
  merits: [Merit],
) -> Bool {
  every free: LotSet {
    if free < merits.size { is_solved_for(tender, entries, choices, free, merits[free]) }
  }
}

proof fn skips_no_subset(share: LotSet, wanted: LotSet) {
  require is_subset(share, wanted) and share != wanted
  claim ((share -% wanted) & wanted) > share
  claim every other: LotSet {
    if is_subset(other, wanted) and other > share { other >= ((share -% wanted) & wanted) }
  }
}

proof fn no_lots_are_worth_nothing(tender: Terms, entry: Entry) {
  claim worth(tender, entry, 0) == exact(Merit {})

  lots = range_list(0, tender.lots.size)
  prove lots.sum(index => award_rules.value(tender, entry, 0, index)) == 0
  prove lots.sum(index => award_rules.paid(entry, 0, index)) == 0
  prove lots.sum(index => award_rules.quality(tender, entry, 0, index)) == 0
}

proof fn allowed_by_first(tender: Terms, entries: [Entry], free: LotSet, award: [LotSet]) {
  require entries.size > 0 and award.size > 0
  claim is_allowed(tender, entries, free, award)
    == (may_take(tender, entries[0], free, award[0])
      and is_allowed(tender, entries[1..], free ^ award[0], award[1..]))
}

proof fn one_more_is_solved(
  tender: Terms,
  entries: [Entry],
  choices: [List<LotSet>],
  merits: [Merit],
  round: Round,
) {
  require entries.size > 0 and is_solved(tender, entries[1..], choices, merits)
  require is_best_round(tender, entries[0], merits, round)
  claim is_solved(tender, entries, [round.shares] + choices, round.merits)

  prove every free: LotSet {
    if free < merits.size {
      is_solved_for(tender, entries, [round.shares] + choices, free, round.merits[free])
    }
  } by {
    if free < merits.size {
      best_split_is_best(tender, entries, choices, merits, round, free)
    }
  }
}

proof fn best_split_is_best(
  tender: Terms,
  entries: [Entry],
  choices: [List<LotSet>],
  merits: [Merit],
  round: Round,
  free: LotSet,
) {
  require entries.size > 0 and is_solved(tender, entries[1..], choices, merits)
  require is_best_round(tender, entries[0], merits, round) and free < merits.size
  claim is_solved_for(tender, entries, [round.shares] + choices, free, round.merits[free])

  chosen = round.shares[free]
  award = follow([round.shares] + choices, free)
  prove is_solved_for(tender, entries[1..], choices, free ^ chosen, merits[free ^ chosen])
  prove award.size > 0 and award[0] == chosen and award[1..] == follow(choices, free ^ chosen)

  // The award is worth just what the search recorded for its split.
  prove total(tender, entries, award) == split(tender, entries[0], merits, free, chosen)
  prove every rival: [LotSet] {
    if is_allowed(tender, entries, free, rival) {
      not award_rules.beats(tender, entries, rival, award)
    }
  } by {
    if is_allowed(tender, entries, free, rival) {
      allowed_by_first(tender, entries, free, rival)
      rest = free ^ rival[0]
      prove is_solved_for(tender, entries[1..], choices, rest, merits[rest])
      prove not award_rules.beats(tender, entries[1..], rival[1..], follow(choices, rest))
      prove is_no_better(tender, entries[0], merits, free, rival[0], chosen)
    }
  }
}
