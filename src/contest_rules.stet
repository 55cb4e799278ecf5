// Which stored bids, exclusions and marks an award has to be made from, as the claims state it.
// None of this is built.
import ./award_rules
import ./contest { Contender, Contest }
import ./debrief_rules
import ./firm_rules
import ./merit { Entry, LotSet }
import ./state { Scorecard, State }
import ./stored_rows
import ./terms { Terms }

pub spec fn is_judge(state: State, tender_id: Str, evaluator: Str, supplier_id: Str) -> Bool {
  state.panels.row((tender_id, evaluator)) is not none
    and not firm_rules.is_conflicted(state, evaluator, supplier_id)
}

// These are the saved scorecards of everyone on the panel who has no conflict with the supplier,
// once each, and no others.
pub spec fn are_counted(
  state: State,
  tender_id: Str,
  supplier_id: Str,
  cards: [(Text, Scorecard)],
) -> Bool {
  cards.all_distinct(counted => counted.0)
    and (every (evaluator, card) in cards {
      is_judge(state, tender_id, evaluator, supplier_id)
        and stored_rows.card(state, tender_id, evaluator, supplier_id) == some(card)
    })
    and (every evaluator: Text {
      if is_judge(state, tender_id, evaluator, supplier_id) {
        any counted in cards { counted.0 == evaluator }
      }
    })
}

pub spec fn mark(card: Scorecard, lot: Int, criterion: Int) -> Int {
  scored = card.lots.first_where(each => each.lot == lot) else return 0
  scored.marks.get(criterion) else 0
}

// Each criterion's weight times the marks that it got, which is in hundredths of a point.
pub spec fn weighted_marks(tender: Terms, cards: [(Text, Scorecard)], lot: Int) -> Int {
  range_list(0, tender.criteria.size).sum(at => weighted(tender, cards, lot, at))
}

pub spec fn weighted(tender: Terms, cards: [(Text, Scorecard)], lot: Int, criterion: Int) -> Int {
  (tender.criteria.get(criterion)?.weight else 0)
    * cards.sum(counted => mark(counted.1, lot, criterion))
}

// It's the nearest whole number to total / count, and a half rounds up.
pub spec fn is_mean(mean: Int, total: Int, count: Int) -> Bool {
  count > 0 and -count < 2 * (mean * count - total) <= count
}

pub spec fn has_mean_quality(tender: Terms, entry: Entry, cards: [(Text, Scorecard)]) -> Bool {
  every index in 0..16 {
    if award_rules.has(entry.quoted, index) {
      is_mean(entry.lines[index].quality, weighted_marks(tender, cards, index + 1), cards.size)
    }
  }
}

pub spec fn are_excluded(state: State, tender_id: Str, supplier_id: Str, lots: LotSet) -> Bool {
  every index in 0..16 {
    award_rules.has(lots, index)
      == stored_rows.is_excluded(state, tender_id, supplier_id, index + 1)
  }
}

// No criterion's exact mean mark is under its minimum.
pub spec fn meets_minimums(tender: Terms, cards: [(Text, Scorecard)], lot: Int) -> Bool {
  every at, criterion in tender.criteria {
    cards.sum(counted => mark(counted.1, lot, at)) >= criterion.min_mark * cards.size
  }
}

// A quote is left in the contest exactly when it isn't excluded, and meets every minimum.
pub spec fn has_standing_quotes(
  tender: Terms,
  contender: Contender,
  cards: [(Text, Scorecard)],
) -> Bool {
  every index in 0..16 {
    award_rules.has(contender.entry.standing_lots, index)
      == (award_rules.has(contender.entry.quoted, index)
        and not award_rules.has(contender.excluded, index)
        and meets_minimums(tender, cards, index + 1))
  }
}

// Such a bid needs no marks.
pub spec fn is_wholly_excluded(contender: Contender) -> Bool {
  award_rules.is_subset(contender.entry.quoted, contender.excluded)
    and contender.entry.standing_lots == 0
}

// The contender has its supplier's bid as it was lodged and the marks that count for it, and
// competes with just the quotes that aren't turned down.
pub spec fn is_scored_bid(
  state: State,
  tender_id: Str,
  tender: Terms,
  contender: Contender,
) -> Bool {
  opaque
  stored_rows.bid(state, tender_id, contender.supplier) is some(bid)
    and award_rules.states_offer(contender.entry, bid.offer)
    and are_excluded(state, tender_id, contender.supplier, contender.excluded)
    and (is_wholly_excluded(contender) or any cards: [(Text, Scorecard)] {
      are_counted(state, tender_id, contender.supplier, cards)
        and has_mean_quality(tender, contender.entry, cards)
        and has_standing_quotes(tender, contender, cards)
    })
}

pub spec fn receipt(state: State, tender_id: Str, contender: Contender) -> Text {
  stored_rows.bid(state, tender_id, contender.supplier)?.receipt else ""
}

// The contest has the published terms, and every bid that was lodged, once each and in order of
// receipt.
pub spec fn is_contest(state: State, tender_id: Str, judged: Contest) -> Bool {
  contenders = judged.contenders
  state.tenders.row(tender_id)?.terms == some(judged.terms)
    and (every contender in contenders { is_scored_bid(state, tender_id, judged.terms, contender) })
    and (every supplier: Text {
      if state.bids.row((tender_id, supplier)) is not none {
        any contender in contenders { contender.supplier == supplier }
      }
    })
    and contenders.all_distinct(contender => contender.supplier)
    and (every j in 0..contenders.size {
      every i in 0..j {
        receipt(state, tender_id, contenders[i]) <= receipt(state, tender_id, contenders[j])
      }
    })
}

// `shares` has the lots that each contender wins, and no allowed combination beats it.
pub spec fn is_decided(judged: Contest, shares: [LotSet]) -> Bool {
  entries = judged.contenders.map(contender => contender.entry)
  award_rules.is_best(judged.terms, entries, merit.all_lots(judged.terms), shares)
}

// Each lot has the supplier whose share it's in, or none if it's in no share.
pub spec fn names_winners(judged: Contest, shares: [LotSet], winners: [Text?]) -> Bool {
  shares.size == judged.contenders.size
    and winners.size == judged.terms.lots.size
    and every index, winner in winners {
      (winner is none or any share in shares { award_rules.has(share, index) })
        and every at, share in shares {
          if award_rules.has(share, index) { winner == some(judged.contenders[at].supplier) }
        }
    }
}

// The winners are the best combination of the bids and the marks that were stored before the
// change, and after it each bidder has a debrief that agrees with them.
pub spec fn is_right_award(before: State, after: State, tender_id: Str, winners: [Text?]) -> Bool {
  opaque
  any judged: Contest {
    is_contest(before, tender_id, judged) and any shares: [LotSet] {
      is_decided(judged, shares)
        and names_winners(judged, shares, winners)
        and every at, contender in judged.contenders {
          debrief_rules.is_debriefed(after, tender_id, contender, shares[at])
        }
    }
  }
}

// Each award that the change adds is right. It's opaque so that the proof of `State.rules` can take
// it whole from the change's own step.
pub spec fn has_right_awards(before: State, after: State) -> Bool {
  opaque
  every id: Text {
    if before.awards.row(id) is none and after.awards.row(id) is some(award) {
      is_right_award(before, after, id, award.winners)
    }
  }
}
