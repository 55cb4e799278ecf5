// What a debrief has to say about an award, as the claims state it. None of this is built.
import ./award_rules
import ./contest { Contender, Contest }
import ./debriefs { Debrief }
import ./merit { Entry, LotSet }
import ./state { State }
import ./stored_rows
import ./terms { Terms }

// The debrief has each lot of the bid, and says that just those in `won` were won. Each price is
// the quote, less the discount that those lots earn.
pub spec fn states_prices(debrief: Debrief, entry: Entry, won: LotSet) -> Bool {
  opaque
  (every index in 0..16 {
    if award_rules.has(entry.quoted, index) {
      any each in debrief.lots { each.lot == index + 1 }
    }
  })
    and every each in debrief.lots {
      index = each.lot - 1
      is_won = award_rules.has(won, index)
      award_rules.has(entry.quoted, index)
        and (each.outcome is :won) == is_won
        and each.price_cents
          == if is_won { award_rules.paid(entry, won, index) } else { entry.lines[index].price }
    }
}

// The lot's winner earned more on it than this bidder could have, with any of its discounts.
pub spec fn is_outscored(judged: Contest, shares: [LotSet], bidder: Int, index: Int) -> Bool {
  any at, winner in judged.contenders {
    shares.get(at) is some(share)
      and award_rules.has(share, index)
      and judged.contenders.get(bidder) is some(own)
      and falls_short(
        judged.terms,
        own.entry,
        index,
        award_rules.value(judged.terms, winner.entry, share, index),
      )
  }
}

pub spec fn falls_short(tender: Terms, entry: Entry, index: Int, target: Int) -> Bool {
  every won: LotSet {
    if award_rules.has(won, index) and award_rules.is_subset(won, entry.standing_lots) {
      award_rules.value(tender, entry, won, index) < target
    }
  }
}

pub spec fn is_debriefed(state: State, tender_id: Str, contender: Contender, won: LotSet) -> Bool {
  stored_rows.debrief(state, tender_id, contender.supplier) is some(debrief)
    and states_prices(debrief, contender.entry, won)
}
