// Why a record agrees with the award: it agrees with the debrief, which was saved with the award.
part of records

import ../debrief_rules

// `State.rules` requires `is_right_award` of the change that saves an award and its debriefs, and
// lets neither change afterward.
pub proof fn agrees_with_award(
  before: State,
  state: State,
  supplier_id: Str,
  entry: BidEntry,
  winners: [Text?],
) {
  require contest_rules.is_right_award(before, state, entry.tender, winners)
  require before.bids.row((entry.tender, supplier_id)) is not none
  require state.tenders.row(entry.tender)?.stage == some(:awarded)
  require agrees_with_debrief(state, supplier_id, entry)

  claim has_awarded_lots(entry, supplier_id, winners)

  prove every judged: Contest {
    every shares: [LotSet] {
      every at, contender in judged.contenders {
        if contender.supplier == supplier_id
            and contest_rules.is_contest(before, entry.tender, judged)
            and contest_rules.is_decided(judged, shares)
            and contest_rules.names_winners(judged, shares, winners)
            and debrief_rules.is_debriefed(state, entry.tender, contender, shares[at]) {
          has_awarded_lots(entry, supplier_id, winners)
        }
      }
    }
  } by {
    agrees_with_share(before, state, entry, judged, shares, at, winners)
  }
}

spec fn has_awarded_lots(entry: BidEntry, supplier_id: Str, winners: [Text?]) -> Bool {
  every index, winner in winners { entry.won.has(index + 1) == (winner == some(supplier_id)) }
}

proof fn agrees_with_share(
  before: State,
  state: State,
  entry: BidEntry,
  judged: Contest,
  shares: [LotSet],
  at: Int,
  winners: [Text?],
) {
  require contest_rules.is_contest(before, entry.tender, judged)
  require contest_rules.is_decided(judged, shares)
  require contest_rules.names_winners(judged, shares, winners), 0 <= at < shares.size
  require debrief_rules.is_debriefed(state, entry.tender, judged.contenders[at], shares[at])
  require state.tenders.row(entry.tender)?.stage == some(:awarded)
  require agrees_with_debrief(state, judged.contenders[at].supplier, entry)

  claim has_awarded_lots(entry, judged.contenders[at].supplier, winners)

  (own, share) = (judged.contenders[at], shares[at])

  prove every index in 0..16 {
    if award_rules.has(own.entry.standing_lots, index) { award_rules.has(own.entry.quoted, index) }
  }

  prove every index in 0..16 { entry.won.has(index + 1) == award_rules.has(share, index) }
}
