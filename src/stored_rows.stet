// How a claim reads the stored rows. None of this is built, so it may look inside private ones.
import server/private_rows
import ./debriefs { Debrief }
import ./state { Bid, Scorecard, State }

pub spec fn bid(state: State, tender_id: Str, supplier_id: Str) -> Bid? {
  stored = try state.bids.row((tender_id, supplier_id))
  stored.read(private_rows.read_as(stored.owner))
}

pub spec fn card(state: State, tender_id: Str, evaluator: Str, supplier_id: Str) -> Scorecard? {
  stored = try state.scores.row((tender_id, evaluator, supplier_id))
  stored.read(private_rows.read_as(stored.owner))
}

pub spec fn debrief(state: State, tender_id: Str, supplier_id: Str) -> Debrief? {
  (try state.debriefs.row((tender_id, supplier_id))).read(private_rows.read_as(supplier_id))
}

pub spec fn reason(state: State, tender_id: Str, supplier_id: Str) -> Text? {
  (try state.exclusions.row((tender_id, supplier_id))).reason.read(
    private_rows.read_as(supplier_id)
  )
}

pub spec fn is_excluded(state: State, tender_id: Str, supplier_id: Str, lot: Int) -> Bool {
  state.exclusions.row((tender_id, supplier_id)) is some(exclusion)
    and any each in exclusion.lots { each == lot }
}

pub spec fn is_every_quote_excluded(state: State, tender_id: Str, supplier_id: Str) -> Bool {
  bid(state, tender_id, supplier_id) is some(lodged)
    and every quote in lodged.offer.quotes { is_excluded(state, tender_id, supplier_id, quote.lot) }
}
