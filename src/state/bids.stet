// The bids that have been lodged, and the rules that guard them.
part of state

// Receipts sort in the order that bids were lodged.
pub data Bid { offer: Offer, receipt: Text, lodged_at: Moment }

// The ids of the suppliers who have a bid in this tender.
pub fn State.bidders(self, tender_id: Str) -> List<Text> {
  claim every supplier: Text {
    result.has(supplier) == (@bids.row((tender_id, supplier)) is not none)
  }

  claim result.strictly_sorted((a, b) => a < b)

  @bids.all().under(tender_id).keys().map(((_, supplier)) => supplier)
}

fn guard_bids(before: State, after: State, edit tx: Tx) {
  bids_are_own = tx.keeps_rule(
    "only its supplier changes a bid",
    after.bids.all_changes(before.bids, ((_, supplier), _, now) => {
      supplier == tx.user_id and (now is none or now?.owner == some(supplier))
    }),
  )
  proved require bids_are_own

  bids_are_in_time = tx.keeps_rule(
    "no bid changes after closing",
    after.bids.all_changes(before.bids, ((id, _), _, _) => {
      before.tenders.get(id) is some(tender)
        and tender.stage is :bidding
        and tx.now < tender.terms.closes_at
    }),
  )
  proved require bids_are_in_time

  bidders_are_approved = tx.keeps_rule(
    "only an approved supplier lodges or revises a bid",
    after.bids.all_changes(before.bids, ((_, supplier), _, now) => {
      now is none
        or (before.people.get(supplier) is some(person)
          and person.role is :supplier
          and person.may_bid)
    }),
  )
  proved require bidders_are_approved
}
