// The bids that have been lodged.
part of state

// Receipts sort in the order that bids were lodged.
pub data Bid { offer: Offer, receipt: Text, lodged_at: Moment }

// The ids of the suppliers who have a bid in this tender.
pub fn State.bidders(self, tender_id: Str) -> List<Text> {
  claim every supplier: Text {
    result.has(supplier) == (@bids.row((tender_id, supplier)) is not none)
  }

  claim result.strictly_sorted((a, b) => a < b)

  @bids.all().under(tender_id).keys().map(((_, supplier)) => supplier)
}
