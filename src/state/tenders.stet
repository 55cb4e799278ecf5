// Published tenders, and the stages that they go through.
part of state

// The closing is saved as a stage, and bids stay sealed until it is. If the clock alone decided,
// setting it back would let a bid change after someone had read it.
pub type Stage = bidding | evaluating | awarded

// The rules that a tender was published under. The first ones had no minimums and no exclusion.
pub type Method = first | turns_down_quotes

pub data Tender {
  terms: Terms,
  method: Method = :first,
  published_by: Text,
  published_at: Moment,
  stage: Stage,
}

pub fn Tender.takes_bids(self, now: Moment) -> Bool {
  @stage is :bidding and now < @terms.closes_at
}

pub data TenderIndexes { closes: store.Due }

pub TenderIndexes is store.Indexes<Text, Tender> {
  fn add_keys(edit self, _id: Text, tender: Tender) {
    if tender.stage is :bidding { @closes.add(tender.terms.closes_at) }
  }
}

pub fn State.tender(self, id: Str) -> Tender { error.found(@tenders.get(id)) }
