// Published tenders, their stages, and the rules that guard them.
part of state

// The closing is saved as a stage, and bids stay sealed until it is. If the clock alone decided,
// setting it back would let a bid change after someone had read it.
pub type Stage = bidding | evaluating | awarded

// The rules that a tender was published under. The first ones had no minimums and no exclusion.
pub type Method = first | turns_down_quotes

pub data Tender {
  terms: Terms,
  method: Method = :first,
  published_by: Text,
  published_at: Moment,
  stage: Stage,
}

pub fn Tender.takes_bids(self, now: Moment) -> Bool {
  @stage is :bidding and now < @terms.closes_at
}

pub data TenderIndexes { closes: store.Due }

pub TenderIndexes is store.Indexes<Text, Tender> {
  fn add_keys(edit self, _id: Text, tender: Tender) {
    if tender.stage is :bidding { @closes.add(tender.terms.closes_at) }
  }
}

pub fn State.tender(self, id: Str) -> Tender { error.found(@tenders.get(id)) }

fn guard_tenders(before: State, after: State, edit tx: Tx) {
  terms_are_fixed = tx.keeps_rule(
    "published terms never change",
    after.tenders.all_changes(before.tenders, (_, was, now) => {
      was is none or (was?.terms == now?.terms and was?.method == now?.method)
    }),
  )
  proved require terms_are_fixed

  minimum = settings.Given<Policy>.get().min_bidding_time
  rivals_have_time = tx.keeps_rule(
    "a new tender gives the minimum time to bid",
    after.tenders.all_changes(before.tenders, (_, was, now) => {
      was is not none
        or (now is some(tender)
          and tx.now < tender.terms.closes_at
          and tender.terms.closes_at - tx.now >= minimum)
    }),
  )
  proved require rivals_have_time

  stages_are_in_order = tx.keeps_rule(
    "a tender never closes early or reopens",
    after.tenders.all_changes(before.tenders, (_, was, now) => {
      match (was?.stage, now?.stage) {
        (none, some(:bidding)) | (some(:evaluating), some(:awarded)) => true
        (some(:bidding), some(:evaluating)) =>
          was is some(tender) and tender.terms.closes_at <= tx.now
        (old_stage, new_stage) => old_stage == new_stage
      }
    }),
  )
  proved require stages_are_in_order
}
