// The published rules of an award, as the claims in merit.stet and search.stet state them. None of
// this is built. It repeats the code's arithmetic on purpose, so that one slip can't change both.
import ./merit { Deal, Entry, LotSet, Merit }
import ./offers { Offer }
import ./terms { Terms }

pub spec fn has(lots: LotSet, index: Int) -> Bool { 0 <= index < 16 and ((lots >> index) & 1) == 1 }

pub spec fn is_subset(part: LotSet, whole: LotSet) -> Bool { (part & ~whole) == 0 }

// The entry has just this offer's lots, prices and bundles.
pub spec fn states_offer(entry: Entry, offer: Offer) -> Bool {
  (every index in 0..16 {
    has(entry.quoted, index) == offer.quotes.any(quote => quote.lot == index + 1)
  })
    and (every index in 0..16 {
      if has(entry.quoted, index) {
        offer.quotes.any(
          quote => quote.lot == index + 1 and quote.price_cents == entry.lines[index].price
        )
      }
    })
    and entry.deals.size == offer.bundles.size
    and (every at, bundle in offer.bundles {
      entry.deals[at].discount == bundle.discount_percent.units and every index in 0..16 {
        has(entry.deals[at].lots, index) == bundle.lots.has(index + 1)
      }
    })
}

pub spec fn applies(deal: Deal, won: LotSet, index: Int) -> Bool {
  has(deal.lots, index) and is_subset(deal.lots, won)
}

// The largest discount on this lot, among the bundles that are won whole.
pub spec fn earned(deals: [Deal], won: LotSet, index: Int) -> Int {
  claim 0 <= result <= 10_000
  claim every deal in deals {
    if applies(deal, won, index) { deal.discount <= result }
  }

  claim result == 0 or any deal in deals { applies(deal, won, index) and deal.discount == result }

  last = deals.last() else return 0
  earlier = earned(deals[..deals.size - 1], won, index)
  if applies(last, won, index) { max(earlier, last.discount) } else { earlier }
}

pub spec fn paid(entry: Entry, won: LotSet, index: Int) -> Int {
  if not has(won, index) { return 0 }
  entry.lines[index].price - entry.lines[index].price * earned(entry.deals, won, index) / 10_000
}

pub spec fn budget(tender: Terms, index: Int) -> Int { tender.lots.get(index)?.budget_cents else 0 }

pub spec fn quality(tender: Terms, entry: Entry, won: LotSet, index: Int) -> Int {
  if has(won, index) { budget(tender, index) * entry.lines[index].quality } else { 0 }
}

pub spec fn value(tender: Terms, entry: Entry, won: LotSet, index: Int) -> Int {
  if not has(won, index) { return 0 }
  saved = budget(tender, index) - paid(entry, won, index)
  100 * tender.price_weight * saved + quality(tender, entry, won, index)
}

// What the tiebreak at this position measures. More is better.
pub spec fn tiebreak(tender: Terms, entry: Entry, won: LotSet, position: Int) -> Int {
  lots = range_list(0, tender.lots.size)
  match tender.tiebreaks.get(position) {
    some(:lower_price) => -lots.sum(index => paid(entry, won, index))
    some(:higher_quality) => lots.sum(index => quality(tender, entry, won, index))
    some(:more_suppliers) => if won != 0 { 1 } else { 0 }
    none => 0
  }
}

pub spec data Worth { lots: Int, value: Int, first: Int, second: Int, third: Int }

pub spec fn worth(tender: Terms, entry: Entry, won: LotSet) -> Worth {
  Worth {
    lots: won.count_ones(),
    value: range_list(0, tender.lots.size).sum(index => value(tender, entry, won, index)),
    first: tiebreak(tender, entry, won, 0),
    second: tiebreak(tender, entry, won, 1),
    third: tiebreak(tender, entry, won, 2),
  }
}

pub spec fn exact(of: Merit) -> Worth {
  Worth { lots: of.lots, value: of.value, first: of.first, second: of.second, third: of.third }
}

pub spec fn sum(a: Worth, b: Worth) -> Worth {
  Worth {
    lots: a.lots + b.lots,
    value: a.value + b.value,
    first: a.first + b.first,
    second: a.second + b.second,
    third: a.third + b.third,
  }
}

pub spec fn exceeds(a: Worth, b: Worth) -> Bool {
  if a.lots != b.lots { return a.lots > b.lots }
  if a.value != b.value { return a.value > b.value }
  if a.first != b.first { return a.first > b.first }
  if a.second != b.second { return a.second > b.second }
  a.third > b.third
}

// An award lists the lots that each entry wins.
pub spec fn total(tender: Terms, entries: [Entry], award: [LotSet]) -> Worth {
  if entries.size == 0 or award.size == 0 { return exact(Merit {}) }
  sum(worth(tender, entries[0], award[0]), total(tender, entries[1..], award[1..]))
}

// The last tiebreak: the earliest bid that two awards treat differently should get the
// highest-numbered lot on which they differ.
pub spec fn favors_earlier_bid(a: [LotSet], b: [LotSet]) -> Bool {
  if a.size == 0 or b.size == 0 { return false }
  if a[0] != b[0] { a[0] > b[0] } else { favors_earlier_bid(a[1..], b[1..]) }
}

pub spec fn beats(tender: Terms, entries: [Entry], a: [LotSet], b: [LotSet]) -> Bool {
  (worth_a, worth_b) = (total(tender, entries, a), total(tender, entries, b))
  exceeds(worth_a, worth_b) or (worth_a == worth_b and favors_earlier_bid(a, b))
}

// The entry bid for all of these lots, they're on offer, and they're within the cap.
pub spec fn may_take(tender: Terms, entry: Entry, on_offer: LotSet, won: LotSet) -> Bool {
  is_subset(won, entry.standing_lots)
    and is_subset(won, on_offer)
    and won.count_ones() <= tender.max_lots_per_supplier
}

pub spec fn is_allowed(tender: Terms, entries: [Entry], on_offer: LotSet, award: [LotSet]) -> Bool {
  award.size == entries.size
    and (every i in 0..award.size { may_take(tender, entries[i], on_offer, award[i]) })
    and (every i in 0..award.size {
      every j in 0..i { (award[i] & award[j]) == 0 }
    })
}

pub spec fn is_best(tender: Terms, entries: [Entry], on_offer: LotSet, award: [LotSet]) -> Bool {
  is_allowed(tender, entries, on_offer, award) and every rival: [LotSet] {
    if is_allowed(tender, entries, on_offer, rival) { not beats(tender, entries, rival, award) }
  }
}
