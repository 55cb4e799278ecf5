// The published rules of an award, as the claims in merit.stet and search.stet state them. None of
// this is built. It repeats the code's arithmetic on purpose, so that one slip can't change both.
import ./merit { Deal, Entry, LotSet, Merit }
import ./terms { Terms }

pub spec fn has(lots: LotSet, index: Int) -> Bool { 0 <= index < 16 and ((lots >> index) & 1) == 1 }

pub spec fn is_subset(part: LotSet, whole: LotSet) -> Bool { (part & ~whole) == 0 }

pub spec fn applies(deal: Deal, won: LotSet, index: Int) -> Bool {
  has(deal.lots, index) and is_subset(deal.lots, won)
}

// The largest discount on this lot, among the bundles that are won whole.
pub spec fn earned(deals: [Deal], won: LotSet, index: Int) -> Int {
  claim 0 <= result <= 10_000
  claim every deal in deals {
    if applies(deal, won, index) { deal.discount <= result }
  }

  claim result == 0 or any deal in deals { applies(deal, won, index) and deal.discount == result }

  last = deals.last() else return 0
  earlier = earned(deals[..deals.size - 1], won, index)
  if applies(last, won, index) { max(earlier, last.discount) } else { earlier }
}

pub spec fn paid(entry: Entry, won: LotSet, index: Int) -> Int {
  if not has(won, index) { return 0 }
  entry.lines[index].price - entry.lines[index].price * earned(entry.deals, won, index) / 10_000
}

pub spec fn budget(tender: Terms, index: Int) -> Int { tender.lots.get(index)?.budget_cents else 0 }

pub spec fn quality(tender: Terms, entry: Entry, won: LotSet, index: Int) -> Int {
  if has(won, index) { budget(tender, index) * entry.lines[index].quality } else { 0 }
}

pub spec fn value(tender: Terms, entry: Entry, won: LotSet, index: Int) -> Int {
  if not has(won, index) { return 0 }
  saved = budget(tender, index) - paid(entry, won, index)
  100 * tender.price_weight * saved + quality(tender, entry, won, index)
}

// What the tiebreak at this position measures. More is better.
pub spec fn tiebreak(tender: Terms, entry: Entry, won: LotSet, position: Int) -> Int {
  lots = range_list(0, tender.lots.size)
  match tender.tiebreaks.get(position) {
    some(:lower_price) => -lots.sum(index => paid(entry, won, index))
    some(:higher_quality) => lots.sum(index => quality(tender, entry, won, index))
    some(:more_suppliers) => if won != 0 { 1 } else { 0 }
    none => 0
  }
}

pub spec data Worth { lots: Int, value: Int, first: Int, second: Int, third: Int }

pub spec fn worth(tender: Terms, entry: Entry, won: LotSet) -> Worth {
  Worth {
    lots: won.count_ones(),
    value: range_list(0, tender.lots.size).sum(index => value(tender, entry, won, index)),
    first: tiebreak(tender, entry, won, 0),
    second: tiebreak(tender, entry, won, 1),
    third: tiebreak(tender, entry, won, 2),
  }
}

pub spec fn exact(of: Merit) -> Worth {
  Worth { lots: of.lots, value: of.value, first: of.first, second: of.second, third: of.third }
}
