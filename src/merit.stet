// How price and quality combine.
//
// A bid earns up to 100 points on a lot: the price's weight times the part of the budget that it
// saves, plus each criterion's weight times its mark out of 100. Its *value* is the lot's budget
// times those points. So big lots count for more, a cent saved is worth the same on every lot, and
// no bid's points depend on another's.
import ./award_rules { exact, has, is_subset }
import ./offers { LotNumber, Offer }
import ./terms { Cents, max_lots, Terms, Tiebreak }

// Bit i stands for the lot at index i, which is lot number i + 1.
pub type LotSet = u16
pub type LotIndex = Int where 0 <= it < max_lots

pub fn holds(lots: LotSet, index: LotIndex) -> Bool { ((lots >> index) & 1) == 1 }

pub fn is_within(part: LotSet, whole: LotSet) -> Bool { (part & whole) == part }

pub fn lot_set(numbers: [LotNumber]) -> LotSet {
  claim every index in 0..max_lots { has(result, index) == numbers.has(index + 1) }

  var lots: LotSet = 0
  for number in numbers { lots |= u16(1) << (number - 1) }

  lots
}

pub fn indexes(lots: LotSet) -> List<LotIndex> {
  List.filled_by(max_lots, index => LotIndex(index)).filter(index => holds(lots, index))
}

pub fn all_lots(tender: Terms) -> LotSet {
  claim every index in 0..max_lots { has(result, index) == (index < tender.lots.size) }

  LotSet((1 << tender.lots.size) - 1)
}

// Hundredths of a point, or of a percent.
pub type Hundredths = Int where 0 <= it <= 10_000

pub data Line { price: Cents = 0, quality: Hundredths = 0 }
pub data Deal { lots: LotSet, discount: Hundredths }

// A scored bid. It has a line for each `quoted` lot. `standing_lots` has those whose quotes weren't
// turned down. A deal with any other lot in it can't be won whole, so its discount never counts.
pub data Entry { quoted: LotSet, standing_lots: LotSet, lines: [Line; max_lots], deals: List<Deal> }

pub fn Entry.new(offer: Offer, quality_of: fn(LotNumber) -> Hundredths) -> Entry {
  claim award_rules.states_offer(result, offer) and result.standing_lots == result.quoted
  claim every index in 0..max_lots {
    if has(result.quoted, index) { result.lines[index].quality == quality_of(index + 1) }
  }

  var lines = [Line {}; max_lots]
  for at, quote in offer.quotes {
    invariant every done in offer.quotes[..at] {
      offer.quotes.any(
        each => each.lot == done.lot and each.price_cents == lines[done.lot - 1].price
      )
    }

    invariant every done in offer.quotes[..at] {
      lines[done.lot - 1].quality == quality_of(done.lot)
    }

    lines[quote.lot - 1] = Line { price: quote.price_cents, quality: quality_of(quote.lot) }
  }

  deals = offer.bundles.map(bundle => {
    Deal { lots: lot_set(bundle.lots), discount: bundle.discount_percent.units }
  })

  quoted = lot_set(offer.quotes.map(quote => quote.lot))
  Entry { quoted, standing_lots: quoted, lines, deals }
}

pub fn Entry.without(self, turned_down: LotSet) -> Entry {
  Entry { ..self, standing_lots: @standing_lots & ~turned_down }
}

// Discounts don't stack. A lot gets the largest one among the bundles that it's in and that are won
// whole.
pub fn Entry.discount(self, won: LotSet, index: LotIndex) -> Hundredths {
  claim result == award_rules.earned(@deals, won, index)

  var largest: Hundredths = 0
  for deal in @deals {
    if holds(deal.lots, index) and is_within(deal.lots, won) {
      largest = max(largest, deal.discount)
    }
  }

  largest
}

// A discount is rounded down to a whole cent.
pub fn Entry.net_price(self, won: LotSet, index: LotIndex) -> Cents {
  claim if has(won, index) { result == award_rules.paid(self, won, index) }

  // A supplier is never paid less than its quote unless it won a whole bundle with that lot in it.
  claim result == @lines[index].price
    or any deal in @deals { has(deal.lots, index) and is_subset(deal.lots, won) }
  claim result <= @lines[index].price

  price = @lines[index].price
  price - price * @discount(won, index) / 10_000
}

// In ten-thousandths of a cent, so that it's exact.
pub fn lot_value(tender: Terms, index: LotIndex, price: Cents, quality: Hundredths) -> Int {
  budget = tender.lots[index].budget_cents
  100 * tender.price_weight * (budget - price) + budget * quality
}

// What the award maximizes. The fields are compared in this order, and the last three are the
// tender's tiebreaks.
pub data Merit { lots: Int = 0, value: Int = 0, first: Int = 0, second: Int = 0, third: Int = 0 }
pub Merit is Ordered

pub fn Merit.plus(self, other: Merit) -> Merit {
  Merit {
    lots: @lots + other.lots,
    value: @value + other.value,
    first: @first + other.first,
    second: @second + other.second,
    third: @third + other.third,
  }
}

// What this bid adds to an award in which it wins just these lots.
pub fn Entry.merit(self, tender: Terms, won: LotSet) -> Merit {
  claim exact(result) == award_rules.worth(tender, self, won)

  var value = 0, price = 0, quality = 0
  for index, lot in tender.lots {
    invariant value == range_list(0, index).sum(i => award_rules.value(tender, self, won, i))
    invariant price == range_list(0, index).sum(i => award_rules.paid(self, won, i))
    invariant quality == range_list(0, index).sum(i => award_rules.quality(tender, self, won, i))

    if not holds(won, index) { continue }
    net_price = @net_price(won, index)
    value += lot_value(tender, index, net_price, @lines[index].quality)
    price += net_price
    quality += lot.budget_cents * @lines[index].quality
  }

  totals = Totals { price, quality, suppliers: if won == 0 { 0 } else { 1 } }
  Merit {
    lots: won.count_ones(),
    value,
    first: totals.under(tender.tiebreaks.get(0)),
    second: totals.under(tender.tiebreaks.get(1)),
    third: totals.under(tender.tiebreaks.get(2)),
  }
}

data Totals { price: Int, quality: Int, suppliers: Int }

// More is better.
fn Totals.under(self, tiebreak: Tiebreak?) -> Int {
  match tiebreak {
    some(:lower_price) => -@price
    some(:higher_quality) => @quality
    some(:more_suppliers) => @suppliers
    none => 0
  }
}
