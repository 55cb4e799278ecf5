// What a supplier offers: a quote for each lot that it wants, and discounts for whole bundles.
import json { Json }
import ./terms { Cents, max_lots, Prose, Terms }

// Lots are numbered from 1, in the order that they were published.
pub type LotNumber = Int where 1 <= it <= max_lots

pub type TwoPlaces = Decimal(2)
pub type Discount = TwoPlaces where 0 < it <= 100

pub data Quote { lot: LotNumber, price_cents: Cents, proposal: Prose }

pub type BundleLots = List<LotNumber> where 2 <= it.size <= max_lots
pub data Bundle { lots: BundleLots, discount_percent: Discount }

pub type Quotes = List<Quote> where 1 <= it.size <= max_lots
pub type Bundles = List<Bundle> where it.size <= 50
pub data Offer { quotes: Quotes, bundles: Bundles = [] }
pub Offer is Json

pub table Flaw    | message: Literal {
  unknown_lot     | "a quote is for a lot that the tender doesn't have"
  repeated_lot    | "a lot is listed twice"
  over_budget     | "a price is over its lot's budget"
  unquoted_lot    | "a bundle has a lot with no quote"
  bundle_over_cap | "a bundle has more lots than one supplier may win"
}

// Each quote is for a different lot of the tender, within its budget. Each bundle has only quoted
// lots, once each, and no more than one supplier may win.
pub spec fn is_sound(offer: Offer, tender: Terms) -> Bool {
  offer.quotes.all_distinct(quote => quote.lot)
    and (every quote in offer.quotes {
      tender.lots.get(quote.lot - 1) is some(lot) and quote.price_cents <= lot.budget_cents
    })
    and every bundle in offer.bundles {
      bundle.lots.all_distinct(lot => lot)
        and bundle.lots.size <= tender.max_lots_per_supplier
        and every lot in bundle.lots { offer.quotes.any(quote => quote.lot == lot) }
    }
}

// Returns why this offer can't be lodged under these terms.
pub fn Offer.flaw(self, tender: Terms) -> Flaw? {
  claim (result is none) == is_sound(self, tender)

  var quoted = Set<Int>()
  for quote in @quotes {
    lot = tender.lots.get(quote.lot - 1) else return :unknown_lot
    if quoted.has(quote.lot) { return :repeated_lot }
    if quote.price_cents > lot.budget_cents { return :over_budget }
    quoted.add(quote.lot)
  }

  for bundle in @bundles {
    if Set.of(bundle.lots).size < bundle.lots.size { return :repeated_lot }
    if not bundle.lots.all(lot => quoted.has(lot)) { return :unquoted_lot }
    if bundle.lots.size > tender.max_lots_per_supplier { return :bundle_over_cap }
  }

  none
}
