// Small tenders and bids, for the tests of the search and of the debriefs.
import random
import ./merit { Entry }
import ./offers { Bundle, Discount, Offer, Quote }
import ./terms { Criterion, Lot, Terms, Tiebreak }

pub data Bidder { offer: Offer, qualities: List<Int> }

pub fn tender_of(budgets: [Int], cap: Int, tiebreaks: [Tiebreak] = []) -> Terms {
  Terms {
    title: "Test",
    closes_at: Moment.epoch(),
    lots: budgets.map(budget => Lot { title: "Lot", budget_cents: budget }),
    price_weight: 50,
    criteria: [Criterion { name: "Quality", weight: 50 }],
    tiebreaks: copy tiebreaks,
    max_lots_per_supplier: cap,
  }
}

fn quote(lot: Int, price_cents: Int) -> Quote { Quote { lot, price_cents, proposal: "" } }

pub fn bidder(prices: [(Int, Int)], take bundles: List<Bundle> = [], quality: Int = 0) -> Bidder {
  quotes = prices.map(((lot, price)) => quote(lot, price))
  Bidder { offer: Offer { quotes, bundles }, qualities: List.filled(16, quality) }
}

// Prices and qualities come in a few round steps, so that ties are common.
pub fn random_bidder(edit rng: random.Rng, tender: Terms) -> Bidder {
  var lots = List.filled_by(tender.lots.size, i => i + 1), bundles = List<Bundle>()
  rng.shuffle(edit lots)
  lots.truncate(max(1 + rng.below(lots.size), 1 + rng.below(lots.size)))
  quotes = lots.map(lot => quote(lot, tender.lots[lot - 1].budget_cents * (2 + rng.below(3)) / 4))
  for _ in 0..if lots.size < 2 { 0 } else { rng.below(4) } {
    rng.shuffle(edit lots)
    percents: [Discount; 4] = [25, 50, 100, 3.33]
    bundled = lots[..2 + rng.below(lots.size - 1)].map(lot => offers.LotNumber(lot))
    bundles.push(Bundle { lots: bundled, discount_percent: percents[rng.below(4)] })
  }

  Bidder {
    offer: Offer { quotes, bundles },
    qualities: List.filled_by(16, _ => 1_250 * rng.below(3)),
  }
}

pub fn random_tender(edit rng: random.Rng) -> Terms {
  var tiebreaks: List<Tiebreak> = [:lower_price, :higher_quality, :more_suppliers]
  rng.shuffle(edit tiebreaks)
  budgets = List.filled_by(1 + rng.below(5), _ => 400 * (1 + rng.below(2)))
  tender_of(budgets, 1 + rng.below(budgets.size), tiebreaks[..rng.below(4)])
}

pub fn Bidder.entry(self) -> Entry { Entry(@offer, lot => @qualities[lot - 1]) }
