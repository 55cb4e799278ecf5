import json
import ./scenes

// It quotes 901 for each lot, and earns 25 points for quality.
fn entry_with(bundles: Str) -> Entry {
  Entry(json.decode<Offer>(scenes.offer([(1, 901), (2, 901), (3, 901)], bundles)), _ => 2_500)
}

test "a discount needs its whole bundle, and only covers that bundle's lots" {
  entry = entry_with(`[{"lots": [1, 3], "discount_percent": 10}]`)
  expect entry.net_price(lot_set([1]), 0) == 901
  expect entry.net_price(lot_set([1, 2]), 0) == 901
  expect entry.net_price(lot_set([1, 3]), 0) == 811
  expect entry.net_price(lot_set([1, 2, 3]), 1) == 901
}

test "overlapping discounts don't stack" {
  entry = entry_with(
    `[{"lots": [1, 2], "discount_percent": 100}, {"lots": [2, 3], "discount_percent": 60}]`
  )
  expect [0, 1, 2].map(index => entry.net_price(lot_set([1, 2, 3]), index)) == [0, 0, 361]
}

test "a lot's value is its budget times its points, and the tiebreaks keep their order" {
  tender = json.decode<Terms>(scenes.school_meals)

  // Saving 1,099 of 2,000 earns 32.97 of the price's 60 points.
  expect entry_with("[]").merit(tender, lot_set([3]))
    == Merit { lots: 1, value: 2_000 * (3_297 + 2_500), first: 2_000 * 2_500, second: -901 }
  expect entry_with("[]").merit(tender, 0) == Merit {}
}
