import ./fixtures { lab_of }
import ./old_module

// Buys one 40.00 bottle from a supplier with these terms, who also sells other things on the list.
// Returns the total and the extra packs, as (product, packs).
fn completed(terms: Str, limit: Int = 1_000_000) -> (Int, List<(Int, Int)>)? {
  catalog = [
    "A,0,ethanol,,,1,40,0,", "A,1,ethanol,,,1,7,0,", "A,2,ethanol,,,1,3,0,yes",
    "A,3,unlisted,,,1,1,0,",
  ]
  lab = lab_of(["ethanol,1,,,,"], catalog, ["A,{terms}"])
  market = Market(lab, old_module.shortlists(lab))
  var budget = Budget(10_000)
  bottle = Cover { packs: [Packs { product: 0, count: 1 }], cost: 4000 }
  order = try market.complete([bottle], limit, edit budget)
  extras = order.purchases.filter(purchase => purchase.is_extra)
  (order.total, extras.map(purchase => (Int(purchase.product), Int(purchase.packs))))
}

test "shipping is paid unless extra packs cost less" {
  expect completed("10,40,,30") == (4000, [])
  expect completed("10,45,,30") == (4700, [(1, 1)])
  expect completed("10,48,,30") == (5000, [])
  expect completed("7,45,,30") == (4700, [])
}

test "the minimum order is reached with the cheapest mix of listed products" {
  expect completed("10,,50,0") == (6000, [(1, 1), (2, 1)])
  expect completed("10,,50,30") == (6400, [(1, 2)])
}

test "a chilled extra pack brings the chilled fee" {
  expect completed("10,43,,1") == (4400, [(2, 1)])
}

test "an order that isn't under the limit is dropped" {
  expect completed("10,,,", limit: 5000) is none
  expect completed("10,,,", limit: 5001) == (5000, [])
}
