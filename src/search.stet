// Proposes an order. For now it takes the cheapest packs for each need, wherever they're sold.
import ./budget { Budget }
import ./covers { Offer }
import ./lab { Lab, Purchase, Shortlist }
import ./market { Market }

// Ten billion in money, which keeps the search's arithmetic exact.
const max_goods = 1_000_000_000_000

pub data TooCostly {}

pub fn propose(lab: Lab, shortlists: [Shortlist]) -> List<Purchase> {
  market = Market(lab, shortlists)
  var budget = Budget(1_000_000)
  chosen = market.demands.map(demand => {
    offers =
      demand.stock.map(each => Offer { product: each.product, size: each.size, cost: each.price })
    (covers.cheapest(offers, demand.amount, max_goods, edit budget) else fail TooCostly {}).cover
  })

  (market.complete(chosen, max_goods, edit budget) else fail TooCostly {}).purchases
}
