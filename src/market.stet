// The search's view of the suppliers: the deals that each offers, and the cheapest way to turn
// packs that cover the needs into orders that the suppliers accept.
import ./budget { Budget }
import ./covers { Cheapest, Cover, Offer, Packs }
import ./flow { Want }
import ./lab { Amount, Cents, Lab, Purchase, Shortlist, Supplier }
import ./pooled_covers
import ./pools { Pool }

// One way to buy from a supplier: spend at least `target` on goods, and pay `fee` for delivery. The
// real charge for an order is the lowest fee among the deals that it qualifies for.
pub data Deal { target: Cents, fee: Int, allows_chilled: Bool }

// What the search needs to know of a product that's on some shortlist.
pub data Stock { product: Size, supplier: Size, size: Int, price: Int, is_chilled: Bool }

// Rows that all accept the same products are as simple to meet as one row.
pub type Wanted = amount(Amount) | pooled(Pool, List<Want>)

// A need that can be met, or a pool of them. `row` is the first one's position in the list.
pub data Demand { row: Size, wanted: Wanted, stock: List<Stock> }

pub data Order { purchases: List<Purchase>, total: Int }

pub type Market {
  pub readonly demands: List<Demand> = [],
  pub readonly deals: List<List<Deal>> = [],  // by supplier
  stock: Map<Size, Stock> = Map(),  // by product
  first_row: Map<Size, Size> = Map(),  // by product: the row that its extra packs are bought for
  sold_by: List<List<Stock>>,  // by supplier
}

pub fn Market.new(lab: Lab, shortlists: [Shortlist], pools: [Pool] = []) -> Market {
  var market = Market { sold_by: List.filled(lab.suppliers.size, List<Stock>()) }
  pooled_rows = Set.of(pools.flat_map(pool => pool.rows))
  for row, shortlist in shortlists {
    if shortlist.products.is_empty() { continue }
    stock = shortlist.products.map(product => stock_of(lab, product))
    for each in stock {
      if market.stock.has(each.product) { continue }
      market.stock[each.product] = each
      market.first_row[each.product] = row
      market.sold_by[each.supplier].push(each)
    }

    if pooled_rows.has(row) { continue }
    market.demands.push(Demand { row, wanted: :amount(lab.needs[row].wanted.amount), stock })
  }

  for pool in pools { market.demands.push(demand_of(lab, shortlists, pool)) }
  market.demands.sort_by(demand => demand.row)
  for at, supplier in lab.suppliers { market.deals.push(deals_of(supplier, market.sold_by[at])) }
  market
}

fn demand_of(lab: Lab, shortlists: [Shortlist], pool: Pool) -> Demand {
  wants = pool.groups(lab, shortlists, (_, _) => :welcome).map(group => group.want)
  Demand {
    row: pool.rows[0],
    wanted: if wants is [only] { :amount(only.amount) } else { :pooled(pool, wants) },
    stock: pool.products.map(product => stock_of(lab, product)),
  }
}

// Returns the row that packs of a product are put down to: the first that accepts it.
fn Demand.row_for(self, product: Size) -> Size {
  if @wanted is :pooled(pool, _) { pool.first_rows[pool.slot(product)] } else { @row }
}

// One hard demand mustn't use up the whole search. Stopping early only lowers the floor.
const steps_for_a_cover = 2000
const steps_for_a_pooled_cover = 100_000

pub fn Demand.cheapest(
  self,
  take offers: List<Offer>,
  limit: Int,
  edit budget: Budget,
) -> Cheapest? {
  steps = if @wanted is :amount(_) { steps_for_a_cover } else { steps_for_a_pooled_cover }
  var cover_budget = Budget(steps + 2 * @stock.size)
  found = match @wanted {
    :amount(amount) => covers.cheapest(offers, amount, limit, edit cover_budget)
    :pooled(pool, wants) => pooled_covers.cheapest(offers, pool, wants, limit, edit cover_budget)
  }

  budget.spend(cover_budget.used)
  found
}

pub fn Demand.all_under(
  self,
  take offers: List<Offer>,
  limit: Int,
  most: Int,
  edit budget: Budget,
) -> List<Cover> {
  match @wanted {
    :amount(amount) => covers.all_under(offers, amount, limit, most, edit budget)
    :pooled(pool, wants) => pooled_covers.all_under(offers, pool, wants, limit, most, edit budget)
  }
}

fn stock_of(lab: Lab, position: Size) -> Stock {
  product = lab.products[position]
  Stock {
    product: position,
    supplier: product.supplier,
    size: product.pack.amount,
    price: product.price,
    is_chilled: product.is_chilled,
  }
}

// Leaves out any deal that another always matches or beats. Paid shipping comes before free, so
// that in a tie the lab isn't sent packs that it has no use for.
fn deals_of(supplier: Supplier, stock: [Stock]) -> List<Deal> {
  tiers: List<(Cents, Cents)> = match supplier.free_from {
    some(threshold) if threshold <= supplier.minimum => [(supplier.minimum, 0)]
    some(threshold) if supplier.shipping > 0 => [
      (supplier.minimum, supplier.shipping),
      (threshold, 0),
    ]
    else => [(supplier.minimum, supplier.shipping)]
  }

  var deals = List<Deal>()
  for (target, fee) in tiers {
    if stock.any(each => not each.is_chilled or supplier.chilled_fee == 0) {
      deals.push(Deal { target, fee, allows_chilled: supplier.chilled_fee == 0 })
    }

    if supplier.chilled_fee > 0 and stock.any(each => each.is_chilled) {
      deals.push(Deal { target, fee: fee + supplier.chilled_fee, allows_chilled: true })
    }
  }

  deals
}

pub fn Deal.allows(self, stock: Stock) -> Bool { @allows_chilled or not stock.is_chilled }

fn Market.stock_in(self, packs: Packs) -> Stock {
  @stock.get(packs.product) else panic("only shortlisted products are bought")
}

// Returns what the covers spend on goods at each supplier.
pub fn Market.spending(self, chosen: [Cover]) -> List<Int> {
  var spent = List.filled(@deals.size, 0)
  for cover in chosen {
    for packs in cover.packs {
      stock = @stock_in(packs)
      spent[stock.supplier] += packs.count * stock.price
    }
  }

  spent
}

// Given a cover for each demand, picks each supplier's deal and buys any extra packs that it takes.
// Returns none if the total wouldn't be under `limit`.
pub fn Market.complete(self, chosen: [Cover], limit: Int, edit budget: Budget) -> Order? {
  budget.spend(2 * chosen.size + @deals.size)
  var purchases = List<Purchase>(), has_chilled = List.filled(@deals.size, false)
  for at, cover in chosen {
    for packs in cover.packs {
      stock = @stock_in(packs)
      if stock.is_chilled { has_chilled[stock.supplier] = true }
      purchases.push(Purchase {
        row: @demands[at].row_for(packs.product),
        product: packs.product,
        packs: packs.count,
      })
    }
  }

  spent = @spending(chosen)
  var total = spent.sum()
  if total >= limit { return none }
  for supplier, goods in spent {
    if goods == 0 { continue }
    surcharge =
      try @least_surcharge(supplier, goods, has_chilled[supplier], limit - total, edit budget)
    total += surcharge.cents
    for packs in surcharge.extras {
      row = @first_row.get(packs.product) else panic("only shortlisted products are bought")
      purchases.push(Purchase { row, product: packs.product, packs: packs.count, is_extra: true })
    }
  }

  Order { purchases, total }
}

// Every target gets this many steps, even if a harder one before it has used up the budget.
const least_steps_for_extras = 2000

// What a supplier's fees and extra packs add to the goods that are needed.
type Surcharge { cents: Int, extras: List<Packs> }

fn Market.least_surcharge(
  self,
  supplier: Size,
  goods: Int,
  has_chilled: Bool,
  limit: Int,
  edit budget: Budget,
) -> Surcharge? {
  var best: Surcharge? = none
  for deal in @deals[supplier] {
    room = (best?.cents else limit) - deal.fee
    shortfall = max(deal.target - goods, 0)
    if shortfall >= room or (has_chilled and not deal.allows_chilled) { continue }
    if shortfall == 0 {
      best = Surcharge { cents: deal.fee, extras: [] }
      continue
    }

    offers = @sold_by[supplier]
      .filter(stock => deal.allows(stock))
      .map(stock => Offer.of_extra(stock.product, stock.price))
    var extras_budget = Budget(max(budget.left(), least_steps_for_extras + 2 * offers.size))
    found = covers.cheapest_extras(offers, shortfall, room, edit extras_budget)
    budget.spend(extras_budget.used)
    extras = found else continue
    if extras.cover.cost < room {
      best = Surcharge { cents: deal.fee + extras.cover.cost, extras: extras.cover.packs }
    }
  }

  best
}
