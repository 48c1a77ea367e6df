// Finds a lower bound on every order that makes certain choices about the suppliers.
//
// Spending targets tie the needs together, and Lagrangian relaxation unties them. Whoever spends at
// least T pays no less than a fraction d of T, plus their prices less that same fraction. So for
// any discounts, the fees, the fractions of the targets and each need's cheapest discounted cover
// add up to a lower bound. The discounts only decide how tight it is.
import ./budget { Budget }
import ./covers { Cover, Offer }
import ./market { Deal, Demand, Market }

// Bounds are in cents times this, and a discount is a fraction of it.
pub const scale = 100_000

pub type Discount = Int where 0 <= it < scale

// An undecided supplier is treated as having no fees and no minimum.
pub type Choice = undecided | unused | deal(Deal)

// Both lists are by supplier. Only a supplier with a deal may have a discount.
pub data Terms { choices: List<Choice>, discounts: List<Discount> }

pub data Relaxed {
  terms: Terms,
  bound: Int,
  covers: List<Cover>,  // by demand, at the discounted prices
  floors: List<Int>,    // by demand: its part of the bound
}

// Returns the bound at which an order can't be a whole cent cheaper than `total`.
pub fn limit_to_beat(total: Int) -> Int { (total - 1) * scale + 1 }

pub fn Choice.target(self) -> Int {
  if self is :deal(deal) { deal.target } else { 0 }
}

// Returns what may be bought for a demand, at the discounted prices.
pub fn Terms.offers(self, demand: Demand) -> List<Offer> {
  demand.stock.filter_map(stock => {
    is_allowed = match @choices[stock.supplier] {
      :undecided => true
      :unused => false
      :deal(deal) => deal.allows(stock)
    }

    cost = stock.price * (scale - @discounts[stock.supplier])
    if is_allowed { Offer { product: stock.product, size: stock.size, cost } } else { none }
  })
}

// Returns none if the bound reaches `limit`, or some need can't be met on these terms.
pub fn relax(market: Market, take terms: Terms, limit: Int, edit budget: Budget) -> Relaxed? {
  budget.spend(terms.choices.size)
  var bound = 0, chosen = List<Cover>(), floors = List<Int>()
  for supplier, choice in terms.choices {
    if choice is :deal(deal) {
      bound += deal.fee * scale + deal.target * terms.discounts[supplier]
    }
  }

  for demand in market.demands {
    cheapest = try demand.cheapest(terms.offers(demand), limit - bound, edit budget)
    bound += cheapest.floor
    floors.push(cheapest.floor)
    chosen.push(take cheapest.cover)
  }

  if bound >= limit { return none }
  Relaxed { terms, bound, covers: chosen, floors }
}

// Like `relax`, but looks for better discounts, by up to `rounds` subgradient steps.
pub fn tighten(
  market: Market,
  take terms: Terms,
  rounds: Size,
  limit: Int,
  edit budget: Budget,
) -> Relaxed? {
  var best = try relax(market, terms, limit, edit budget)
  var latest = copy best, stride = 1.0
  for _ in 0..rounds {
    if budget.is_spent() { break }
    next = adjusted(market, latest, stride * F64(limit - latest.bound)) else break
    latest = try relax(market, next, limit, edit budget)
    if latest.bound > best.bound { best = copy latest } else { stride /= 2.0 }
  }

  best
}

// Raises the discounts of suppliers that are short of their targets and lowers those that are over,
// by what would add `gain` to the bound if no cover changed. Returns none if none can move.
fn adjusted(market: Market, relaxed: Relaxed, gain: F64) -> Terms? {
  spent = market.spending(relaxed.covers)
  discounts = relaxed.terms.discounts
  slopes = List.filled_by(spent.size, supplier => {
    shortfall = relaxed.terms.choices[supplier].target() - spent[supplier]
    can_move = if shortfall > 0 { discounts[supplier] < scale - 1 } else { discounts[supplier] > 0 }
    if can_move { F64(shortfall) } else { 0.0 }
  })

  steepness = slopes.sum(slope => slope * slope)
  if steepness == 0.0 { return none }
  var terms = copy relaxed.terms
  for supplier, slope in slopes {
    moved = F64(discounts[supplier]) + gain * slope / steepness
    terms.discounts[supplier] = moved.round().to_int_clamped(0, scale - 1)
  }

  if terms.discounts == discounts { none } else { terms }
}
