// Once every supplier's deal is chosen, tries the combinations of covers that could still win. A
// need's cheapest cover isn't always right, since a dearer one may help to reach a target.
import ./bounds { Relaxed, scale }
import ./budget { Budget }
import ./covers { Cover }
import ./market { Market, Order }

// `excess` is what the cover adds to the bound, and `spent` is by supplier.
type Option { cover: Cover, excess: Int, spent: List<Int> }

// The options for one demand, in order of excess.
type Level { demand: Size, options: List<Option> }

// The least and the most that some demands can spend at a supplier.
type Reach { least: Int, most: Int }

// Replaces `best` with the cheapest order on these terms, if that's cheaper. Returns false if the
// budget or the capacity ran out before every combination was tried or ruled out.
pub fn improve(
  market: Market,
  relaxed: Relaxed,
  capacity: Int,
  edit best: Order,
  edit budget: Budget,
) -> Bool {
  room = bounds.limit_to_beat(best.total) - relaxed.bound
  steps_each = budget.left() / (market.demands.size + 1)
  var levels = List<Level>(), has_every_option = true, kept = 0
  for demand in 0..market.demands.size {
    // One demand may fill the capacity, and those after it still get an equal part each.
    most = max(capacity - kept, capacity / market.demands.size)
    var demand_budget = Budget(steps_each)
    (found, is_all) = options_for(market, relaxed, demand, room, most, edit demand_budget)
    options = found.filter(option => option.spent.sum() < best.total)
    kept += options.size
    budget.spend(demand_budget.used + (options.size + 10) * market.deals.size)
    if not is_all { has_every_option = false }
    if options.is_empty() { return is_all }
    levels.push(Level { demand, options })
  }

  // The closest calls go last, where backtracking reaches them first.
  levels.sort_by(level => -(level.options.get(1)?.excess else Int.max_value()))
  try_combinations(market, relaxed, levels, edit best, edit budget)
  has_every_option and not budget.is_spent()
}

// Also returns whether these are all of the options.
fn options_for(
  market: Market,
  relaxed: Relaxed,
  at: Size,
  room: Int,
  most: Int,
  edit budget: Budget,
) -> (List<Option>, Bool) {
  demand = market.demands[at]
  floor = relaxed.floors[at]
  var found = demand.all_under(relaxed.terms.offers(demand), floor + room, most, edit budget)
  is_all = found.size < most and not budget.is_spent()
  if not is_all { found.push(relaxed.covers[at]) }
  found.sort_by(cover => cover.cost)
  options = found.map(cover => {
    Option { cover, excess: cover.cost - floor, spent: market.spending([cover]) }
  })

  (options, is_all)
}

// Returns, for each depth, the reach at each supplier of the levels from there on.
fn reaches(levels: [Level], supplier_count: Size) -> List<List<Reach>> {
  var result =
    List.filled(levels.size + 1, List.filled(supplier_count, Reach { least: 0, most: 0 }))
  for depth, level in reverse levels {
    for supplier in 0..supplier_count {
      amounts = level.options.map(option => option.spent[supplier])
      later = result[depth + 1][supplier]
      result[depth][supplier] = Reach {
        least: later.least + (amounts.min() else panic("a level has an option")),
        most: later.most + (amounts.max() else panic("a level has an option")),
      }
    }
  }

  result
}

// The bound supposes that each target is hit exactly. Returns what it leaves out where a supplier
// is sure to be over its target, or to need extra packs.
fn cost_of_missing_targets(relaxed: Relaxed, spent: [Int], ahead: [Reach]) -> i128 {
  var cost: i128 = 0
  for supplier, choice in relaxed.terms.choices {
    discount = relaxed.terms.discounts[supplier]
    lacking = choice.target() - spent[supplier]
    cost += i128(max(ahead[supplier].least - lacking, 0)) * discount
    cost += i128(max(lacking - ahead[supplier].most, 0)) * (scale - discount)
  }

  cost
}

// A depth-first search. It keeps its own stack, since it's as deep as the list is long.
fn try_combinations(
  market: Market,
  relaxed: Relaxed,
  levels: [Level],
  edit best: Order,
  edit budget: Budget,
) {
  ahead = reaches(levels, market.deals.size)
  var picks = List<Size>(), next: Size = 0
  var bound = relaxed.bound, spent = List.filled(market.deals.size, 0)
  while not budget.is_spent() {
    budget.spend(1 + spent.size / 4)
    depth = picks.size
    limit = bounds.limit_to_beat(best.total)
    is_alive = cost_of_missing_targets(relaxed, spent, ahead[depth]) < limit - bound
    if is_alive and depth == levels.size {
      if market.complete(picked(levels, picks), best.total, edit budget) is some(order) {
        best = order
      }
    } else if is_alive
        and levels[depth].options.get(next) is some(option)
        and bound + option.excess < limit {
      bound += option.excess
      for supplier, cents in option.spent { spent[supplier] += cents }
      picks.push(next)
      next = 0
      continue
    }

    last = picks.pop() else return
    undone = levels[picks.size].options[last]
    bound -= undone.excess
    for supplier, cents in undone.spent { spent[supplier] -= cents }
    next = last + 1
  }
}

// Returns the picked covers in the order of the demands.
fn picked(levels: [Level], picks: [Size]) -> List<Cover> {
  var chosen = List.filled(levels.size, Cover { packs: [], cost: 0 })
  for depth, level in levels { chosen[level.demand] = level.options[picks[depth]].cover }
  chosen
}
