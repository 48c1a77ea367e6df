// Proposes an order, by branch and bound over the suppliers: each is unused, or has one of its
// deals. Nothing here is proved. Plan checks the answer, and the tests compare it with trying every
// order.
import ./bounds { Choice, Relaxed, Terms }
import ./budget { Budget }
import ./lab { Lab, Purchase, Shortlist }
import ./market { Market, Order }
import ./mixing
import ./pools { Pool }

// Ten billion in money, which keeps the search's arithmetic exact.
const max_goods = 1_000_000_000_000

// Fees and minimum orders can take a total far past its goods. Above this, bounds could overflow.
const max_total_to_improve = 10 * max_goods

const tightening_rounds = 8
const final_rounds = 30
const steps_to_complete = 5000
const first_allowance = 100_000

// Memory is counted in blocks of some 30 bytes. A waiting branch, or a cover that's being mixed,
// takes one for each supplier and a few besides.
const default_memory_blocks = 8_000_000
const blocks_besides = 10

pub data TooCostly {}

// `is_cheapest` is false if the search stopped before every other order was ruled out.
pub data Proposal { purchases: List<Purchase>, is_cheapest: Bool }

// The orders that make these choices, none of which costs less than the bound. Once every supplier
// is decided, mixing covers may take `allowance` steps before the other branches get their turn.
type Branch { terms: Terms, bound: Int, spent: List<Int>, allowance: Int = first_allowance }

// A branch that has used up an allowance waits for those that haven't. Otherwise the lowest bound
// goes first.
fn has_priority(a: Branch, b: Branch) -> Bool { (a.allowance, a.bound) < (b.allowance, b.bound) }

type Search {
  market: Market,
  best: Order,
  budget: Budget,
  capacity: Int,  // How many branches may wait, and about how many covers may be mixed.
  waiting: Heap<Branch>,
  gave_up: Bool = false,  // Some branch was dropped unfinished.
}

// The packs for a pool aren't yet divided. Each is put down to one of its rows.
pub fn propose(
  lab: Lab,
  shortlists: [Shortlist],
  steps: Int,
  memory_blocks: Size = default_memory_blocks,
  pools: [Pool] = [],
) -> Proposal {
  capacity = memory_blocks / (lab.suppliers.size + blocks_besides)
  var search = Search.start(Market(lab, shortlists, pools), steps, capacity)
  if search.best.total > max_total_to_improve {
    return Proposal { purchases: search.best.purchases, is_cheapest: false }
  }

  while not search.budget.is_spent() { search.descend(search.waiting.pop(has_priority) else break) }

  is_cheapest = not search.gave_up and not search.budget.is_spent()
  Proposal { purchases: search.best.purchases, is_cheapest }
}

// Begins with the cheapest packs for each need, so that there's an order however small the budget.
fn Search.start(take market: Market, steps: Int, capacity: Int) -> Search {
  terms = Terms {
    choices: market.deals.map(deals => if deals.is_empty() {
      Choice.unused
    } else {
      Choice.undecided
    }),
    discounts: market.deals.map(_ => 0),
  }

  var budget = Budget(steps_to_complete)
  root = bounds.relax(market, terms, bounds.limit_to_beat(max_goods), edit budget)
    else fail TooCostly {}
  best = market.complete(root.covers, Int.max_value(), edit budget) else panic("there's no limit")
  var waiting = Heap<Branch>()
  waiting.push(branch_of(market, root), has_priority)
  Search { market, best, budget: Budget(steps), capacity, waiting }
}

fn branch_of(market: Market, relaxed: Relaxed) -> Branch {
  Branch { terms: relaxed.terms, bound: relaxed.bound, spent: market.spending(relaxed.covers) }
}

fn Search.limit(self) -> Int { bounds.limit_to_beat(@best.total) }

// Follows the most promising choices until every supplier is decided, and leaves the others
// waiting. Going all the way down finds good orders early, which matters if the budget runs out.
fn Search.descend(edit self, take start: Branch) {
  var branch = start
  while branch.bound < @limit() and not @budget.is_spent() {
    supplier = branch.next_supplier() else return @finish(branch)
    var children = @split(branch, supplier)
    children.sort_by(child => -child.bound)
    branch = children.pop() else return
    for child in take children { @postpone(child) }
  }
}

// If too many branches are waiting, drops the less promising half.
fn Search.postpone(edit self, take branch: Branch) {
  @waiting.push(branch, has_priority)
  if @waiting.size <= @capacity { return }

  median = @waiting.unordered().map(each => each.bound).sorted()[@waiting.size / 2]
  @waiting.retain(each => each.bound < median, has_priority)
  if median < @limit() { @gave_up = true }
}

// Returns the undecided supplier that gets the most business, whose choice tends to matter most.
fn Branch.next_supplier(self) -> Size? {
  var found: Size? = none
  for supplier, choice in @terms.choices {
    if choice is not :undecided { continue }
    if found is some(other) and @spent[other] >= @spent[supplier] { continue }
    found = supplier
  }

  found
}

// Returns a branch for each choice about the supplier that might still beat the best order.
fn Search.split(edit self, branch: Branch, supplier: Size) -> List<Branch> {
  deals = @market.deals[supplier]
  var choices = deals.map(deal => Choice.deal(deal))
  is_free = deals.any(deal => deal.target == 0 and deal.fee == 0)
  if not is_free { choices.push(:unused) }

  var children = List<Branch>()
  for choice in choices {
    var terms = copy branch.terms
    terms.choices[supplier] = choice
    relaxed =
      bounds.tighten(@market, terms, tightening_rounds, @limit(), edit @budget) else continue
    @try_order(relaxed)
    children.push(branch_of(@market, relaxed))
  }

  children
}

// The covers that gave a bound are often a good order too.
fn Search.try_order(edit self, relaxed: Relaxed) {
  var order_budget = Budget(steps_to_complete + 2 * relaxed.covers.size)
  if @market.complete(relaxed.covers, @best.total, edit order_budget) is some(order) {
    @best = order
  }

  @budget.spend(order_budget.used)
}

fn Search.finish(edit self, take branch: Branch) {
  relaxed = bounds.tighten(@market, branch.terms, final_rounds, @limit(), edit @budget) else return
  @try_order(relaxed)

  has_all_that_is_left = branch.allowance >= @budget.left()
  var mixing_budget = Budget(min(branch.allowance, @budget.left()))
  is_done = mixing.improve(@market, relaxed, @capacity, edit @best, edit mixing_budget)
  @budget.spend(mixing_budget.used)
  if is_done { return }
  if has_all_that_is_left {
    @gave_up = true
    return
  }

  retry = Branch { ..branch_of(@market, relaxed), allowance: branch.allowance * 4 }
  @postpone(retry)
}
