// Compares the search with a second slow model. The one in model.tests tracks the spending at every
// supplier at once, so it needs few suppliers and tiny prices. This one visits one supplier at a
// time, so it takes many suppliers and any price, but needs a short list.
import random { Rng }
import ./bill
import ./fixtures { january }
import ./lab { Lab, Need, Product, Supplier }
import ./model { count, named, will_do }
import ./old_module
import ./pools
import ./search
import ./validity

const most_needs = 4

// How much of each need has been bought. It stops counting at the amount that's wanted.
type Covered = [Int; most_needs]

// `goods` stops counting once it's enough for the minimum and for free shipping.
data Basket { covered: Covered, goods: Int, is_chilled: Bool }

// Returns each way to hand out one more pack: all to this row, or if the row shares, a unit at a
// time to any rows that share and accept it.
fn after_pack(
  lab: Lab,
  covered: Covered,
  row: Size,
  product: Product,
  is_sharing: Bool,
) -> List<Covered> {
  if not is_sharing or lab.needs[row].wants_own_pack {
    return [given(lab, covered, row, product.pack.amount)]
  }

  var ways: List<Covered> = [covered]
  for _ in 0..product.pack.amount {
    var next = Set<Covered>()
    for at, need in lab.needs {
      if need.wants_own_pack or not will_do(need, product) { continue }
      for way in ways { next.add(given(lab, way, at, 1)) }
    }

    ways = next.keys()
  }

  ways
}

fn given(lab: Lab, take covered: Covered, row: Size, amount: Int) -> Covered {
  covered[row] = min(covered[row] + amount, lab.needs[row].wanted.amount)
  covered
}

// Fills a basket at one supplier in every possible way, and returns the lowest cost of each.
fn baskets(lab: Lab, supplier: Size, is_sharing: Bool) -> Map<Basket, Int> {
  terms = lab.suppliers[supplier]
  enough = max(max(terms.minimum, terms.free_from else 0), 1)
  var costs = Map<Basket, Int>()
  costs[Basket { covered: [0; most_needs], goods: 0, is_chilled: false }] = 0
  for at, need in lab.needs {
    for product in lab.products {
      if product.supplier != supplier or not will_do(need, product) { continue }
      var pending = costs.map((basket, cost) => (basket, cost))
      while pending.pop() is some((basket, cost)) {
        var next = basket
        next.goods = min(basket.goods + product.price, enough)
        if product.is_chilled { next.is_chilled = true }
        for covered in after_pack(lab, basket.covered, at, product, is_sharing) {
          next.covered = covered
          if lower(edit costs, next, cost + product.price) {
            pending.push((next, cost + product.price))
          }
        }
      }
    }
  }

  costs
}

// Returns false if the key already had as low a cost.
fn lower<K: Key + Plain>(edit costs: Map<K, Int>, key: K, cost: Int) -> Bool {
  if costs.get(key) is some(known) and known <= cost { return false }
  costs[key] = cost
  true
}

fn lowest_charges(lab: Lab, supplier: Size, is_sharing: Bool) -> Map<Covered, Int> {
  terms = lab.suppliers[supplier]
  var charges = Map<Covered, Int>()
  for basket, cost in baskets(lab, supplier, is_sharing) {
    if cost == 0 or cost < terms.minimum { continue }
    shipping = if cost < (terms.free_from else Int.max_value()) { terms.shipping } else { 0 }
    chilled = if basket.is_chilled { terms.chilled_fee } else { 0 }
    _ = lower(edit charges, basket.covered, cost + shipping + chilled)
  }

  charges
}

fn lowest_total(lab: Lab, is_sharing: Bool = false) -> Int {
  var wanted: Covered = [0; most_needs]
  for at, need in lab.needs {
    if lab.products.any(product => will_do(need, product)) { wanted[at] = need.wanted.amount }
  }

  var totals = Map<Covered, Int>()
  totals[[0; most_needs]] = 0
  for supplier in 0..lab.suppliers.size {
    earlier = totals.map((covered, total) => (covered, total))
    for added, charge in lowest_charges(lab, supplier, is_sharing) {
      for (covered, total) in earlier {
        var both = copy covered
        for at in 0..most_needs { both[at] = min(covered[at] + added[at], wanted[at]) }
        _ = lower(edit totals, both, total + charge)
      }
    }
  }

  totals.get(wanted) else panic("more packs can always reach a minimum")
}

// Sums of money are whole units, plus fewer than `jitter` cents.
data Pricing { unit: Int, jitter: Int }

fn Pricing.draw(self, edit rng: Rng, least: Int, most: Int) -> Int {
  (least + rng.below(most - least + 1)) * @unit + rng.below(@jitter)
}

// In half of the labs, orders of any size differ from each other, or miss a target, by a cent or
// two.
fn wide_lab(edit rng: Rng) -> Lab {
  unit = [100, 1000, 100_000, 20_000_000][rng.below(4)]
  pricing = Pricing { unit, jitter: if rng.below(2) == 0 { 3 } else { unit } }
  suppliers = List.filled_by(1 + rng.below(12), at => Supplier {
    name: named(at),
    shipping: min(rng.below(6), 1) * pricing.draw(edit rng, 0, 9),
    free_from: if rng.below(4) == 0 { none } else { pricing.draw(edit rng, 0, 30) },
    minimum: rng.below(2) * pricing.draw(edit rng, 0, 20),
    chilled_fee: min(rng.below(6), 1) * pricing.draw(edit rng, 0, 7),
  })

  items = 1 + rng.below(most_needs)
  measure = [1, 96, 1_000_000_000][rng.below(3)]
  products = List.filled_by(suppliers.size * (1 + rng.below(4)), at => Product {
    supplier: at % suppliers.size,
    sku: "{at}",
    item: named(rng.below(items)),
    name: named(0),
    specs: if rng.below(2) == 0 { ["sterile"] } else { [] },
    pack: count(measure * (1 + rng.below(4))),
    pack_text: "",
    price: pricing.draw(edit rng, 3, 12),
    arrives: january(7),
    is_chilled: rng.below(4) == 0,
  })

  need_count = 1 + rng.below(most_needs)
  most_measures = [40, 12, 6, 4][need_count - 1]
  needs = List.filled_by(need_count, at => Need {
    item: named(at % items),
    wanted: count(1 + rng.below(measure * most_measures)),
    wanted_text: "",
    deadline: none,
    preference: :any_product,
    specs: if rng.below(6) == 0 { ["sterile"] } else { [] },
  })

  Lab { ordered_on: january(7), suppliers, products, needs }
}

test "with little memory the order is valid, and is only called the cheapest if it is" (seed: u32) {
  var rng = random.new(seed)
  for _ in 0..10 {
    lab = wide_lab(edit rng)
    shortlists = old_module.shortlists(lab)
    lowest = lowest_total(lab)
    for memory_blocks in [0, 25, 50, 100, 400] {
      proposal = search.propose(lab, shortlists, 1_000_000, memory_blocks)
      expect validity.accepts(lab, shortlists, proposal.purchases)
      if proposal.is_cheapest {
        expect bill.from_all(lab, proposal.purchases).total() == lowest
      }
    }
  }
}

test "the search finds the lowest total with up to 12 suppliers, at any price" (seed: u32) {
  var rng = random.new(seed)
  for _ in 0..10 {
    lab = wide_lab(edit rng)
    shortlists = old_module.shortlists(lab)
    lowest = lowest_total(lab)
    for steps in [300, 3000, 30_000, 100_000_000] {
      proposal = search.propose(lab, shortlists, steps)
      expect validity.accepts(lab, shortlists, proposal.purchases)
      expect proposal.is_cheapest or steps < 100_000_000
      if proposal.is_cheapest {
        expect bill.from_all(lab, proposal.purchases).total() == lowest
      }
    }
  }
}

// The rows are for one or two items, and accept different products of them.
fn wide_sharing_lab(edit rng: Rng) -> Lab {
  var lab = wide_lab(edit rng)
  items = 1 + rng.below(2)
  for edit product in lab.products {
    product.item = named(rng.below(items))
    product.name = named(rng.below(2))
    product.pack = count(1 + rng.below(6))
    product.arrives = january(7 + rng.below(2))
  }

  lab.needs = List.filled_by(2 + rng.below(3), _ => Need {
    item: named(rng.below(items)),
    wanted: count(1 + rng.below(3)),
    wanted_text: "",
    deadline: if rng.below(3) == 0 { january(7) } else { none },
    preference: if rng.below(3) == 0 { :no_substitute(named(rng.below(2))) } else { :any_product },
    specs: if rng.below(3) == 0 { ["sterile"] } else { [] },
    wants_own_pack: rng.below(6) == 0,
  })

  lab
}

test "the search finds the lowest total when rows share packs" (seed: u32) {
  var rng = random.new(seed)
  for _ in 0..10 {
    lab = wide_sharing_lab(edit rng)
    shortlists = old_module.shortlists(lab)
    lowest = lowest_total(lab, is_sharing: true)
    for steps in [0, 300, 3000, 30_000, 100_000_000] {
      proposal = search.propose(lab, shortlists, steps, pools: pools.find(lab, shortlists))
      total = bill.from_all(lab, proposal.purchases).total()
      expect proposal.is_cheapest or steps < 100_000_000
      expect if proposal.is_cheapest { total == lowest } else { total >= lowest }
    }
  }
}
