// Compares the filter, the search and the bill with a slow model, which is written from the spec
// and calls none of them.
import random { Rng }
import ./bill
import ./fixtures { january, lab_of, plan_of }
import ./lab { Lab, Name, Need, Preference, Product, Quantity, Supplier }
import ./old_module
import ./search

pub fn will_do(need: Need, product: Product) -> Bool {
  if need.preference is :no_substitute(name) and name != product.name { return false }
  if need.deadline is some(deadline) and deadline < product.arrives { return false }
  need.item == product.item and need.specs.all(each => product.specs.has(each))
}

// All that matters about the packs bought so far, apart from their cost. Amounts stop counting
// once they're large enough for anything.
data Cart { covered: Int, goods: [Int; 3], is_chilled: [Bool; 3] }

// Buys one pack at a time in every possible way, and keeps the lowest cost of each cart.
fn lowest_total(lab: Lab) -> Int {
  var carts = Map<Cart, Int>()
  carts[Cart { covered: 0, goods: [0; 3], is_chilled: [false; 3] }] = 0
  for need in lab.needs {
    products = lab.products.filter(product => will_do(need, product))
    if products.is_empty() { continue }
    for product in products {
      terms = lab.suppliers[product.supplier]
      enough = max(max(terms.minimum, terms.free_from else 0), 1)
      var pending = carts.map((cart, cost) => (cart, cost))
      while pending.pop() is some((cart, cost)) {
        var next = cart
        next.covered = min(cart.covered + product.pack.amount, need.wanted.amount)
        next.goods[product.supplier] = min(cart.goods[product.supplier] + product.price, enough)
        if product.is_chilled { next.is_chilled[product.supplier] = true }
        if carts.get(next) is some(known) and known <= cost + product.price { continue }
        carts[next] = cost + product.price
        pending.push((next, cost + product.price))
      }
    }

    met = carts.filter_map((cart, cost) => {
      if cart.covered == need.wanted.amount { (Cart { ..cart, covered: 0 }, cost) } else { none }
    })

    carts = Map.of_pairs(met)
  }

  totals = carts.filter_map((cart, cost) => delivery(lab, cart).map(fees => cost + fees))
  totals.min() else panic("more packs can always reach a minimum")
}

fn delivery(lab: Lab, cart: Cart) -> Int? {
  var fees = 0
  for at, terms in lab.suppliers {
    if cart.goods[at] == 0 { continue }
    if cart.goods[at] < terms.minimum { return none }
    if cart.goods[at] < (terms.free_from else Int.max_value()) { fees += terms.shipping }
    if cart.is_chilled[at] { fees += terms.chilled_fee }
  }

  fees
}

pub fn named(number: Int) -> Name { Name { text: "{number}", key: "{number}" } }

pub fn count(amount: Int) -> Quantity { Quantity { dimension: "count", amount } }

// Prices are a few cents, so ties, thresholds that are hit exactly and savings of a cent are
// common.
pub fn small_lab(edit rng: Rng) -> Lab {
  items = 1 + rng.below(4)
  suppliers = List.filled_by(3, at => Supplier {
    name: named(at),
    shipping: rng.below(9),
    free_from: if rng.below(4) == 0 { none } else { rng.below(25) },
    minimum: rng.below(2) * rng.below(16),
    chilled_fee: rng.below(7),
  })

  products = List.filled_by(rng.below(5 * items + 1), at => Product {
    supplier: rng.below(3),
    sku: "{at}",
    item: named(rng.below(items)),
    name: named(rng.below(2)),
    specs: if rng.below(2) == 0 { ["sterile"] } else { [] },
    pack: count(1 + rng.below(5)),
    pack_text: "",
    price: 1 + rng.below(12),
    arrives: january(7 + rng.below(3)),
    is_chilled: rng.below(4) == 0,
  })

  needs = List.filled_by(rng.below(7), _ => Need {
    item: named(rng.below(items)),
    wanted: count(1 + rng.below(7)),
    wanted_text: "",
    deadline: if rng.below(3) == 0 { january(6 + rng.below(4)) } else { none },
    preference: match rng.below(5) {
      0 => Preference.no_substitute(named(rng.below(2)))
      1 => Preference.preferred(named(rng.below(2)))
      else => Preference.any_product
    },
    specs: if rng.below(6) == 0 { ["sterile"] } else { [] },
  })

  Lab { ordered_on: january(7), suppliers, products, needs }
}

test "the search finds the lowest total, and only what can't be had is unavailable" (seed: u32) {
  var rng = random.new(seed)
  for _ in 0..25 { check_against_model(small_lab(edit rng)) }
}

fn check_against_model(lab: Lab) {
  shortlists = old_module.shortlists(lab)
  for at, need in lab.needs {
    expect shortlists[at].products.map(product => lab.products[product])
      == lab.products.filter(product => will_do(need, product))
  }

  lowest = lowest_total(lab)
  proposal = search.propose(lab, shortlists, 100_000_000)
  expect proposal.is_cheapest and bill.from_all(lab, proposal.purchases).total() == lowest

  // The packs that are marked as extra really aren't needed.
  for at, need in lab.needs {
    needed = proposal.purchases.filter(each => each.row == at and not each.is_extra)
    amount = needed.sum(each => each.packs * lab.products[each.product].pack.amount)
    expect amount >= need.wanted.amount or shortlists[at].products.is_empty()
  }

  // With any budget the order is valid, and is only called the cheapest if it is.
  for steps in [0, 30, 100, 300, 1000, 3000, 10_000, 100_000_000] {
    hurried = search.propose(lab, shortlists, steps)
    expect plan_of(lab, hurried.purchases) is not none
    if hurried.is_cheapest {
      expect bill.from_all(lab, hurried.purchases).total() == lowest
    }
  }
}

// Returns a number from 1 to `most`, of any order of magnitude.
fn wild(edit rng: Rng, most: Int) -> Int {
  if rng.below(8) == 0 { most } else { 1 + rng.below(max(most >> rng.below(60), 1)) }
}

const most_cents = 1_000_000_000
const most_amount = 1_000_000_000_000_000_000

// Redraws every amount, and every sum of money but the chilled fees, up to the limits.
pub fn draw_wild_numbers(edit rng: Rng, edit lab: Lab) {
  for edit terms in lab.suppliers {
    terms.shipping = wild(edit rng, most_cents)
    terms.free_from = wild(edit rng, most_cents)
    terms.minimum = wild(edit rng, most_cents)
  }

  for edit product in lab.products {
    product.price = wild(edit rng, most_cents)
    product.pack = count(wild(edit rng, most_amount))
  }

  for edit need in lab.needs { need.wanted = count(wild(edit rng, most_amount)) }
}

pub const ten_billion = 1_000_000_000_000

// The least that the goods cost with one product for each need. Mixing products costs no more than
// this in whole packs, and no less than this in split ones.
pub fn goods_without_mixing(lab: Lab, splits_packs: Bool) -> i128 {
  var goods: i128 = 0
  for need in lab.needs {
    costs = lab.products.filter(product => will_do(need, product)).map(product => {
      size = product.pack.amount
      amount = if splits_packs { need.wanted.amount } else { need.wanted.amount.round_up(size) }
      i128(amount) * product.price / size
    })

    goods += costs.min() else 0
  }

  goods
}

test "amounts and prices of any size give a valid order, unless the list is too costly" (
  seed: u32,
) {
  var rng = random.new(seed)
  for _ in 0..10 {
    var lab = small_lab(edit rng)
    draw_wild_numbers(edit rng, edit lab)
    for edit terms in lab.suppliers { terms.chilled_fee = wild(edit rng, most_cents) }
    shortlists = old_module.shortlists(lab)
    proposal = search.propose(lab, shortlists, 200_000) catch search.TooCostly(_) {
      expect goods_without_mixing(lab, splits_packs: false) >= ten_billion
      continue
    }

    expect goods_without_mixing(lab, splits_packs: true) < ten_billion
    plan = plan_of(lab, proposal.purchases)
    expect plan is not none
    if proposal.is_cheapest { expect plan?.purchases == proposal.purchases }
  }
}

// Adds a row that costs this many cents, and searches.
fn propose_with_row(lab: Lab, cents: Int) -> search.Proposal {
  filler = lab_of(["filler,{cents},,,,"], ["A,F,filler,,,1,0.01,0,"], ["A,0,,,"])
  full = Lab { ..lab, products: lab.products + filler.products, needs: filler.needs + lab.needs }
  search.propose(full, old_module.shortlists(full), 1000)
}

test "a list is refused when its cheapest goods cost ten billion, and not a cent sooner" (
  seed: u32,
) {
  var rng = random.new(seed)
  for _ in 0..5 {
    lab = small_lab(edit rng)
    no_fees =
      lab.suppliers.map(terms => Supplier { ..terms, shipping: 0, minimum: 0, chilled_fee: 0 })
    room = ten_billion - lowest_total(Lab { ..lab, suppliers: no_fees })
    expect propose_with_row(lab, room - 1) succeeds
    expect propose_with_row(lab, room) fails search.TooCostly {}
  }
}
