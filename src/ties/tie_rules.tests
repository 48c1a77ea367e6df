// Draws labs that are full of ties, and tries swaps by hand, with or without sharing.
import random { Rng }
import ../bill
import ../fixtures { buy, extra }
import ../lab { Lab, Purchase, Share }
import ../model { named, will_do }
import ../old_module
import ../validity

// Most rows name a product, and there are few prices, so that ties are common.
pub fn tied_lab(edit rng: Rng) -> Lab {
  var lab = model.small_lab(edit rng)
  for edit need in lab.needs {
    if rng.below(4) > 0 { need.preference = :preferred(named(rng.below(2))) }
  }

  for edit product in lab.products { product.price = 2 + 2 * rng.below(3) }
  lab
}

fn is_named_by(lab: Lab, row: Size, product: Size) -> Bool {
  lab.needs[row].preference == :preferred(lab.products[product].name)
    and will_do(lab.needs[row], lab.products[product])
}

pub fn is_for(purchase: Purchase, row: Size) -> Bool {
  purchase.row == row and not purchase.is_extra
}

pub fn amount(lab: Lab, purchases: [Purchase]) -> Int {
  purchases.sum(each => each.packs * lab.products[each.product].pack.amount)
}

// Whether a changed order misses a minimum, or costs more than it did.
pub fn is_worse(lab: Lab, changed: [Purchase], purchases: [Purchase]) -> Bool {
  changed.any(each => validity.misses_minimum(lab, changed, lab.products[each.product].supplier))
    or bill.from_all(lab, changed).total() > bill.from_all(lab, purchases).total()
}

// A row that has its packs to itself has no substitute that it could do without.
pub fn expect_row_wins_ties(lab: Lab, purchases: [Purchase], row: Size) {
  need = lab.needs[row]
  own = purchases.filter(each => is_for(each, row))
  if need.preference is not :preferred(_) { return }
  if own.all(each => is_named_by(lab, row, each.product)) { return }

  at_hand = (own + purchases.filter(each => each.is_extra)).filter(
    each => is_named_by(lab, row, each.product)
  )
  expect amount(lab, at_hand) < need.wanted.amount

  for at, product in lab.products {
    if not is_named_by(lab, row, at) { continue }
    swapped = purchases.filter(each => not is_for(each, row))
      + [buy(row, at, need.wanted.amount.ceil_div(product.pack.amount))]
    expect is_worse(lab, swapped, purchases)
  }
}

// A row keeps the product that it names, and gets no substitute if it had none.
pub fn expect_row_keeps_its_product(lab: Lab, before: [Purchase], after: [Purchase], row: Size) {
  had = before.filter(each => is_for(each, row)).map(each => is_named_by(lab, row, each.product))
  has = after.filter(each => is_for(each, row)).map(each => is_named_by(lab, row, each.product))
  expect has.has(true) or not had.has(true)
  expect had.has(false) or not has.has(false)
}

// No line could be replaced by any number of packs of a sooner entry. `pooled` has the shares of
// the rows that share, and the other rows have their packs to themselves.
pub fn expect_no_needless_wait(lab: Lab, purchases: [Purchase], pooled: [Share] = []) {
  for slow in Set.of(purchases.map(each => each.product)) {
    rest = purchases.filter(each => each.product != slow)
    moved = pooled.filter(share => share.product == slow)
    holders = purchases.filter(each => each.product == slow and not each.is_extra)
    owners = Set.of(holders.map(each => each.row)).difference(Set.of(pooled.map(each => each.row)))
    rows = owners.keys() + moved.map(share => share.row)
    for at, quick in lab.products {
      if quick.arrives >= lab.products[slow].arrives { continue }
      buyer = lab.needs.find_where(need => will_do(need, quick)) else continue
      if not rows.all(row => will_do(lab.needs[row], quick)) { continue }
      if rows.any(row => is_named_by(lab, row, slow) and not is_named_by(lab, row, at)) { continue }

      size = quick.pack.amount
      drawn = pooled.sum(share => if share.product == at { share.amount } else { 0 })
      var least = (drawn + moved.sum(share => share.amount)).ceil_div(size) - drawn.ceil_div(size)
      for row in owners {
        short = lab.needs[row].wanted.amount - amount(lab, rest.filter(each => is_for(each, row)))
        least += max(short, 1).ceil_div(size)
      }

      terms = lab.suppliers[quick.supplier]
      most = least + 1 + max(terms.minimum, terms.free_from else 0) / quick.price
      for packs in max(least, 1)..=most {
        expect is_worse(lab, copy rest + [buy(buyer, at, packs)], purchases)
      }
    }
  }
}

// No supplier's shipping could be paid for the same total, by leaving out some of its extra packs.
// If everything arrives on one day, so that no sooner entry can win, nor could it with other ones.
pub fn expect_shipping_wins_ties(lab: Lab, purchases: [Purchase]) {
  is_one_day = lab.products.all(product => product.arrives == lab.products[0].arrives)
  for supplier, terms in lab.suppliers {
    if terms.shipping == 0 or bill.from_supplier(lab, purchases, supplier).shipping > 0 { continue }
    var rest = copy purchases, choices = List<Purchase>()
    for at, product in lab.products {
      if product.supplier != supplier { continue }
      buyer = lab.needs.find_where(need => will_do(need, product)) else continue
      packs = rest.sum(each => if each.is_extra and each.product == at { each.packs } else { 0 })
      rest.retain(each => not each.is_extra or each.product != at)
      most = if is_one_day { 1 + terms.minimum / product.price } else { packs }
      choices.grow_by(most, extra(buyer, at, 1))
    }

    // One order is kept for each bill that the choices can make.
    var orders = Map.of_pairs([(bill.from_supplier(lab, rest, supplier), rest)])
    for choice in choices {
      for order in orders.values() {
        if not validity.misses_minimum(lab, order, supplier) { continue }
        larger = copy order + [choice]
        orders[bill.from_supplier(lab, larger, supplier)] = larger
      }
    }

    for charges, order in orders {
      expect charges.shipping == 0 or is_worse(lab, order, purchases)
    }
  }
}

// Gives every supplier a minimum, and free shipping for about as much more as its shipping costs.
pub fn with_shipping_ties(edit rng: Rng, take lab: Lab) -> Lab {
  for edit terms in lab.suppliers {
    terms.minimum = rng.below(30)
    terms.free_from = terms.minimum + terms.shipping + rng.below(2)
  }

  is_one_day = rng.below(2) == 0
  for edit product in lab.products {
    product.price = 2 + rng.below(8)
    if is_one_day { product.arrives = lab.ordered_on }
  }

  lab
}

// Buys any acceptable packs until each row is met, and then any extras until each minimum is.
pub fn random_order(edit rng: Rng, lab: Lab) -> List<Purchase> {
  var order = List<Purchase>(), extras = List<Purchase>()
  for row, shortlist in old_module.shortlists(lab) {
    var own = List<Purchase>()
    while amount(lab, own) < lab.needs[row].wanted.amount {
      own.push(buy(row, rng.choice(shortlist.products) else break, 1))
    }

    order.append(own)
    extras.append(shortlist.products.map(product => extra(row, product, 1 + rng.below(2))))
  }

  for supplier in 0..lab.suppliers.size {
    sold = extras.filter(each => lab.products[each.product].supplier == supplier)
    while validity.misses_minimum(lab, order, supplier) {
      order.push(rng.choice(sold) else panic("something was bought here"))
    }
  }

  order
}
