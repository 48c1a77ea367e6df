// What makes an order valid. Nothing is proved about the search, so all that it buys is checked
// here.
import ./bill
import ./lab { Lab, Need, Product, Purchase, Shortlist }

pub spec fn may_buy(need: Need, product: Product) -> Bool {
  product.item.key == need.item.key
    and (every wanted in need.specs { product.specs.has(wanted) })
    and product.pack.dimension == need.wanted.dimension
    and (if need.deadline is some(deadline) { product.arrives <= deadline })
    and (if need.preference is :no_substitute(name) { product.name.key == name.key })
}

pub spec fn is_allowed(lab: Lab, shortlists: [Shortlist], purchase: Purchase) -> Bool {
  lab.needs.get(purchase.row) is some(need)
    and lab.products.get(purchase.product) is some(product)
    and shortlists.get(purchase.row) is some(shortlist)
    and shortlist.products.has(purchase.product)
    and may_buy(need, product)
}

pub spec fn exact_amount(lab: Lab, purchases: [Purchase], row: Int) -> Int {
  purchases.sum(purchase => {
    if purchase.row == row and lab.products.get(purchase.product) is some(product) {
      purchase.packs * product.pack.amount
    } else {
      0
    }
  })
}

pub spec fn meets_needs(lab: Lab, shortlists: [Shortlist], purchases: [Purchase]) -> Bool {
  shortlists.size == lab.needs.size and every row in 0..lab.needs.size {
    shortlists[row].rejection is not none
      or exact_amount(lab, purchases, row) >= lab.needs[row].wanted.amount
  }
}

spec fn meets_minimum(lab: Lab, purchases: [Purchase], supplier: Int) -> Bool {
  goods = bill.exact_goods(lab, purchases, supplier)
  goods == 0 or (lab.suppliers.get(supplier) is some(terms) and goods >= terms.minimum)
}

// The rules that hold whether or not rows share packs.
pub spec fn may_place(lab: Lab, shortlists: [Shortlist], purchases: [Purchase]) -> Bool {
  (every purchase in purchases { is_allowed(lab, shortlists, purchase) })
    and every supplier in 0..lab.suppliers.size { meets_minimum(lab, purchases, supplier) }
}

pub spec fn is_valid(lab: Lab, shortlists: [Shortlist], purchases: [Purchase]) -> Bool {
  may_place(lab, shortlists, purchases) and meets_needs(lab, shortlists, purchases)
}

pub fn accepts(lab: Lab, shortlists: [Shortlist], purchases: [Purchase]) -> Bool {
  claim result == is_valid(lab, shortlists, purchases)

  if shortlists.size != lab.needs.size or not can_place(lab, shortlists, purchases) { return false }
  for row in 0..lab.needs.size {
    if shortlists[row].rejection is not none { continue }
    if amount_bought(lab, purchases, row) < lab.needs[row].wanted.amount { return false }
  }

  true
}

pub fn can_place(lab: Lab, shortlists: [Shortlist], purchases: [Purchase]) -> Bool {
  claim result == may_place(lab, shortlists, purchases)

  for purchase in purchases {
    if not allows(lab, shortlists, purchase) { return false }
  }

  for supplier in 0..lab.suppliers.size {
    if misses_minimum(lab, purchases, supplier) { return false }
  }

  true
}

pub fn misses_minimum(lab: Lab, purchases: [Purchase], supplier: Size) -> Bool {
  require supplier < lab.suppliers.size
  claim result != meets_minimum(lab, purchases, supplier)

  goods = bill.from_supplier(lab, purchases, supplier).goods
  goods != 0 and goods < lab.suppliers[supplier].minimum
}

fn allows(lab: Lab, shortlists: [Shortlist], purchase: Purchase) -> Bool {
  claim result == is_allowed(lab, shortlists, purchase)

  need = lab.needs.get(purchase.row) else return false
  product = lab.products.get(purchase.product) else return false
  shortlist = shortlists.get(purchase.row) else return false
  will_do(need, product) and shortlist.products.has(purchase.product)
}

pub fn will_do(need: Need, product: Product) -> Bool {
  claim result == may_buy(need, product)

  if product.item.key != need.item.key { return false }
  if not need.specs.all(wanted => product.specs.has(wanted)) { return false }
  if product.pack.dimension != need.wanted.dimension { return false }
  if need.deadline is some(deadline) and product.arrives > deadline { return false }
  if need.preference is :no_substitute(name) and product.name.key != name.key { return false }
  true
}

fn amount_bought(lab: Lab, purchases: [Purchase], row: Size) -> i128 {
  claim result == exact_amount(lab, purchases, row)

  var amount: i128 = 0
  for purchase in purchases {
    if purchase.row != row { continue }
    amount += i128(purchase.packs) * lab.products[purchase.product].pack.amount
  }

  amount
}
