// What the old module has to order, and the check that it did. A need that's left out would make
// its order invalid and void the promise about the total, and spare packs would overstate the
// saving.
import ./filter
import ./lab { Lab, Need, Product, Purchase, Shortlist }
import ./validity

// Whether the old rule prefers the first product. The earlier one in the catalog wins a tie.
spec fn beats(at: Int, product: Product, other_at: Int, other: Product) -> Bool {
  difference = product.price * other.pack.amount - other.price * product.pack.amount
  difference < 0 or (difference == 0 and at < other_at)
}

// Just enough packs of the acceptable product that has the lowest unit price.
spec fn is_pick(lab: Lab, purchase: Purchase) -> Bool {
  lab.needs.get(purchase.row) is some(need)
    and lab.products.get(purchase.product) is some(picked)
    and validity.may_buy(need, picked)
    and not purchase.is_extra
    and (purchase.packs - 1) * picked.pack.amount < need.wanted.amount
    and purchase.packs * picked.pack.amount >= need.wanted.amount
    and not any at, rival in lab.products {
      validity.may_buy(need, rival) and beats(at, rival, purchase.product, picked)
    }
}

spec fn is_available(lab: Lab, need: Need) -> Bool {
  any product in lab.products { validity.may_buy(need, product) }
}

// One pick for each need that can be met, and nothing else.
pub spec fn is_old_order(lab: Lab, purchases: [Purchase]) -> Bool {
  (every purchase in purchases { is_pick(lab, purchase) }) and every at, need in lab.needs {
    purchases.count(purchase => purchase.row == at) == if is_available(lab, need) { 1 } else { 0 }
  }
}

pub fn confirms(lab: Lab, shortlists: [Shortlist], purchases: [Purchase]) -> Bool {
  proved require filter.is_right(lab, shortlists)
  claim result == is_old_order(lab, purchases)

  var picks = List.filled(lab.needs.size, 0)
  for done, purchase in purchases {
    invariant every earlier in purchases[..done] { is_pick(lab, earlier) }
    invariant every at, count in picks { count == purchases[..done].count(each => each.row == at) }

    if not confirms_pick(lab, shortlists, purchase) { return false }
    picks[purchase.row] += 1
  }

  for at, shortlist in shortlists {
    expected = if shortlist.products.is_empty() { 0 } else { 1 }
    if picks[at] != expected { return false }
  }

  true
}

fn confirms_pick(lab: Lab, shortlists: [Shortlist], purchase: Purchase) -> Bool {
  proved require filter.is_right(lab, shortlists)
  claim result == is_pick(lab, purchase)

  need = lab.needs.get(purchase.row) else return false
  picked = lab.products.get(purchase.product) else return false
  rivals = shortlists[purchase.row].products
  proof filter.lists_what_will_do(lab, shortlists, purchase.row)
  if purchase.is_extra or not rivals.has(purchase.product) { return false }
  if purchase.packs != need.wanted.amount.ceil_div(picked.pack.amount) { return false }
  not rivals.any(at => is_preferred(at, lab.products[at], purchase.product, picked))
}

fn is_preferred(at: Size, product: Product, other_at: Size, other: Product) -> Bool {
  claim result == beats(at, product, other_at, other)

  (i128(product.price) * other.pack.amount, at)
    < (i128(other.price) * product.pack.amount, other_at)
}

pub proof fn meets_every_need(lab: Lab, shortlists: [Shortlist], purchases: [Purchase]) {
  require filter.is_right(lab, shortlists), is_old_order(lab, purchases)
  claim every purchase in purchases { validity.is_allowed(lab, shortlists, purchase) } by {
    filter.lists_what_will_do(lab, shortlists, purchase.row)
  }

  claim validity.meets_needs(lab, shortlists, purchases)

  prove every at, need in lab.needs {
    if shortlists[at].rejection is none {
      validity.exact_amount(lab, purchases, at) >= need.wanted.amount
    }
  } by {
    one_pick_is_enough(lab, purchases, at)
  }
}

proof fn one_pick_is_enough(lab: Lab, purchases: [Purchase], row: Int) {
  require 0 <= row < lab.needs.size, every purchase in purchases { is_pick(lab, purchase) }
  claim validity.exact_amount(lab, purchases, row) >= 0
  claim if purchases.count(purchase => purchase.row == row) > 0 {
    validity.exact_amount(lab, purchases, row) >= lab.needs[row].wanted.amount
  }

  if purchases.size > 0 {
    one_pick_is_enough(lab, purchases[..purchases.size - 1], row)
  }
}
