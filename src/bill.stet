// Totals an order from the catalog's prices and the suppliers' terms. The new order and the old one
// are both totaled here, and nothing in this module is shared with the search or the old module.
import ./lab { Lab, Purchase, Supplier }

// What one supplier charges, in cents.
pub data Bill { goods: Int, shipping: Int, chilled: Int }

pub fn Bill.total(self) -> Int { @goods + @shipping + @chilled }

pub spec fn exact_goods(lab: Lab, purchases: [Purchase], supplier: Int) -> Int {
  purchases.sum(purchase => {
    if lab.products.get(purchase.product) is some(product) and product.supplier == supplier {
      purchase.packs * product.price
    } else {
      0
    }
  })
}

spec fn has_chilled(lab: Lab, purchases: [Purchase], supplier: Int) -> Bool {
  any purchase in purchases {
    lab.products.get(purchase.product) is some(product)
      and product.supplier == supplier
      and product.is_chilled
  }
}

spec fn exact_shipping(lab: Lab, purchases: [Purchase], supplier: Int) -> Int {
  terms = lab.suppliers.get(supplier) else return 0
  goods = exact_goods(lab, purchases, supplier)
  if goods == 0 or (terms.free_from is some(threshold) and goods >= threshold) { return 0 }
  terms.shipping
}

spec fn exact_chilled(lab: Lab, purchases: [Purchase], supplier: Int) -> Int {
  terms = lab.suppliers.get(supplier) else return 0
  if has_chilled(lab, purchases, supplier) { terms.chilled_fee } else { 0 }
}

spec fn exact_charge(lab: Lab, purchases: [Purchase], supplier: Int) -> Int {
  exact_goods(lab, purchases, supplier)
    + exact_shipping(lab, purchases, supplier)
    + exact_chilled(lab, purchases, supplier)
}

pub spec fn exact_total(lab: Lab, purchases: [Purchase]) -> Int {
  range_list(0, lab.suppliers.size).sum(supplier => exact_charge(lab, purchases, supplier))
}

pub fn from_supplier(lab: Lab, purchases: [Purchase], supplier: Size) -> Bill {
  require supplier < lab.suppliers.size
  claim result.goods == exact_goods(lab, purchases, supplier)
  claim result.shipping == exact_shipping(lab, purchases, supplier)
  claim result.chilled == exact_chilled(lab, purchases, supplier)
  claim result.goods + result.shipping + result.chilled == exact_charge(lab, purchases, supplier)
  claim result.total() == exact_charge(lab, purchases, supplier)

  // Nobody pays a supplier that they don't buy from.
  claim if every purchase in purchases {
    lab.products.get(purchase.product)?.supplier != supplier
  } {
    result == Bill { goods: 0, shipping: 0, chilled: 0 }
  }

  var goods = 0, is_chilled = false
  for purchase in purchases {
    product = lab.products[purchase.product]
    if product.supplier != supplier { continue }
    goods += purchase.packs * product.price
    if product.is_chilled { is_chilled = true }
  }

  terms = lab.suppliers[supplier]
  ships_free = terms.free_from is some(threshold) and goods >= threshold
  Bill {
    goods,
    shipping: if goods == 0 or ships_free { 0 } else { terms.shipping },
    chilled: if is_chilled { terms.chilled_fee } else { 0 },
  }
}

// Adds up the bills of all the suppliers.
pub fn from_all(lab: Lab, purchases: [Purchase]) -> Bill {
  spec suppliers = range_list(0, lab.suppliers.size)
  claim result.goods == suppliers.sum(supplier => exact_goods(lab, purchases, supplier))
  claim result.shipping == suppliers.sum(supplier => exact_shipping(lab, purchases, supplier))
  claim result.chilled == suppliers.sum(supplier => exact_chilled(lab, purchases, supplier))
  claim result.goods + result.shipping + result.chilled == exact_total(lab, purchases)
  claim result.total() == exact_total(lab, purchases)

  var sum = Bill { goods: 0, shipping: 0, chilled: 0 }
  for supplier in 0..lab.suppliers.size {
    bill = from_supplier(lab, purchases, supplier)
    sum.goods += bill.goods
    sum.shipping += bill.shipping
    sum.chilled += bill.chilled
  }

  sum
}
