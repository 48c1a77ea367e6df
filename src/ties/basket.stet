// Prices what's bought from one supplier. This doesn't use bill.stet, which checks its answers.
part of ties

// What's bought from one supplier. Running totals let a swap be priced without going through the
// whole order.
type Basket {
  needed: i128 = 0,  // The cost of the packs that aren't extra.
  chilled: Int = 0,  // How many of the purchases that aren't extra are chilled.
  extras: List<Purchase> = [],
}

fn Basket.add(edit self, lab: Lab, purchase: Purchase) {
  if purchase.is_extra { return @extras.push(purchase) }
  @needed += cost(lab, purchase)
  if lab.products[purchase.product].is_chilled { @chilled += 1 }
}

fn Basket.remove(edit self, lab: Lab, purchase: Purchase) {
  if purchase.is_extra {
    @extras.remove(@extras.find(purchase) else panic("only what's in a basket is removed"))
    return
  }

  @needed -= cost(lab, purchase)
  if lab.products[purchase.product].is_chilled { @chilled -= 1 }
}

fn Basket.goods(self, lab: Lab) -> i128 { @needed + @extras.sum(each => cost(lab, each)) }

fn Basket.charge(self, lab: Lab, terms: Supplier) -> i128 {
  goods = @goods(lab)
  ships_free = goods == 0 or (terms.free_from is some(threshold) and goods >= threshold)
  is_chilled = @chilled > 0 or @extras.any(each => lab.products[each.product].is_chilled)
  goods
    + (if ships_free { 0 } else { terms.shipping })
    + (if is_chilled { terms.chilled_fee } else { 0 })
}

// A swap can leave extra packs that no longer reach anything, or that no longer pay for
// themselves. Dropping them never raises the charge.
fn Basket.drop_idle_extras(edit self, lab: Lab, terms: Supplier) {
  if @needed == 0 { @extras.clear() }
  @trim_extras(lab, max(terms.minimum, terms.free_from else 0))
  var paying_shipping = copy self
  paying_shipping.trim_extras(lab, terms.minimum)
  if paying_shipping.charge(lab, terms) <= @charge(lab, terms) { self = paying_shipping }
}

// Drops the extra packs that the goods can reach `target` without, dearest first.
fn Basket.trim_extras(edit self, lab: Lab, target: Cents) {
  @extras.sort_by(each => -price(lab, each))
  @extras = split_off_spare(@extras, @goods(lab) - target, each => price(lab, each)).0
}
