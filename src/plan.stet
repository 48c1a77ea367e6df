// The order that gets printed. Only `Plan.choose` and `Plan.share` make one, and only `Plan.revise`
// changes it, so no order can skip the check, or the comparison with the old order.
import ./bill
import ./filter
import ./lab { Lab, Purchase, Share, Shortlist }
import ./old_rule
import ./sharing
import ./validity

pub type Plan {
  pub readonly lab: Lab,
  pub readonly shortlists: List<Shortlist>,
  pub readonly purchases: List<Purchase>,
  pub readonly shares: List<Share>?,  // This is none unless rows share packs.
  pub readonly old_purchases: List<Purchase>,
  pub readonly is_old_valid: Bool,
}
  claim filter.is_right(@lab, @shortlists)
  claim old_rule.is_old_order(@lab, @old_purchases)
  claim if @shares is none { validity.is_valid(@lab, @shortlists, @purchases) }
  claim if @shares is some(shares) { sharing.is_valid(@lab, @shortlists, @purchases, shares) }
  claim @is_old_valid == validity.is_valid(@lab, @shortlists, @old_purchases)

  // I never pay more than a valid old order would have cost.
  claim if @is_old_valid {
    bill.exact_total(@lab, @purchases) <= bill.exact_total(@lab, @old_purchases)
  }

// Returns the cheaper of the proposed order and a valid old one, or none if the proposed order
// breaks a rule.
pub fn Plan.choose(
  lab: Lab,
  shortlists: List<Shortlist>,
  proposed: List<Purchase>,
  old_purchases: List<Purchase>,
) -> Plan? {
  proved require filter.is_right(lab, shortlists), old_rule.is_old_order(lab, old_purchases)
  claim (result is not none) == validity.is_valid(lab, shortlists, proposed)
  claim if result is some(plan) {
    plan.lab == lab
      and plan.shortlists == shortlists
      and plan.old_purchases == old_purchases
      and plan.shares is none
      and bill.exact_total(lab, plan.purchases) <= bill.exact_total(lab, proposed)
  }

  if not validity.accepts(lab, shortlists, proposed) { return none }
  is_old_valid = validity.accepts(lab, shortlists, old_purchases)
  is_old_better = is_old_valid
    and bill.from_all(lab, old_purchases).total() < bill.from_all(lab, proposed).total()
  purchases = if is_old_better { old_purchases } else { proposed }
  Plan { lab, shortlists, purchases, shares: none, old_purchases, is_old_valid }
}

// Returns none if the order or its shares break a rule, or it costs more than a valid old order or
// any of its rivals.
pub fn Plan.share(
  lab: Lab,
  shortlists: List<Shortlist>,
  purchases: List<Purchase>,
  shares: List<Share>,
  old_purchases: List<Purchase>,
  rivals: [List<Purchase>],
) -> Plan? {
  proved require filter.is_right(lab, shortlists), old_rule.is_old_order(lab, old_purchases)
  spec cost = bill.exact_total(lab, purchases)
  claim (result is not none)
    == (sharing.is_valid(lab, shortlists, purchases, shares)
      and (every rival in rivals { cost <= bill.exact_total(lab, rival) })
      and if validity.is_valid(lab, shortlists, old_purchases) {
        cost <= bill.exact_total(lab, old_purchases)
      })

  claim if result is some(plan) {
    plan.lab == lab
      and plan.shortlists == shortlists
      and plan.old_purchases == old_purchases
      and plan.purchases == purchases
      and plan.shares == shares
  }

  if not sharing.accepts(lab, shortlists, purchases, shares) { return none }
  total = bill.from_all(lab, purchases).total()
  for rival in rivals {
    if bill.from_all(lab, rival).total() < total { return none }
  }

  is_old_valid = validity.accepts(lab, shortlists, old_purchases)
  if is_old_valid and bill.from_all(lab, old_purchases).total() < total { return none }
  Plan { lab, shortlists, purchases, shares, old_purchases, is_old_valid }
}

// Returns the plan with other purchases, or none if they break a rule or cost more.
pub fn Plan.revise(self, purchases: List<Purchase>) -> Plan? {
  require @shares is none
  claim (result is not none)
    == (validity.is_valid(@lab, @shortlists, purchases)
      and bill.exact_total(@lab, purchases) <= bill.exact_total(@lab, @purchases))
  claim if result is some(plan) {
    plan.lab == @lab
      and plan.shortlists == @shortlists
      and plan.old_purchases == @old_purchases
      and plan.purchases == purchases
  }

  if purchases == @purchases { return self }
  if not validity.accepts(@lab, @shortlists, purchases) { return none }
  if bill.from_all(@lab, purchases).total() > bill.from_all(@lab, @purchases).total() {
    return none
  }

  Plan { ..self, purchases }
}

// The harms that a technician fears, whatever the Python and the search return.
pub proof fn does_no_harm(plan: Plan) {
  // I'm never left short without being told.
  claim every at, need in plan.lab.needs {
    amount = match plan.shares {
      none => validity.exact_amount(plan.lab, plan.purchases, at)
      some(shares) => sharing.received(shares, at)
    }

    if amount < need.wanted.amount { plan.shortlists[at].rejection is not none }
  }

  // I'm never told that something is unavailable when a product in the catalog would do.
  claim every at, need in plan.lab.needs {
    every position, product in plan.lab.products {
      if validity.may_buy(need, product) {
        plan.shortlists[at].products.has(position) and plan.shortlists[at].rejection is none
      }
    }
  }

  // Nothing is bought for a need that I'm told is unavailable.
  claim every purchase in plan.purchases { plan.shortlists[purchase.row].rejection is none }

  // Nothing comes after the day that I need it.
  claim not any purchase in plan.purchases {
    plan.lab.needs[purchase.row].deadline is some(deadline)
      and deadline < plan.lab.products[purchase.product].arrives
  }

  // I never get another product in place of the one that I insisted on.
  claim not any purchase in plan.purchases {
    plan.lab.needs[purchase.row].preference is :no_substitute(name)
      and plan.lab.products[purchase.product].name.key != name.key
  }

  // Nothing lacks a spec that I asked for, such as being sterile.
  claim not any purchase in plan.purchases {
    any wanted in plan.lab.needs[purchase.row].specs {
      not plan.lab.products[purchase.product].specs.has(wanted)
    }
  }

  // No supplier turns my order down for being too small.
  claim not any at, supplier in plan.lab.suppliers {
    0 < bill.exact_goods(plan.lab, plan.purchases, at) < supplier.minimum
  }
}

// The harms that sharing could add.
pub proof fn sharing_does_no_harm(plan: Plan, shares: List<Share>) {
  require plan.shares == shares

  // Nobody is promised what wasn't ordered.
  claim every at, product in plan.lab.products {
    sharing.handed_out(shares, at)
      <= sharing.packs_ordered(plan.purchases, at) * product.pack.amount
  }

  // If every row that wants its own packs carries them off, there's still enough for the others.
  claim every at, product in plan.lab.products {
    packs_left = sharing.packs_ordered(plan.purchases, at) - sharing.own_packs(plan.lab, shares, at)
    sharing.poured(plan.lab, shares, at) <= packs_left * product.pack.amount
  } by {
    // An own pack is handed out whole, so carrying it off takes nothing that anyone else was given.
    sharing.own_packs_can_be_set_aside(plan.lab, plan.shortlists, plan.purchases, shares, at)
  }

  // Someone else's pack never brings me a product that's late, swapped or lacks a spec.
  claim every share in shares {
    need = plan.lab.needs[share.row]
    product = plan.lab.products[share.product]
    not (need.deadline is some(deadline) and deadline < product.arrives)
      and not (need.preference is :no_substitute(name) and product.name.key != name.key)
      and not any wanted in need.specs { not product.specs.has(wanted) }
  }
}

// The promise about the total is only off when a supplier would have turned the old order down.
pub proof fn only_a_minimum_voids_the_old_order(plan: Plan) {
  claim plan.is_old_valid != any at, supplier in plan.lab.suppliers {
    0 < bill.exact_goods(plan.lab, plan.old_purchases, at) < supplier.minimum
  }

  old_rule.meets_every_need(plan.lab, plan.shortlists, plan.old_purchases)
}
