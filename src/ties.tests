// Checks the rules about ties on drawn labs, by making each swap by hand and billing the result.
import random { Rng }
import ./bill
import ./fixtures { buy }
import ./lab { Lab, Purchase }
import ./model { named, will_do }
import ./old_module
import ./plan { Plan }
import ./search
import ./validity

// Most rows name a product, and there are few prices, so that ties are common.
fn tied_lab(edit rng: Rng) -> Lab {
  var lab = model.random_lab(edit rng)
  for edit need in lab.needs {
    if rng.below(4) > 0 { need.preference = :preferred(named(rng.below(2))) }
  }

  for edit product in lab.products { product.price = 2 + 2 * rng.below(3) }
  lab
}

fn is_named_by(lab: Lab, row: Size, product: Size) -> Bool {
  lab.needs[row].preference == :preferred(lab.products[product].name)
    and will_do(lab.needs[row], lab.products[product])
}

fn is_for(purchase: Purchase, row: Size) -> Bool { purchase.need == row and not purchase.is_extra }

fn total(plan: Plan) -> Int { bill.from_all(plan.lab, plan.purchases).total() }

fn expect_no_needless_substitute(plan: Plan) {
  lab = plan.lab
  for row, need in lab.needs {
    if need.preference is not :preferred(_) { continue }
    own = plan.purchases.filter(each => is_for(each, row))
    if own.all(each => is_named_by(lab, row, each.product)) { continue }

    for at, product in lab.products {
      if not is_named_by(lab, row, at) { continue }
      swapped = plan.purchases.filter(each => not is_for(each, row))
        + [buy(row, at, need.wanted.amount.ceil_div(product.pack.amount))]
      expect not validity.accepts(lab, plan.shortlists, swapped)
        or bill.from_all(lab, swapped).total() > total(plan)
    }
  }
}

fn plan_for(lab: Lab, proposed: List<Purchase>) -> Plan {
  shortlists = old_module.shortlists(lab)
  Plan.choose(lab, shortlists, proposed, old_module.order(lab, shortlists))
    else panic("the proposed order is valid")
}

test "with any budget, a row only gets a substitute that saves something" (seed: u32) {
  var rng = random.new(seed)
  for _ in 0..25 {
    lab = tied_lab(edit rng)
    for steps in [0, 300, 100_000_000] {
      proposal = search.propose(lab, old_module.shortlists(lab), steps)
      expect_no_needless_substitute(plan_for(lab, proposal.purchases))
    }
  }
}
