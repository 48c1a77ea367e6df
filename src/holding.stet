// When a line arrives if its supplier holds the order to send it together. This only reads a
// finished plan, so it can't change what's bought or paid.
import time { Date }
import ./lab { Need }
import ./plan { Plan }

// A line is sent ahead if the rest of its order would come too late for it.
pub data Delivery { arrives: Date, is_sent_ahead: Bool = false }

spec fn is_in_time(need: Need, day: Date) -> Bool {
  if need.deadline is some(deadline) { day <= deadline }
}

// The day suits every row that gets some of the product. No row gets an extra pack, so that only
// has to be in time for one that accepts it.
spec fn suits(plan: Plan, product: Int, day: Date) -> Bool {
  (every purchase in plan.purchases {
    if purchase.product == product and not purchase.is_extra {
      plan.lab.needs.get(purchase.row) is some(need) and is_in_time(need, day)
    }
  })
    and (if plan.shares is some(shares) {
      every share in shares {
        if share.product == product {
          plan.lab.needs.get(share.row) is some(need) and is_in_time(need, day)
        }
      }
    })
    and any at, need in plan.lab.needs {
      is_in_time(need, day)
        and plan.shortlists.get(at) is some(shortlist)
        and shortlist.products.has(product)
    }
}

pub fn delivery(plan: Plan, product: Size) -> Delivery {
  require plan.purchases.any(purchase => purchase.product == product)

  // A line waits for the slowest in its order, unless that would make it late.
  spec entry = plan.lab.products[product]
  spec slowest = last_ready(plan, entry.supplier)
  claim result.is_sent_ahead == not suits(plan, product, slowest)
  claim result.arrives == if result.is_sent_ahead { entry.arrives } else { slowest }

  // I'm never promised it sooner than its lead time allows.
  claim result.arrives >= entry.arrives

  // Holding never makes it come after the day that I need it, whoever's pack it is.
  claim not any purchase in plan.purchases {
    purchase.product == product
      and not purchase.is_extra
      and plan.lab.needs[purchase.row].deadline is some(deadline)
      and deadline < result.arrives
  }

  claim if plan.shares is some(shares) {
    not any share in shares {
      share.product == product
        and plan.lab.needs[share.row].deadline is some(deadline)
        and deadline < result.arrives
    }
  }

  // Even an extra pack never comes too late to be of use to anyone.
  claim any at, need in plan.lab.needs {
    plan.shortlists[at].products.has(product)
      and not (need.deadline is some(deadline) and deadline < result.arrives)
  }

  day = last_ready(plan, plan.lab.products[product].supplier)
  if can_wait(plan, product, day) { return Delivery { arrives: day } }
  Delivery { arrives: plan.lab.products[product].arrives, is_sent_ahead: true }
}

fn last_ready(plan: Plan, supplier: Size) -> Date {
  spec products = plan.lab.products
  claim every purchase in plan.purchases {
    if products[purchase.product].supplier == supplier {
      products[purchase.product].arrives <= result
    }
  }

  claim any purchase in plan.purchases {
    products[purchase.product].supplier == supplier and products[purchase.product].arrives == result
  }

  var latest: Date? = none
  for done, purchase in plan.purchases {
    invariant every seen in plan.purchases[..done] {
      if products[seen.product].supplier == supplier {
        latest is some(day) and products[seen.product].arrives <= day
      }
    }

    product = plan.lab.products[purchase.product]
    if product.supplier != supplier { continue }
    if product.arrives >= (latest else product.arrives) { latest = product.arrives }
  }

  latest else panic("something is ordered from the supplier")
}

fn can_wait(plan: Plan, product: Size, day: Date) -> Bool {
  claim result == suits(plan, product, day)

  needs = plan.lab.needs
  for purchase in plan.purchases {
    if purchase.product != product or purchase.is_extra { continue }
    if is_late(needs[purchase.row], day) { return false }
  }

  if plan.shares is some(shares) {
    for share in shares {
      if share.product == product and is_late(needs[share.row], day) { return false }
    }
  }

  for at, need in needs {
    if not is_late(need, day) and plan.shortlists[at].products.has(product) { return true }
  }

  false
}

fn is_late(need: Need, day: Date) -> Bool { need.deadline is some(deadline) and deadline < day }
