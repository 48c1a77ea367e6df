// What makes an order valid when rows share packs. Nothing is proved about how they're shared out,
// so every share is checked here.
import ./lab { Lab, Purchase, Share, Shortlist }
import ./validity

pub spec fn received(shares: [Share], row: Int) -> Int {
  shares.sum(share => if share.row == row { share.amount } else { 0 })
}

pub spec fn handed_out(shares: [Share], product: Int) -> Int {
  shares.sum(share => if share.product == product { share.amount } else { 0 })
}

pub spec fn packs_ordered(purchases: [Purchase], product: Int) -> Int {
  purchases.sum(each => if each.product == product { each.packs } else { 0 })
}

spec fn packs_opened(purchases: [Purchase], product: Int) -> Int {
  purchases.sum(each => if each.product == product and not each.is_extra { each.packs } else { 0 })
}

// A row only draws on a product that it accepts, and its own packs are whole ones.
spec fn is_allowed(lab: Lab, share: Share) -> Bool {
  lab.needs.get(share.row) is some(need)
    and lab.products.get(share.product) is some(product)
    and validity.may_buy(need, product)
    and if need.wants_own_pack { share.amount % product.pack.amount == 0 }
}

spec fn meets_needs(lab: Lab, shortlists: [Shortlist], shares: [Share]) -> Bool {
  shortlists.size == lab.needs.size and every at, need in lab.needs {
    shortlists[at].rejection is not none
      or received(shares, at) == need.wanted.amount
      or (need.wants_own_pack and received(shares, at) > need.wanted.amount)
  }
}

// The packs that aren't extra hold all that's handed out, and one fewer wouldn't.
spec fn opens_just_enough(lab: Lab, purchases: [Purchase], shares: [Share]) -> Bool {
  every at, product in lab.products {
    0
      <= packs_opened(purchases, at) * product.pack.amount - handed_out(shares, at)
      < product.pack.amount
  }
}

pub spec fn is_valid(
  lab: Lab,
  shortlists: [Shortlist],
  purchases: [Purchase],
  shares: [Share],
) -> Bool {
  validity.may_place(lab, shortlists, purchases)
    and (every share in shares { is_allowed(lab, share) })
    and meets_needs(lab, shortlists, shares)
    and opens_just_enough(lab, purchases, shares)
}

pub fn accepts(lab: Lab, shortlists: [Shortlist], purchases: [Purchase], shares: [Share]) -> Bool {
  claim result == is_valid(lab, shortlists, purchases, shares)

  validity.can_place(lab, shortlists, purchases)
    and shares.all(share => allows(lab, share))
    and confirms_needs(lab, shortlists, shares)
    and confirms_packs(lab, purchases, shares)
}

// Returns how much of each product goes to no row.
pub fn left_over(lab: Lab, purchases: [Purchase], shares: [Share]) -> List<i128> {
  claim result.size == lab.products.size
  claim every at, product in lab.products {
    handed_out(shares, at) + result[at] == packs_ordered(purchases, at) * product.pack.amount
  }

  undrawn(lab, purchases, shares, counts_extras: true)
}

fn allows(lab: Lab, share: Share) -> Bool {
  claim result == is_allowed(lab, share)

  need = lab.needs.get(share.row) else return false
  product = lab.products.get(share.product) else return false
  if need.wants_own_pack and share.amount % product.pack.amount != 0 { return false }
  validity.will_do(need, product)
}

fn confirms_needs(lab: Lab, shortlists: [Shortlist], shares: [Share]) -> Bool {
  claim result == meets_needs(lab, shortlists, shares)

  if shortlists.size != lab.needs.size { return false }
  var amounts = List.filled(lab.needs.size, i128(0))
  for done, share in shares {
    invariant every at, amount in amounts { amount == received(shares[..done], at) }

    amounts[share.row] += share.amount
  }

  for at, need in lab.needs {
    if shortlists[at].rejection is not none { continue }
    if amounts[at] < need.wanted.amount { return false }
    if amounts[at] > need.wanted.amount and not need.wants_own_pack { return false }
  }

  true
}

fn confirms_packs(lab: Lab, purchases: [Purchase], shares: [Share]) -> Bool {
  claim result == opens_just_enough(lab, purchases, shares)

  in_open_packs = undrawn(lab, purchases, shares, counts_extras: false)
  for at, product in lab.products {
    if in_open_packs[at] < 0 or in_open_packs[at] >= product.pack.amount { return false }
  }

  true
}

// Returns what's in each product's packs, less what's drawn from them.
fn undrawn(lab: Lab, purchases: [Purchase], shares: [Share], counts_extras: Bool) -> List<i128> {
  claim result.size == lab.products.size
  claim every at, product in lab.products {
    packs = if counts_extras { packs_ordered(purchases, at) } else { packs_opened(purchases, at) }
    result[at] == packs * product.pack.amount - handed_out(shares, at)
  }

  var counts = List.filled(lab.products.size, i128(0))
  for done, purchase in purchases {
    invariant every at, count in counts {
      count
        == if counts_extras {
          packs_ordered(purchases[..done], at)
        } else {
          packs_opened(purchases[..done], at)
        }
    }

    if counts_extras or not purchase.is_extra { counts[purchase.product] += purchase.packs }
  }

  var drawn = List.filled(lab.products.size, i128(0))
  for done, share in shares {
    invariant every at, amount in drawn { amount == handed_out(shares[..done], at) }

    drawn[share.product] += share.amount
  }

  List.filled_by(lab.products.size, at => counts[at] * lab.products[at].pack.amount - drawn[at])
}

// How many packs of a product it takes to give each row that asks for them its own.
pub spec fn own_packs(lab: Lab, shares: [Share], product: Int) -> Int {
  shares.sum(share => {
    if share.product == product
        and is_own(lab, share)
        and lab.products.get(product) is some(entry) {
      share.amount.ceil_div(entry.pack.amount)
    } else {
      0
    }
  })
}

// How much of a product goes to the other rows.
pub spec fn poured(lab: Lab, shares: [Share], product: Int) -> Int {
  shares.sum(share => if share.product == product and not is_own(lab, share) {
    share.amount
  } else {
    0
  })
}

spec fn is_own(lab: Lab, share: Share) -> Bool {
  lab.needs.get(share.row) is some(need) and need.wants_own_pack
}

pub proof fn own_packs_can_be_set_aside(
  lab: Lab,
  shortlists: [Shortlist],
  purchases: [Purchase],
  shares: [Share],
  at: Int,
) {
  require is_valid(lab, shortlists, purchases, shares), 0 <= at < lab.products.size

  spec size = lab.products[at].pack.amount
  claim handed_out(shares, at) <= packs_ordered(purchases, at) * size
  claim poured(lab, shares, at)
    <= (packs_ordered(purchases, at) - own_packs(lab, shares, at)) * size

  own_packs_are_whole(lab, shares, at)
}

proof fn own_packs_are_whole(lab: Lab, shares: [Share], at: Int) {
  require 0 <= at < lab.products.size, every share in shares { is_allowed(lab, share) }
  claim handed_out(shares, at)
    == own_packs(lab, shares, at) * lab.products[at].pack.amount + poured(lab, shares, at)

  if shares.size > 0 { own_packs_are_whole(lab, shares[..shares.size - 1], at) }
}
