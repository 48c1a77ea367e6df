// What the rules ask about packs: whether they suit a row, what they hold and what they cost.
part of ties

fn fit(lab: Lab, row: Size, product: Size) -> Fit {
  if lab.needs[row].replaced_by(lab.products[product]) is none { :welcome } else { :substitute }
}

fn pack_size(lab: Lab, purchase: Purchase) -> Int { lab.products[purchase.product].pack.amount }

fn contents(lab: Lab, purchases: [Purchase]) -> i128 {
  purchases.sum(each => i128(each.packs) * pack_size(lab, each))
}

fn amount_in(shares: [Share]) -> i128 { shares.sum(share => i128(share.amount)) }

fn packs_to_hold(lab: Lab, product: Size, amount: i128) -> i128 {
  size = lab.products[product].pack.amount
  (amount + size - 1) / size
}

fn price(lab: Lab, purchase: Purchase) -> Int { lab.products[purchase.product].price }

fn cost(lab: Lab, purchase: Purchase) -> i128 { i128(purchase.packs) * price(lab, purchase) }

// Goes through the purchases in order, sparing as many packs as fit in what's left of the surplus.
// Returns the packs that are kept, and the spare ones.
fn split_off_spare(
  purchases: [Purchase],
  surplus: i128,
  worth_of_pack: fn(Purchase) -> Int,
) -> (List<Purchase>, List<Purchase>) {
  var left = max(surplus, 0), kept = List<Purchase>(), spare = List<Purchase>()
  for purchase in purchases {
    worth = worth_of_pack(purchase)
    packs = Int(min(left / worth, i128(purchase.packs)))
    left -= i128(packs) * worth
    if packs > 0 { spare.push(Purchase { ..purchase, packs }) }
    if packs < purchase.packs {
      kept.push(Purchase { ..purchase, packs: purchase.packs - packs })
    }
  }

  (kept, spare)
}
