// Divides an order's packs among the rows that share them, and works out which packs that opens.
part of ties

fn Draft.own_pack_shares(self) -> List<Share> {
  var shares = List<Share>()
  for row, packs in @packs {
    if not @lab.needs[row].wants_own_pack { continue }
    for product, same in packs.group_by(each => each.product) {
      shares.push(Share {
        row,
        product,
        amount: same.sum(each => each.packs * pack_size(@lab, each)),
      })
    }
  }

  shares
}

// Meets the pool's rows with as little substitute as it can, and otherwise from the earlier packs.
fn divide(lab: Lab, pool: Pool, groups: [Group], packs: [Purchase]) -> List<Share> {
  wants = groups.map(group => group.want)
  var flow = Flow(wants), products = List<Size>()
  for product, same in packs.group_by(each => each.product) {
    flow.add(Supply { slot: pool.slot(product), amount: contents(lab, same) })
    products.push(product)
  }

  for want in 0..wants.size {
    if flow.fill(want) > 0 { panic("a pool's packs are enough for its rows") }
  }

  // A group's rows take turns at what it has drawn.
  var shares = List<Share>()
  for want, group in groups {
    var supply: Size = 0, left = flow.drawn(want, 0)
    for row in group.rows {
      var short: Int = lab.needs[row].wanted.amount
      while short > 0 {
        while left == 0 {
          supply += 1
          left = flow.drawn(want, supply)
        }

        amount = min(short, left)
        shares.push(Share { row, product: products[supply], amount })
        short -= amount
        left -= amount
      }
    }
  }

  shares
}

// Makes the pool's packs just those that the shares open, and the others extra. Returns none if
// they already are.
fn Draft.open_packs_for(self, pool: Pool, shares: [Share]) -> Swap? {
  packs = @packs_of(pool)
  at_hand = packs + @extras_of(pool.products)
  drawn = shares.group_by(share => share.product)
  var repacked = List<Purchase>()
  for product, same in at_hand.group_by(each => each.product) {
    ordered = Purchase { ..same[0], packs: same.sum(each => each.packs) }
    repacked.extend(opened_and_extra(@lab, ordered, drawn.get(product) else []))
  }

  if repacked.filter(each => not each.is_extra) == packs { return none }
  @swap(at_hand, repacked) else panic("the same packs cost the same")
}

// Splits a product's packs into those that its shares open, which are put down to the first row
// that draws on them, and the rest.
fn opened_and_extra(lab: Lab, ordered: Purchase, shares: [Share]) -> List<Purchase> {
  opened = Int(packs_to_hold(lab, ordered.product, amount_in(shares)))
  var split = List<Purchase>()
  if shares.min_by(share => share.row) is some(first) {
    split.push(Purchase { row: first.row, product: ordered.product, packs: opened })
  }

  if ordered.packs > opened {
    split.push(Purchase { ..ordered, packs: ordered.packs - opened, is_extra: true })
  }

  split
}
