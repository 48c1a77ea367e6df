// Divides the packs of a finished order among the rows that share them.
part of ties

// The shares are in list order, and then in catalog order.
pub data SharedOrder { purchases: List<Purchase>, shares: List<Share> }

// The packs that are put down to a pool's rows have to be enough for those rows between them. Any
// that aren't opened become extras, and only stay if they reach a minimum or free shipping.
pub fn share_out(
  lab: Lab,
  shortlists: [Shortlist],
  sharing: [Pool],
  purchases: [Purchase],
) -> SharedOrder {
  var draft = Draft(lab, purchases), shares = List<Share>()
  for pool in sharing {
    groups = pool.groups(lab, shortlists, (row, product) => fit(lab, row, product))
    divided = divide(lab, pool, groups, draft.packs_of(pool))
    _ = draft.open_packs_for(pool, divided)
    shares.extend(divided)
  }

  shares.append(draft.own_pack_shares())
  shares.sort_by(share => (share.need, share.product))
  SharedOrder { purchases: draft.purchases(), shares }
}

fn Draft.own_pack_shares(self) -> List<Share> {
  var shares = List<Share>()
  for need, packs in @rows {
    if not @lab.needs[need].wants_own_pack { continue }
    for product, same in packs.group_by(each => each.product) {
      shares.push(Share {
        need,
        product,
        amount: same.sum(each => each.packs * pack_size(@lab, each)),
      })
    }
  }

  shares
}

fn fit(lab: Lab, row: Size, product: Size) -> Fit {
  if lab.needs[row].replaced_by(lab.products[product]) is none { :welcome } else { :substitute }
}

fn Draft.packs_of(self, pool: Pool) -> List<Purchase> {
  pool.rows.flat_map(row => @rows[row]).sorted_by(each => each.product)
}

// Meets the pool's rows with as little substitute as it can, and otherwise from the earlier packs.
fn divide(lab: Lab, pool: Pool, groups: [Group], packs: [Purchase]) -> List<Share> {
  wants = groups.map(group => group.want)
  var flow = Flow(wants), products = List<Size>()
  for product, same in packs.group_by(each => each.product) {
    amount = same.sum(each => i128(each.packs) * pack_size(lab, each))
    flow.add(Supply { entry: pool.entry(product), amount })
    products.push(product)
  }

  for want in 0..wants.size {
    if flow.fill(want) > 0 { panic("a pool's packs are enough for its rows") }
  }

  // A group's rows take turns at what it has drawn.
  var shares = List<Share>()
  for want, group in groups {
    var supply: Size = 0, left = flow.drawn(want, 0)
    for need in group.rows {
      var short: Int = lab.needs[need].wanted.amount
      while short > 0 {
        while left == 0 {
          supply += 1
          left = flow.drawn(want, supply)
        }

        amount = min(short, left)
        shares.push(Share { need, product: products[supply], amount })
        short -= amount
        left -= amount
      }
    }
  }

  shares
}

// Makes the pool's packs just those that the shares open, and the others extra. Returns false if
// they already were.
fn Draft.open_packs_for(edit self, pool: Pool, shares: [Share]) -> Bool {
  packs = @packs_of(pool)
  at_hand = packs + @extras_of(pool.products)
  drawn = shares.group_by(share => share.product)
  var repacked = List<Purchase>()
  for product, same in at_hand.group_by(each => each.product) {
    ordered = Purchase { ..same[0], packs: same.sum(each => each.packs) }
    repacked.extend(opened_and_extra(@lab, ordered, drawn.get(product) else []))
  }

  if repacked.filter(each => not each.is_extra) == packs { return false }
  @apply(pool.rows, @swap(at_hand, repacked) else panic("the same packs cost the same"))
  true
}

// Splits a product's packs into those that its shares open, which are put down to the first row
// that draws on them, and the rest.
fn opened_and_extra(lab: Lab, ordered: Purchase, shares: [Share]) -> List<Purchase> {
  opened = Int(packs_to_hold(lab, ordered.product, shares))
  var split = List<Purchase>()
  if shares.min_by(share => share.need) is some(first) {
    split.push(Purchase { need: first.need, product: ordered.product, packs: opened })
  }

  if ordered.packs > opened {
    split.push(Purchase { ..ordered, packs: ordered.packs - opened, is_extra: true })
  }

  split
}

fn packs_to_hold(lab: Lab, product: Size, shares: [Share]) -> i128 {
  size = lab.products[product].pack.amount
  (shares.sum(share => i128(share.amount)) + size - 1) / size
}
