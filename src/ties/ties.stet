// Breaks an order's ties: first for the products that rows name, then for the entries that arrive
// sooner, and then for paying shipping in place of extra packs. This works on a finished order, so
// it also covers a search that's cut short, and an old order that beats one. Nothing here is
// proved. Plan checks the answer.
part basket, draft, measures, share_out, shipping, sooner

import time { Date }
import ../budget { Budget }
import ../covers { Offer }
import ../flow { Fit, Flow, Supply }
import ../lab { Amount, Cents, Lab, Purchase, Share, Shortlist, Supplier }
import ../pools { Group, Pool }
import ../validity

// Breaks the ties of an order in which no rows share.
pub fn settle(lab: Lab, shortlists: [Shortlist], purchases: [Purchase]) -> List<Purchase> {
  var draft = Draft(lab, shortlists, purchases)
  _ = draft.settle([])
  draft.purchases()
}

// Like `settle`, but only breaks the ties for named products.
pub fn favor_named_products(
  lab: Lab,
  shortlists: [Shortlist],
  purchases: [Purchase],
) -> List<Purchase> {
  var draft = Draft(lab, shortlists, purchases)
  _ = draft.favor_named_products([], [])
  draft.purchases()
}

// Returns the shares of the pools' rows.
fn Draft.settle(edit self, pools: [Pool]) -> List<Share> {
  groups =
    pools.map(pool => pool.groups(@lab, @shortlists, (row, product) => fit(@lab, row, product)))

  // This ends, since a sooner entry never brings back a substitute, and paying shipping lowers the
  // goods without bringing back what was too slow.
  loop {
    shares = @favor_named_products(pools, groups)
    if not @favor_sooner_entries(pools, shares) and not @favor_paid_shipping() {
      return shares.flat_map(divided => divided)
    }
  }
}

// `groups` is by pool, and so are the shares that it returns.
fn Draft.favor_named_products(
  edit self,
  pools: [Pool],
  groups: [List<Group>],
) -> List<List<Share>> {
  in_company = Set.of(pools.filter(pool => pool.rows.size > 1).flat_map(pool => pool.rows))
  shortlists = @shortlists

  // One change can make another free. Each leaves less substitute or fewer open packs, so this
  // ends.
  var shares = List<List<Share>>(), has_changed = true
  while has_changed {
    has_changed = false
    for row, shortlist in shortlists {
      if in_company.has(row) { continue }
      @apply([row], @best_swap(row, shortlist) else continue)
      has_changed = true
    }

    shares.clear()
    for at, pool in pools {
      var divided = divide(@lab, pool, groups[at], @packs_of(pool))
      while @improvement(pool, groups[at], divided) is some(swap) {
        @apply(pool.rows, swap)
        has_changed = true
        divided = divide(@lab, pool, groups[at], @packs_of(pool))
      }

      shares.push(divided)
    }
  }

  shares
}

// Returns none if the row has no substitute, or can't do without it for the same total.
fn Draft.best_swap(self, row: Size, shortlist: Shortlist) -> Swap? {
  need = @lab.needs[row]
  :preferred(name) = need.preference else return none
  if @rows[row].all(each => @lab.products[each.product].name.key == name.key) { return none }

  named = shortlist.products.filter(at => @lab.products[at].name.key == name.key)
  if @count_extras(row, named) is some(swap) { return swap }

  swaps = named.filter_map(product => {
    packs = need.wanted.amount.ceil_div(@lab.products[product].pack.amount)
    @swap(@rows[row], [Purchase { row, product, packs }])
  })

  swaps.max_by(each => each.saving)
}

// Meets the row with packs of the named products that the order already has, as its own or as
// extras. Those that it can do without become extras, and so do its substitutes.
fn Draft.count_extras(self, row: Size, named: [Size]) -> Swap? {
  extras = @extras_of(named)

  // The largest extras are the first to be spared, since another row may want them.
  at_hand = extras.sorted_by(each => -pack_size(@lab, each))
    + @rows[row].filter(each => named.has(each.product))
  surplus = contents(@lab, at_hand) - @lab.needs[row].wanted.amount
  if surplus < 0 { return none }

  (kept, spare) = split_off_spare(at_hand, surplus, each => pack_size(@lab, each))
  substitutes = @rows[row].filter(each => not named.has(each.product))
  counted = kept.map(each => Purchase { ..each, row, is_extra: false })
  left_over = (spare + substitutes).map(each => Purchase { ..each, is_extra: true })
  @swap(@rows[row] + extras, counted + left_over)
}
