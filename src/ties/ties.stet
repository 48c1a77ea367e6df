// Breaks an order's ties: first for the products that rows name, then for the entries that arrive
// sooner, and then for paying shipping in place of extra packs. This works on a finished order, so
// it also covers a search that's cut short, and an old order that beats one. Nothing here is
// proved. Plan checks the answer.
//
// Those three rules are in named, sooner and shipping.stet. Each changes a Draft, a swap at a time.
part basket, draft, measures, named, share_out, shipping, sooner

import time { Date }
import ../budget { Budget }
import ../covers { Offer }
import ../flow { Fit, Flow, Supply }
import ../lab { Amount, Cents, Lab, Purchase, Share, Shortlist, Supplier }
import ../pools { Group, Pool }
import ../validity

// Breaks the ties of an order in which no rows share.
pub fn settle(lab: Lab, shortlists: [Shortlist], purchases: [Purchase]) -> List<Purchase> {
  var draft = Draft(lab, shortlists, [], purchases)
  _ = draft.settle()
  draft.purchases()
}

// Like `settle`, but only breaks the ties for named products.
pub fn favor_named_products(
  lab: Lab,
  shortlists: [Shortlist],
  purchases: [Purchase],
) -> List<Purchase> {
  var draft = Draft(lab, shortlists, [], purchases)
  _ = draft.favor_named_products([])
  draft.purchases()
}

// The shares are in list order, and then in catalog order.
pub data SharedOrder { purchases: List<Purchase>, shares: List<Share> }

// The packs that are put down to a pool's rows have to be enough for those rows between them. Any
// that aren't opened become extras, and only stay if they reach a minimum or free shipping.
pub fn share_out(
  lab: Lab,
  shortlists: [Shortlist],
  pools: [Pool],
  purchases: [Purchase],
) -> SharedOrder {
  var draft = Draft(lab, shortlists, pools, purchases)
  var shares = draft.settle()
  shares.append(draft.own_pack_shares())
  shares.sort_by(share => (share.row, share.product))
  SharedOrder { purchases: draft.purchases(), shares }
}

// Returns the shares of the pools' rows.
fn Draft.settle(edit self) -> List<Share> {
  groups =
    @pools.map(pool => pool.groups(@lab, @shortlists, (row, product) => fit(@lab, row, product)))

  // This ends, since a sooner entry never brings back a substitute, and paying shipping lowers the
  // goods without bringing back what was too slow.
  loop {
    shares = @favor_named_products(groups)
    if not @favor_sooner_entries(shares) and not @favor_paid_shipping() {
      return shares.flat_map(divided => divided)
    }
  }
}
