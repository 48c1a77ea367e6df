# Notes

## Open questions about the spec
- **With `--share`, may a sooner entry change which row gets a product that several name?** If the
  order has too little of it for all of them, who gets it depends on the entries that are ordered.
  Decided that packs are shared out by the usual rules once the entries are settled. So for an item's
  sharing rows, rule 16 holds for what they get between them. The alternative is to let each row keep
  its product, and drop the rule that the earlier row draws on the earlier entry.

## Rules that must always hold
1. I get at least as much as I asked for, for every row, even one that repeats another. That's in
   whole packs, unless the row shares. Or else I'm told why it's unavailable, and only if no product
   in the catalog will do.
2. Nothing is ordered that would arrive after I need it, even with `--together`, or that lacks a spec
   that I asked for.
3. An item that I marked as having no substitute is never swapped.
4. No supplier is sent an order below its minimum.
5. The totals are right to the cent, and so are their goods, shipping and chilled shipping.
6. I never pay more than a valid old order would have cost, and the old order that I'm shown is the
   one that the old rule gives.
7. An order is only called the cheapest if there is no cheaper one.
8. Breaking a tie for my product never raises the total, or takes an order below a minimum.
9. With `--share`, nothing is handed out twice or lost: for each catalog entry, the shares and what's
   left over add up to exactly what's ordered.
10. With `--share`, every available row gets its full amount, only from products that it accepts, and
    nobody else draws on its own packs.
11. I never pay more with `--share` than without it at the same effort, even when the search is cut
    short.
12. Asking for `--together` never changes what I buy or what I pay.
13. No line is shown as arriving sooner than its lead time allows.
14. With `--share`, a misspelled `own_pack` heading never makes rows share.
15. The kind or number of spaces between a name's words never changes what I buy.
16. Getting something sooner never raises my total, misses a minimum or takes away the product that
    I named.

## Other rules
- Stock is unlimited, all prices are in one currency, and there's no tax.
- Two capitalizations of a `no_substitute` row's product refuse the run even if one of the entries
  wouldn't do for the row, such as by being late. Spaces, and how an accent or a µ was typed, don't
  count as capitalization.
- A product that's named without `no_substitute` wins ties, even when the search is cut short. A
  substitute that saves a cent still wins, and is marked "in place of" it. An extra pack replaces
  nothing. The old rule's order isn't affected.
  - A row gets no substitute if just enough packs of one acceptable catalog entry of its product,
    from any supplier, could replace all of its packs, with the rest of the order unchanged, no
    minimum missed and the total no higher.
  - If the order's acceptable extra packs of its product, with any that the row already has, would
    meet the row, as many as it takes count for it. The other product's packs are then the extras.
    A pack only counts for one row.
  - Extra packs that a swap leaves with nothing to reach are dropped, and that saving counts toward
    the swap.
- After named products, the sooner entry wins ties, at any effort and with any options. No line stays
  if packs of one entry with a shorter lead time, from any supplier, could replace all of it, with the
  rest of the order unchanged, its rows met by that entry, no minimum missed and the total no higher.
  That never gives a row a substitute for packs of the product that it names. A slower entry that
  saves a cent still wins, and the old rule's order isn't affected.
  - The new packs may include extra ones. A line of nothing but extra packs may give way to any entry
    that some row accepts, even of another item.
  - A row's other packs count toward meeting it. Any that it no longer needs become extras, unless
    it names their product and the sooner entry is a substitute.
 by several products, from several suppliers.
- Without `--share`, rows don't share a pack. Two rows for 1 L each buy two 4 L bottles, if that's
  the only size. Nor do they trade packs so that a named product wins.
- With `--share`, a pack may be divided among any rows that accept it, and each gets exactly its
  amount. An `own_pack` row shares nothing, and gets whole packs with all that's in them.
  - Rows finish one pack of an entry before opening another. A pack is extra only if no row draws on
    it, and a line says "in place of" only if a row draws a substitute from it.
  - The rules about ties above hold for an `own_pack` row, and for one with nobody to share with.
  - An item's only row also counts among its rows that share. So it draws on an extra pack of the
    product that it names, even if that meets only part of it.
  - What an item's sharing rows get in place of products that they name, added up, can't be lowered
    by sharing out their packs and the extra ones differently. Nor can it by replacing all of their
    packs of one entry with just enough of one other that the rows drawing on it accept, with the
    other shares unchanged, no minimum missed and the total no higher. That holds whether or not
    "just enough" counts what the order already has to spare of the other entry.
  - Among rows that accept and name the same products, the earlier row draws on the earlier entry.
  - The limit of ten billion, below, is on what the goods cost when they're shared.
- Without `--date`, the order is placed on the user's local date.
- Without `--together`, each product arrives after its own lead time, and doesn't hold up the rest
  of its order. Either way, shipping is charged once for each supplier.
- With `--together`, a supplier holds its order until its slowest line is ready, counting extra packs
  and chilled products. A line that's held says for how many calendar days, as its last note.
  - A line is sent ahead, all of it, if any row that gets some of it needs it before that day. The
    rest of the order is still held.
  - A line of nothing but extra packs is only sent ahead if that day is too late for every row that
    accepts it, just as an extra pack is only bought if it's in time for one.
- Free shipping doesn't cover chilled shipping.
- The order may hold extra packs of something on the list, when they're the cheapest way to reach a
  minimum order or free shipping. They're marked as extra. So one cheap item from a supplier with a
  high minimum is bought many times over, and isn't called unavailable.
- The order needn't be the cheapest, as long as it says when it may not be. No stronger solver is
  wanted.
- An old order is valid if it passes the same check as the new one. The old rule ignores minimum
  orders, so its order may be shown as invalid, and the new order may then cost more.
- The old rule buys one product for each need, and the first in the catalog wins a tie.
- If extra packs would cost exactly what they save in a supplier's shipping, the shipping is paid.
  - That's also so if the minimum order takes some extra packs, and even if they then have to be
    other ones. Looking for those stops after a million steps, whatever the effort.
  - If paying would keep a line that a sooner entry could replace, the sooner entry wins.
- An extra pack's note names the minimum order whenever the order would miss it without its extras.
- One bad row refuses the whole run, even a catalog row for an item that isn't on the list. That
  includes an unknown unit, a comma in a quantity, a price of zero, a supplier that isn't listed, and
  a supplier or a supplier's SKU that's listed twice.
- To keep the arithmetic exact, a price or a fee is at most ten million, a quantity is at most 10^18
  of its smallest unit (a thousand tonnes), and a list whose goods cost ten billion is refused.
  One that costs less never is. One that's at the limit, or over by less than a pack for each row,
  may get a valid order instead. If fees and minimums take the first order that's found over a
  hundred billion, the search stops there, and is said to be cut short.
