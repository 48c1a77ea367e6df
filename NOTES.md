# Notes

## Rules that must always hold
1. Every row gets at least as much as I asked for, even one that repeats another, and only from
   products that it accepts. Unless the row shares, that's in whole packs that nobody else draws on.
   Or else I'm told why it's unavailable, and only if no product in the catalog will do.
2. Nothing is ordered that would arrive after I need it, even with `--together`, or that lacks a spec
   that I asked for.
3. An item that I marked as having no substitute is never swapped.
4. No supplier is sent an order below its minimum.
5. The totals are right to the cent, and so are their goods, shipping and chilled shipping.
6. I never pay more than a valid old order would have cost, and the old order that I'm shown is the
   one that the old rule gives.
7. An order is only called the cheapest if there is no cheaper one.
8. Breaking a tie never raises my total or misses a minimum, and getting something sooner never takes
   away the product that I named. An item's sharing rows keep their named product between them, so a
   sooner entry may change which of them gets it.
9. With `--share`, nothing is handed out twice or lost: for each catalog entry, the shares and what's
   left over add up to exactly what's ordered.
10. I never pay more with `--share` than without it at the same effort, even when the search is cut
    short.
11. With `--share`, a misspelled `own_pack` heading never makes rows share.
12. Asking for `--together` never changes what I buy or what I pay.
13. No line is shown as arriving sooner than its lead time allows.
14. The kind or number of spaces between a name's words never changes what I buy.

## Other rules
### Reading the files
- One bad row refuses the whole run, even a catalog row for an item that isn't on the list. That
  includes an unknown unit, a comma in a quantity, a price of zero, a supplier that isn't listed, and
  a supplier or a supplier's SKU that's listed twice.
- Two capitalizations of a `no_substitute` row's product refuse the run even if one of the entries
  wouldn't do for the row, such as by being late. Spaces, and how an accent or a µ was typed, don't
  count as capitalization.
- To keep the arithmetic exact, a price or a fee is at most ten million, and a quantity is at most
  10^18 of its smallest unit (a thousand tonnes).
- A list whose goods cost ten billion is refused, and one that costs less never is. With `--share`,
  that's what they cost when they're shared. A list that's at the limit, or over by less than a pack
  for each row, may get a valid order instead.

### The order
- Stock is unlimited, all prices are in one currency, and there's no tax.
- One need may be met by several products, from several suppliers.
- Shipping is charged once for each supplier, even if its lines arrive on different days. Free
  shipping doesn't cover chilled shipping.
- There's no ceiling on extra packs. One cheap item from a supplier with a high minimum is bought many
  times over, and isn't called unavailable.
- An extra pack's note names the minimum order whenever the order would miss it without its extras.
- A line only says "in place of" if a row gets a substitute from it. An extra pack replaces nothing.
- The order needn't be the cheapest, as long as it says when it may not be. No stronger solver is
  wanted. If fees and minimums take the first order that's found over a hundred billion, the search
  stops there, and is said to be cut short.
- The old rule buys one product for each need, and the first in the catalog wins a tie. Its order is
  valid if it passes the same check as the new one.

### Ties
A swap is free if, with the rest of the order unchanged, no minimum is missed and the total is no
higher.
- If the order's acceptable extra packs of a row's named product, with any that the row already has,
  would meet the row, as many as it takes count for it. The other product's packs are then the extras.
  A pack only counts for one row.
- Extra packs that a swap leaves with nothing to reach are dropped, and that saving counts toward the
  swap.
- Without `--share`, rows don't trade packs so that a named product wins.
- A sooner entry replaces a line if that's free, and the entry will do for all of the line's rows.
  - The new packs may include extra ones. A line of nothing but extra packs may give way to any entry
    that some row accepts, even of another item.
  - A row's other packs count toward meeting it. Any that it no longer needs become extras, unless
    it names their product and the sooner entry is a substitute.
- Shipping isn't paid in a tie if that would keep a line that a sooner entry could replace.

### With `--share`
- Rows finish one pack of an entry before opening another. A pack is extra only if no row draws on it.
- Among rows that accept and name the same products, the earlier row draws on the earlier entry.
- An `own_pack` row, and one with nobody to share with, follow the same rules about ties as they
  would without `--share`.
- An item's only row also counts among its rows that share. So it draws on an extra pack of the
  product that it names, even if that meets only part of it.
- What an item's sharing rows get in place of products that they name, added up, can't be lowered by
  a free swap of all of their packs of one entry for just enough of another. The rows that draw on the
  first have to accept the second, and the other shares stay as they are. That holds whether or not
  "just enough" counts what the order already has to spare of the second.

### With `--together`
- Extra packs and chilled products count toward a supplier's slowest line, and are held like any
  other. A held line's last note counts calendar days.
- A line is sent ahead, all of it, if any row that gets some of it needs it before the slowest line
  is ready. The rest of the order is still held.
- A line of nothing but extra packs is only sent ahead if waiting would make it too late for every
  row that accepts it, just as an extra pack is only bought if it's in time for one.
