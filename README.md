# lab-order
Splits a laboratory's shopping list among suppliers for the lowest total, counting pack sizes,
free-shipping thresholds, minimum orders and chilled shipping. It prints one order for each
supplier, what's unavailable and why, and a comparison with the old rule, which bought each item at
its lowest unit price. The old Python module, legacy/lab_order.py, still converts the units and
decides which products are acceptable.

## Running it
Building needs Python 3.11 or later and a C compiler. Keep tmp/main.foreign beside the program.

    stet build
    tmp/main example/list.csv example/catalog.csv example/suppliers.csv --date 2027-01-07

That prints [example/order.txt](example/order.txt): two orders for 808.30, where the old rule has six
for 1191.70.

- `--date` is the day of the order, and is today in your time zone by default.
- `--effort` limits the search, in millions of steps. The default of 500 takes under ten seconds. A
  list of 60 items and 10 suppliers is usually settled within a second. With hundreds of items, or
  25 suppliers, the search is often cut short, and now and then it is on a list of any size. It then
  prints the best order that it found, and says so. A higher effort doesn't settle every list. At
  any effort, the search keeps to a few hundred MB.
- `--share` lets rows share packs, and says who gets what. It also searches without sharing, so that
  it never costs more, and a search that's cut short takes up to about twice as long. Forty rows for
  15 items from 8 suppliers are usually settled within a second. Dozens of rows for one item that all
  accept different products are often cut short.
- `--together` has each supplier hold its order until all of it is ready, with or without `--share`.

The exit code is 0 if everything is ordered, 1 if something is unavailable (the rest is still
ordered), 2 for bad input, and 3 if a check below failed or the order couldn't be written.

## The files
Each is CSV with all of these headings. Cells marked * may be empty. Columns marked † are only read
by `--share`, and may be empty or left out. Other columns are ignored, except that `--share` refuses a
list that lacks `own_pack` and has a heading that it doesn't know, since that may be a misspelling.
Correct the heading, or add an `own_pack` column. Blank headings don't count.

| List | |
|-|-|
| item, amount | What's needed, such as `ethanol` and `5 L` |
| needed_by* | The last day on which it may arrive, such as 2027-01-15 |
| product*, no_substitute* | The maker's product that's wanted, and `yes` if no other will do |
| specs* | What the product must be, such as `sterile; RNase-free` |
| who†, own_pack† | Who asked for it, and `yes` if the row mustn't share a pack |

| Catalog | |
|-|-|
| supplier, sku, item | Who sells it, under what code, and the name that lists use for it |
| product*, specs* | The maker's name for it, and the specs that it meets |
| pack, price | One pack, such as `6 x 500 mL`, and its price, such as 31.50 |
| lead_days, chilled* | Calendar days until it arrives, and `yes` if it ships chilled |

| Suppliers | |
|-|-|
| supplier, shipping | The name, and the delivery charge for an order |
| free_from* | Goods worth this much or more ship free |
| minimum_order* | The least that an order's goods may be worth |
| chilled_shipping* | Added once to an order that has a chilled product |

Names of items, products, specs and suppliers match whatever their case and outer spaces, and any run
of white space inside them counts as one space. Items, products and suppliers are printed as typed.
The run is refused if a `no_substitute` row's product is capitalized in two ways among its item's
catalog entries, such as `Gapdh` and `GAPDH`. That's the only time that case matters. So if the
catalog only has `GAPDH`, a row that insists on `Gapdh` gets it, and the spec `10 MU/mL` is met by
`10 mU/mL`.

The units are nL, µL, mL, L and gal (US); ng, µg, mg, g, kg, oz and lb; pmol, nmol, µmol, mmol and
mol; U and kU; rxn, prep and test; and each, ea, pc, dozen or a bare number. Write u for µ if you like.

A pack or an amount is refused if an x, X or × touches the number before it and has a space after it,
since `10X 500 mL` may be one bottle at tenfold strength. Write `10 x 500 mL` for ten, or put the
strength in specs. With no spaces, as in `10X500ML`, the x is read as a count.

## How the order is chosen
The program looks for the lowest total, with shipping. It buys extra packs of something on the list
when they're the cheapest way to reach a minimum order or free shipping, and marks them as extra. The
old rule ignores minimums, so its order may be shown as invalid, and the new one may then cost more.

### Ties
Ties are broken by these three rules, in this order, at any effort and with any options. None of them
misses a minimum or raises the total, so a substitute or a slower entry that saves a cent still wins.

1. **The product that you name wins.** You get no substitute if just enough packs of one of its
   acceptable catalog entries, from any supplier, could replace all of the row's packs, or if the
   order's extra packs of it would meet the row.
2. **The sooner entry wins.** A line is replaced if packs of one entry with a shorter lead time, from
   any supplier, could take the place of all of it. That never gives you a substitute for packs of the
   product that you name.
3. **Paying shipping wins** over extra packs that cost exactly the shipping that they save. That's so
   even if the minimum order still takes some extra packs, and they have to be different ones. Looking
   for those stops after a million steps, whatever the effort, so such a tie can be missed.

## Sharing packs
Normally each row gets its own packs, so two rows for 1 L each buy two 4 L bottles if that's the only
size. With `--share`, a pack may be divided among any rows that accept it, and a row may draw on
several catalog entries. Each gets exactly its amount, except that an `own_pack` row gets whole packs
with all that's in them. Two tables follow the orders. Line is the row's line in the list.

    Sharing out
      Line  Who        Item   Amount  Supplier  SKU  Notes
         2  RNA bench  water  500 mL  Fenn      F-1  own pack
         3  Cloning    water  100 mL  Fenn      F-1
         4  Teaching   water  250 mL  Fenn      F-1

    Left over
      Item   Amount  Supplier  SKU
      water  150 mL  Fenn      F-1

Named products still win ties. Rows that share get as little substitute between them as their packs
and the extra ones allow. Their packs of one entry give way to just enough of another, if that means
less substitute for no higher total.

## Sending an order together
Normally each line arrives after its own lead time. With `--together`, the Arrives column shows the day
on which that supplier's slowest line is ready, and a line that waits for it says how long. What you
buy and pay doesn't change. A line is never held past the day that you need it. It keeps its own day
instead, so ask the supplier to send it ahead.

    Packs  SKU  Item   Pack  Each  Amount  Arrives     Notes
        1  T    tips   1     5.00    5.00  2027-01-08  sent ahead to arrive in time
        1  S    serum  1     5.00    5.00  2027-01-12  held 3 days
        1  G    agar   1     5.00    5.00  2027-01-12

## What's proved, checked and tested
The proofs and checks cover the order that's worked out from the data as it was read. Printing it is
only tested, and so is most of reading the files.

**Proved,** whatever the Python and the search return:
- The goods, the shipping, the chilled shipping and the total are each exact, for every supplier and
  for both sides of the comparison.
- Without `--share`, no pack is shared, and the new total never exceeds a valid old order's.
- The old order only counts as invalid if it misses a supplier's minimum.
- With `--share`, each catalog entry's shares and what's left over add up to exactly what's ordered.
- With `--together`, a line waits for its supplier's slowest line, or keeps its own day if waiting
  would make it late. It never arrives sooner than its lead time allows.
- Waiting never makes a pack late for a row that gets some of it. A pack that's marked as extra is
  still in time for at least one row that accepts it.
- One step of reading, which turns a row's cells into a need, a product or a supplier, keeps these as
  they are: a list's `needed_by`, `own_pack`, and `no_substitute` with its product; a catalog's
  `product`, `price`, `lead_days` and `chilled`; and a supplier's fees, `free_from` and `minimum_order`.
- There are as many needs as rows of the list that reach that step, even if some are the same.

**Checked on every run,** by checks that are proved to accept exactly the right answers. If one
fails, no order is printed.
- The Python filter passes every product that will do for a need, and no other. So a need is only
  unavailable if nothing will do, and its reason is that of the product that came closest.
- The old order has just enough packs of the acceptable product with the lowest unit price, for each
  need that can be met, and nothing else.
- The new order meets each of those needs, in whole packs of its item. With `--share`, a row that
  shares gets exactly its amount instead.
- A row only draws on products that it accepts, no more is handed out than was ordered, and nobody
  else draws on a row's own packs. Just enough packs of each entry are opened, and the rest are extra.
- Nothing in it arrives after its deadline or lacks a spec, and an item that has no substitute is
  never swapped.
- No supplier's order is below its minimum.
- Breaking ties, for your products, sooner entries or paid shipping, keeps to those rules, and
  doesn't raise the total.
- The order costs no more than the best one that the search found.
- With `--share`, the total never exceeds a valid old order's. Nor does it exceed that of the order
  that the same run works out without sharing, at the same effort.

**Only tested:**
- That the Python, the search, the sharing out and the breaking of ties pass those checks, and that
  the program finishes without a panic.
- That the order is the cheapest, unless the search says that it was cut short. It's compared with
  two slow models: one for 3 suppliers, up to 6 rows and prices of a few cents, and one for up to 12
  suppliers, 4 rows and prices from 3.00 into the millions. For up to 60 rows and 10 suppliers, the
  lowest total has to hold when the rows are shuffled and the money is scaled. With `--share`, it's
  compared with the second model, and labs of some 40 rows are shuffled and scaled.
- That a separate run without `--share` costs no less than one with it.
- That no row relies on a pack that's marked as extra. With `--share`, that's checked on every run.
- That even a search that's cut short buys extra packs for no more than any one product would cost,
  before ties are broken.
- That a named product wins its ties, at any effort. Every swap is tried by hand, on labs of up to 6
  rows and by test/audit.py. That packs couldn't be shared out with less substitute is only tested on
  the small labs.
- That a sooner entry wins its ties, at any effort, and never takes away a product that you name.
  Every sooner entry is tried by hand, on the small labs and by test/audit.py. That you keep your
  product is only tested on the small labs, and for rows that share, on what they get between them.
- That the shipping is paid in a tie. Every choice of extra packs is tried on the small labs.
- That `--together` changes nothing but the days and their notes. Only the printing is given the
  option, and test/audit.py compares runs with and without it.
- That memory doesn't grow with the effort. slow/memory.py measures it, and is run by hand.
- That a list is only refused as too costly if its goods cost ten billion.
- Converting units. No check would notice a wrong conversion, so every unit has a test, and so does
  each spacing of an x.
- The rest of reading the files: that every good row is accepted and reaches the lab unchanged, with
  the right supplier and day of the order, that today is the local date, which names and specs
  match, and that a misspelled `own_pack` or a product that's capitalized in two ways is refused.
- Printing, with the days, the "extra", "in place of", "held" and "sent ahead" notes, the two tables
  about sharing and their units, the warning that a search was cut short, and the exit code.
  test/audit.py works out every printed figure again, for lists of up to 1,000 rows. Most of its lists
  have specs, preferred products and several rows for an item.
