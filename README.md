# lab-order
This program splits a laboratory's shopping list among suppliers. Buying each item where it's cheapest
can mean paying six delivery charges, so it looks for the lowest total instead, counting pack sizes,
free-shipping thresholds, minimum orders and chilled shipping.

It prints one order for each supplier, says what's unavailable and why, and compares the bill with
that of the old rule, which bought each item at its lowest unit price. The old rule's Python module,
legacy/lab_order.py, still converts the units and decides which products are acceptable.

## Running it
You need Stet, Python 3.11 or later and a C compiler. From this folder, build the program, and give it
a shopping list, a catalog and the suppliers' terms:

    stet build
    tmp/main example/list.csv example/catalog.csv example/suppliers.csv --date 2027-01-07

It prints these orders, and exits with 1, because one item on the list is unavailable.

    Order from Delta Plastics
      Packs  SKU    Item            Pack       Each  Amount  Arrives     Notes
          3  DP-22  nitrile gloves  100 each   9.60   28.80  2027-01-12
          2  DP-10  filter tips     10 x 96   54.00  108.00  2027-01-12
                    Shipping                          14.00
                    Total                            150.80

    Order from Fenn Scientific
      Packs  SKU     Item                              Pack      Each  Amount  Arrives     Notes
          2  F-1008  ethanol                           2.5 L    62.00  124.00  2027-01-11
          1  F-2041  agarose                           100 g    84.00   84.00  2027-01-11
          1  F-2300  tris base                         500 g    31.50   31.50  2027-01-11
          1  F-5512  fetal bovine serum (Meadow Gold)  500 mL  301.00  301.00  2027-01-11  chilled
          2  F-6100  Taq polymerase (SwiftTaq)         250 U    46.00   92.00  2027-01-11  chilled; in place of ColdTaq
                     Shipping                                            0.00
                     Chilled shipping                                   25.00
                     Total                                             657.50

    Unavailable
      proteinase K  100 mg  can't arrive by 2027-01-12

    Comparison with the old rule (lowest unit price)
                            Old     New
      Suppliers               6       2
      Goods             1054.20  769.30
      Shipping            79.50   14.00
      Chilled shipping    58.00   25.00
      Total             1191.70  808.30
      Saving: 383.40

The exit code is 0 if everything is ordered, 1 if something is unavailable (the rest is still
ordered), 2 for bad input, and 3 if one of the program's own checks failed or the order couldn't be
written. If you move the program, keep tmp/main.foreign beside it.

### Options
- `--date` is the day of the order, and is today in your time zone by default.
- `--share` lets rows of the list [share packs](#sharing-packs), and says who gets what.
- `--together` has each supplier [hold its order](#sending-an-order-together) until all of it is
  ready, with or without `--share`.
- `--effort` limits the search, in millions of steps, and is 500 by default. A search that's cut short
  prints the best order that it found, and says that there may be a cheaper one. A higher effort may
  find it, but doesn't settle every list.

### How long it takes
A list of 60 items from 10 suppliers is usually settled within a second, and so are 40 rows that share
15 items from 8 suppliers. The search is often cut short if there are hundreds of items, 25 suppliers,
or dozens of sharing rows for one item that all accept different products. Now and then it's cut short
on a small list too.

At the default effort, such a run takes roughly ten seconds, though that depends on the list and the
machine. For example, 10,000 rows from 30 suppliers have taken 12 to 17 seconds. `--share` can take
about twice as long, since it also searches without sharing so that it never costs more. At any
effort, the search keeps to a few hundred MB.

## The files
Each file is CSV, with all of these headings. Cells marked * may be empty. Columns marked † are only
read by `--share`, and may be empty or left out. Other columns are ignored, except that `--share`
refuses a list that lacks `own_pack` and has a heading that it doesn't know, since that may be a
misspelling. Correct the heading, or add an `own_pack` column. Blank headings don't count.

| List | |
|-|-|
| item, amount | What's needed, such as `ethanol` and `5 L` |
| needed_by* | The last day on which it may arrive, such as 2027-01-15 |
| product*, no_substitute* | The maker's product that's wanted, and `yes` if no other will do |
| specs* | What the product must be, such as `sterile; RNase-free` |
| who†, own_pack† | Who asked for it, and `yes` if the row mustn't share a pack |

| Catalog | |
|-|-|
| supplier, sku, item | Who sells it, under what code, and the name that lists use for it |
| product*, specs* | The maker's name for it, and the specs that it meets |
| pack, price | One pack, such as `6 x 500 mL`, and its price, such as 31.50 |
| lead_days, chilled* | Calendar days until it arrives, and `yes` if it ships chilled |

| Suppliers | |
|-|-|
| supplier, shipping | The name, and the delivery charge for an order |
| free_from* | Goods worth this much or more ship free |
| minimum_order* | The least that an order's goods may be worth |
| chilled_shipping* | Added once to an order that has a chilled product |

Names of items, products, specs and suppliers match whatever their case and outer spaces, and any run
of white space inside them counts as one space. Items, products and suppliers are printed as typed.
The run is refused if a `no_substitute` row's product is capitalized in two ways among its item's
catalog entries, such as `Gapdh` and `GAPDH`. That's the only time that case matters. So if the
catalog only has `GAPDH`, a row that insists on `Gapdh` gets it, and the spec `10 MU/mL` is met by
`10 mU/mL`.

The units are nL, µL, mL, L and gal (US); ng, µg, mg, g, kg, oz and lb; pmol, nmol, µmol, mmol and
mol; U and kU; rxn, prep and test; and each, ea, pc, dozen or a bare number. Write u for µ if you like.

A pack or an amount is refused if an x, X or × touches the number before it and has a space after it,
since `10X 500 mL` may be one bottle at tenfold strength. Write `10 x 500 mL` for ten, or put the
strength in specs. With no spaces, as in `10X500ML`, the x is read as a count.

## How the order is chosen
The program looks for the lowest total, with shipping. It buys extra packs of something on the list
when they're the cheapest way to reach a minimum order or free shipping, and marks them as extra. The
old rule ignores minimums, so its order may be shown as invalid, and the new one may then cost more.

### Ties
Ties are broken by these three rules, in this order, at any effort and with any options. None of them
misses a minimum or raises the total, so a substitute or a slower entry that saves a cent still wins.

1. **The product that you name wins.** You get no substitute if just enough packs of one of its
   acceptable catalog entries, from any supplier, could replace all of the row's packs, or if the
   order's extra packs of it would meet the row.
2. **The sooner entry wins.** A line is replaced if packs of one entry with a shorter lead time, from
   any supplier, could take the place of all of it. That never gives you a substitute for packs of the
   product that you name.
3. **Paying shipping wins** over extra packs that cost exactly the shipping that they save. That's so
   even if the minimum order still takes some extra packs, and they have to be different ones. Looking
   for those stops after a million steps, whatever the effort, so such a tie can be missed.

## Sharing packs
Normally each row gets its own packs, so two rows for 1 L each buy two 4 L bottles if that's the only
size. With `--share`, a pack may be divided among any rows that accept it, and a row may draw on
several catalog entries. Each gets exactly its amount, except that an `own_pack` row gets whole packs
with all that's in them. Two tables follow the orders. Line is the row's line in the list.

    Sharing out
      Line  Who        Item   Amount  Supplier  SKU  Notes
         2  RNA bench  water  500 mL  Fenn      F-1  own pack
         3  Cloning    water  100 mL  Fenn      F-1
         4  Teaching   water  250 mL  Fenn      F-1

    Left over
      Item   Amount  Supplier  SKU
      water  150 mL  Fenn      F-1

Named products still win ties. Rows that share get as little substitute between them as their packs
and the extra ones allow. Their packs of one entry give way to just enough of another, if that means
less substitute for no higher total.

## Sending an order together
Normally each line arrives after its own lead time. With `--together`, the Arrives column shows the day
on which that supplier's slowest line is ready, and a line that waits for it says how long. What you
buy and pay doesn't change. A line is never held past the day that you need it. It keeps its own day
instead, so ask the supplier to send it ahead.

    Packs  SKU  Item   Pack  Each  Amount  Arrives     Notes
        1  T    tips   1     5.00    5.00  2027-01-08  sent ahead to arrive in time
        1  S    serum  1     5.00    5.00  2027-01-12  held 3 days
        1  G    agar   1     5.00    5.00  2027-01-12

## What's proved and what's only tested
The search and the Python aren't proved. They propose answers, which proved code then checks and
totals. All of that starts from the data as it was read, and stops before the printing.

**These things are proved,** whatever the search and the Python return:
- Every bill is exact in its goods, shipping, chilled shipping and total, on both sides of the
  comparison.
- Without `--share`, no pack is shared, and the total never exceeds a valid old order's. The old order
  only counts as invalid if it misses a supplier's minimum.
- With `--share`, each catalog entry's shares and what's left over add up to exactly what's ordered.
- With `--together`, a line waits for its supplier's slowest line, unless that would make it late for
  a row that gets some of it, or for every row that accepts it. It never arrives sooner than its lead
  time allows.
- One step of reading, from a row's parsed cells to the program's own record, loses no row of the
  list, and changes no sum of money, deadline, lead time or yes-or-no answer. Nor does it change the
  name of a catalog product, or of one that has no substitute.

**These are checked on every run,** by checks that are proved to accept exactly the right answers. If
one fails, no order is printed.
- A row is only unavailable if no product will do, and its reason is that of the closest product.
- The old order is exactly the one that the old rule gives.
- Every available row is met in whole packs, or gets exactly its amount if it shares. Nothing is late,
  lacks a spec or replaces a product that has no substitute, and no order is below its minimum.
- The order costs no more than the best that the search found, even after its ties are broken.
- With `--share`, no more is handed out than was ordered, nobody else draws on a row's own packs, and
  just the unopened packs are extra. The total exceeds neither a valid old order's, nor that of the
  order that the same run works out without sharing.

**Everything else is only tested,** including that those checks pass and that nothing panics.
- That a finished search finds the cheapest order is tested against two slow models, on lists of at
  most 6 rows. Lists of up to 60 rows only have to keep their total when they're shuffled and scaled.
- The three rules about ties are tested mostly on small lists. So are the promises that a sooner
  entry never takes away the product that you name (from sharing rows, taken together), and that
  without `--share` no row relies on an extra pack.
- Converting units and the rest of reading the files, with which names match and what's refused, rely
  on tests alone. No check would notice a wrong conversion, so every unit has a test.
- So do the printed figures and notes, the exit code, and that `--together` doesn't change what you
  buy. test/audit.py works out every printed figure again, for lists of up to 1,000 rows.

To run the proofs and the tests, use `stet prove --thorough` and `stet test --thorough --scripts`.
Memory is only measured by slow/memory.py, which you run by hand.
