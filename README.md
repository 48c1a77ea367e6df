# lab-order
Splits a laboratory's shopping list among suppliers for the lowest total, counting pack sizes,
free-shipping thresholds, minimum orders and chilled shipping. It prints one order for each
supplier, what's unavailable and why, and a comparison with the old rule, which bought each item at
its lowest unit price. The old Python module, legacy/lab_order.py, still converts the units and
decides which products are acceptable.

## Running it
Building needs Python 3.11 or later and a C compiler. Keep tmp/main.foreign beside the program.

    stet build
    tmp/main example/list.csv example/catalog.csv example/suppliers.csv --date 2027-01-07

That prints [example/order.txt](example/order.txt): two orders for 808.30, where the old rule has six
for 1191.70.

- `--date` is the day of the order, and is today by default.
- `--effort` limits the search, in millions of steps. The default of 500 takes under ten seconds. A
  list of 60 items and 10 suppliers is usually settled within a second. With hundreds of items and
  ten or more suppliers the search may be cut short. It then prints the best order that it found,
  and says so.

The exit code is 0 if everything is ordered, 1 if something is unavailable (the rest is still
ordered), 2 for bad input, and 3 if the order failed its check or couldn't be written.

## The files
Each is CSV with all of these headings. Cells marked * may be empty.

| List | |
|-|-|
| item, amount | What's needed, such as `ethanol` and `5 L` |
| needed_by* | The last day on which it may arrive, such as 2027-01-15 |
| product*, no_substitute* | The maker's product that's wanted, and `yes` if no other will do |
| specs* | What the product must be, such as `sterile; RNase-free` |

| Catalog | |
|-|-|
| supplier, sku, item | Who sells it, under what code, and the name that lists use for it |
| product*, specs* | The maker's name for it, and the specs that it meets |
| pack, price | One pack, such as `6 x 500 mL`, and its price, such as 31.50 |
| lead_days, chilled* | Calendar days until it arrives, and `yes` if it ships chilled |

| Suppliers | |
|-|-|
| supplier, shipping | The name, and the delivery charge for an order |
| free_from* | Goods worth this much or more ship free |
| minimum_order* | The least that an order's goods may be worth |
| chilled_shipping* | Added once to an order that has a chilled product |

The units are nL, µL, mL, L and gal (US); ng, µg, mg, g, kg, oz and lb; pmol, nmol, µmol, mmol and
mol; U and kU; rxn, prep and test; and each, ea, pc, dozen or a bare number. Write u for µ if you like.

## What's proved, checked and tested
**Proved,** about the data as it was read, whatever the Python and the search return:
- Each supplier's total and both grand totals are exact, with shipping and chilled shipping.
- The new total never exceeds a valid old order's.

**Checked on every run,** by a check that's proved to accept exactly the orders that keep these
rules, and to be passed by every order that's chosen:
- Each need is met in whole packs of its item, from products that passed the filter, unless none did.
- Nothing arrives after its deadline, and an item that has no substitute is never swapped.
- No supplier's order is below its minimum.

**Only tested:**
- That the search finds a valid order, and the cheapest one unless it says that it was cut short.
  It's compared with a slow model on thousands of small labs.
- The Python: converting units, matching specs, calling a need unavailable only if nothing will do,
  and making the old order.
- Reading the files, working out arrival dates, and printing, with the comparison's subtotals.
  test/audit.py totals the printed orders again, for lists of up to 1,000 items.
