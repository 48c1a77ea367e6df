# Reviews

## 2027-01-08, at a258c12
**No bug found.**

### What was tried, on the built program
- 10,000 generated labs, many of them full of ties, with `--together`, and with and without
  `--share`. A separate checker went over the printed totals, shares, extra packs, days and shared
  ties. For the 7,500 small labs, it also checked that every row is met on time without the extras,
  and tried every cheaper order wherever one was called the cheapest (8 labs had too many). On 2,000
  labs, leaving out `--together` changed no pack, share or total.
- 4,000 labs with amounts and prices up to the limits, equal unit prices or high minimums, at three
  efforts and shuffled. None panicked, hung or beat a shared order that was called the cheapest.
- Up to 10,000 rows, 40,000 catalog entries and 300 suppliers. The slowest had 20,000 entries for one
  item, which no real catalog has. It took 12 s, where README.md says ten, and 26 s with `--share`.
- Odd prices, dates, units, names, quotes and headings, a deadline on the day of a hold and the day
  before, files that are cut short, repeated, linked or piped, a full disk, and odd time zones.

### For the owner to decide
README.md or NOTES.md allows each of these, but each could hurt a user. The worst is first. The orders
were placed on 2027-01-07.

1. **A misspelled `own_pack` heading is ignored without a word.** With `--share` and the heading
   `own pack`, two rows for 100 mL that both say `yes` share one 1 L bottle, and the exit code is 0.
   A no-break space after `own_pack`, which can't be seen, does the same. Should it be refused?
2. **An x with no spaces can leave a row short.** For 5 L of PBS, one pack of `10X500 mL` is ordered,
   though that may be one 500 mL bottle at tenfold strength. Should it be refused, as `10X 500 mL` is?
3. **A pack that nobody needs can hold an order for months, and save nothing.** The list has 100 tips
   and no deadline, and the minimum order is 80.00. The catalog has 50 tips for 40.00 in 90 days, and
   then 100 for 40.00 in 1 day. One of each is bought, and with `--together` the needed pack is "held
   89 days". With the two catalog rows swapped, two quick packs come the next day, for the same 80.00.
   A slow entry can win a tie for a needed pack too. Should the sooner one win, with or without the
   option?
4. **A line that's sent ahead is taken to ship at no charge.** Chilled serum is needed on 2027-01-08,
   and chilled Taq from the same supplier takes 9 days. That's two cold boxes even with `--together`,
   but shipping and chilled shipping are counted once. This bears on the open question in NOTES.md.
5. **A minimum order has no ceiling.** One 2.00 pack from its only supplier, whose minimum is 500.00,
   becomes 250 packs, with 249 marked as extra and an exit code of 0.
6. **Without `--share`, a note can send the wrong pack to a row.** One row names Cold, and the next
   takes any Taq. Cold is 60.00, Swift is 40.00 and the minimum is 100.00, so one of each is bought.
   Swift is marked "in place of Cold", though Cold is in the order. With the rows swapped, it isn't.
7. **A search that's cut short depends on the order of the rows.** With `--share`, 100 rows for one
   item cost 2381.49, and 2338.64 once the list and the catalog were shuffled. Both runs said that
   they were cut short.

## 2027-01-08, a second review, at eb75f49
**One small bug found.** All the orders below were placed on 2027-01-07.

### The bug: extra packs are bought that cost exactly the shipping that they save
The list, the catalog and the suppliers:

    item,amount,needed_by,product,no_substitute,specs
    Taq,500 U,,Cold,,

    supplier,sku,item,product,specs,pack,price,lead_days,chilled
    Fenn,S,Taq,Swift,,250 U,16.00,1,
    Fenn,C,Taq,Cold,,250 U,25.00,1,

    supplier,shipping,free_from,minimum_order,chilled_shipping
    Fenn,32.00,107.00,75.00,

- **The right answer** is 3 Cold, one of them extra, and 32.00 of shipping, for 107.00. NOTES.md says,
  "If extra packs would cost exactly what they save in a supplier's shipping, the shipping is paid."
- **The program** orders those 3 Cold, and 2 extra Swift for 32.00 to get free shipping. The total is
  the same, but the lab is sent two packs of a product that it didn't ask for. The search isn't cut
  short. It's the same with `--share`, and with the catalog's rows swapped.

### What was tried, on the built program
- 1,500 labs of 8 to 47 rows and 2 to 5 suppliers, against a separate exact solver, at efforts 0, 1
  and 500, with and without `--share`. Every order that was called the cheapest was.
- Nearly 8,000 small labs, and those 1,500, against the lesser rules of NOTES.md: extra packs that
  could be dropped, what their notes say, ties for `own_pack` and lone rows, and which row draws on
  which entry. Two failed, both at effort 0, which led to the bug above and to gap 5.
- 1,100 labs with gallons, pounds and dozens, and packs from 1 mL to 20 L, each also shuffled. None
  panicked, hung or beat an order that was called the cheapest. About one in twelve was cut short,
  one of them with only 3 rows, even at effort 5000.
- 3,000 rows for one item, with mixed deadlines, specs and products (7 s with `--share`), and a
  catalog of a million entries (36 s and 850 MB).
- A byte-order mark, CR LF, cells of several lines, control characters, an empty list and catalog,
  odd options, closed standard streams, a link to the program, and stray Python files and settings.

### For the owner to decide
README.md or NOTES.md allows each of these, or doesn't say. The worst is first.

1. **Products whose names differ only in case are one product, even with `no_substitute`.** A row
   insists on the primer `Gapdh` (the mouse gene), which is sold for 12.00. It gets `GAPDH` (the human
   one) for 10.00, with no note and an exit code of 0. Likewise the spec `10 MU/mL` is met by
   `10 mU/mL`. Should an exact match win where there is one?
2. **A named product loses a tie if the row takes two sizes of pack.** A row names Cold, for 1500 U.
   Swift and Cold are each sold as 1000 U for 100.00 and 500 U for 60.00, with Swift listed first.
   Both packs are Swift, "in place of Cold", for no saving. With `--share`, or with Cold listed first,
   both are Cold. The rule only covers a swap to one catalog entry. Should it cover several?
3. **A no-break space inside a name hides that entry.** `fetal serum` is sold for 300.00, and for
   170.00 with a no-break space between the words, as when it's pasted from a web page. The two look
   the same, and the dearer is bought without a word.
4. **"Unavailable" can mislead.** A row wants 1 L, sterile, of an item that's sold as 1 L, not sterile,
   and as 1 g, sterile. The reason is "not sold by volume", though it is. The specs `10 mM; pH 8` are
   printed as `10 mm; ph 8`. With `--share`, the table doesn't say whose row it is, or its line.
5. **A search that's cut short can buy extra packs that cost more than they save.** A row names Cold,
   for 5. Fenn sells 2 Quick for 2.00 (chilled), 3 Cold for 4.00 and 3 Swift for 3.00, on the terms
   `9.00,39.00,32.00,5.00`. A second row is bought from another supplier. Fenn's order is 8 Cold,
   2 Quick and 1 Swift, for 44.00 with chilled shipping, where the 8 Cold alone would cost 41.00. This
   was only seen with `--effort 0`.
6. **Without main.foreign beside it, the program exits with 2,** which README.md gives for bad input.
   The message is clear, but a script couldn't tell the two apart.
