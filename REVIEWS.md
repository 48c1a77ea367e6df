# Reviews

## 2027-01-08, at a258c12
**No bug found.**

### What was tried, on the built program
- 10,000 generated labs, many of them full of ties, with `--together`, and with and without
  `--share`. A separate checker went over the printed totals, shares, extra packs, days and shared
  ties. For the 7,500 small labs, it also checked that every row is met on time without the extras,
  and tried every cheaper order wherever one was called the cheapest (8 labs had too many). On 2,000
  labs, leaving out `--together` changed no pack, share or total.
- 4,000 labs with amounts and prices up to the limits, equal unit prices or high minimums, at three
  efforts and shuffled. None panicked, hung or beat a shared order that was called the cheapest.
- Up to 10,000 rows, 40,000 catalog entries and 300 suppliers. The slowest had 20,000 entries for one
  item, which no real catalog has. It took 12 s, where README.md says ten, and 26 s with `--share`.
- Odd prices, dates, units, names, quotes and headings, a deadline on the day of a hold and the day
  before, files that are cut short, repeated, linked or piped, a full disk, and odd time zones.

### For the owner to decide
README.md or NOTES.md allows each of these, but each could hurt a user. The worst is first. The orders
were placed on 2027-01-07.

1. **A misspelled `own_pack` heading is ignored without a word.** With `--share` and the heading
   `own pack`, two rows for 100 mL that both say `yes` share one 1 L bottle, and the exit code is 0.
   A no-break space after `own_pack`, which can't be seen, does the same. Should it be refused?
2. **An x with no spaces can leave a row short.** For 5 L of PBS, one pack of `10X500 mL` is ordered,
   though that may be one 500 mL bottle at tenfold strength. Should it be refused, as `10X 500 mL` is?
3. **A pack that nobody needs can hold an order for months, and save nothing.** The list has 100 tips
   and no deadline, and the minimum order is 80.00. The catalog has 50 tips for 40.00 in 90 days, and
   then 100 for 40.00 in 1 day. One of each is bought, and with `--together` the needed pack is "held
   89 days". With the two catalog rows swapped, two quick packs come the next day, for the same 80.00.
   A slow entry can win a tie for a needed pack too. Should the sooner one win, with or without the
   option?
4. **A line that's sent ahead is taken to ship at no charge.** Chilled serum is needed on 2027-01-08,
   and chilled Taq from the same supplier takes 9 days. That's two cold boxes even with `--together`,
   but shipping and chilled shipping are counted once. This bears on the open question in NOTES.md.
5. **A minimum order has no ceiling.** One 2.00 pack from its only supplier, whose minimum is 500.00,
   becomes 250 packs, with 249 marked as extra and an exit code of 0.
6. **Without `--share`, a note can send the wrong pack to a row.** One row names Cold, and the next
   takes any Taq. Cold is 60.00, Swift is 40.00 and the minimum is 100.00, so one of each is bought.
   Swift is marked "in place of Cold", though Cold is in the order. With the rows swapped, it isn't.
7. **A search that's cut short depends on the order of the rows.** With `--share`, 100 rows for one
   item cost 2381.49, and 2338.64 once the list and the catalog were shuffled. Both runs said that
   they were cut short.
