import ./fixtures { buy, draw, extra, january, lab_of, plan_of }
import ./lab { Lab, Purchase, Share }

// The order is placed on January 7. The old rule buys tips from C, below its minimum, so the old
// order never takes the place of a test's.
fn lab_for(list: [Str]) -> Lab {
  catalog = [
    "A,0,tips,,,2,2,1,",      // Ready on the 8th.
    "A,1,serum,,,1,2,2,yes",  // The 9th.
    "A,2,agar,,,1,2,5,",      // The 12th.
    "A,3,agar,,,1,2,20,",     // The 27th.
    "B,4,tips,,,2,2,3,",      // The 10th.
    "C,5,tips,,,2,1,0,",
  ]

  lab_of(list, catalog, ["A,0,,,", "B,0,,,", "C,0,,99,"])
}

fn delivery_in(plan: Plan?, product: Size) -> Delivery {
  delivery(plan else panic("the test's order is valid"), product)
}

fn on(day: Int) -> Delivery { Delivery { arrives: january(day) } }

fn ahead_on(day: Int) -> Delivery { Delivery { arrives: january(day), is_sent_ahead: true } }

test "a line waits for the slowest that's ordered from its own supplier, even if it's chilled" {
  lab = lab_for(["tips,4,,,,", "agar,1,,,,", "serum,1,,,,"])
  plan = plan_of(lab, [buy(0, 0, 1), buy(0, 4, 1), buy(1, 2, 1), buy(2, 1, 1)])
  expect delivery_in(plan, each(0, 1, 2)) == on(12)
  expect delivery_in(plan, 4) == on(10)
}

test "an extra pack holds up the rest" {
  lab = lab_for(["tips,1,,,,", "agar,1,,,,"])
  plan = plan_of(lab, [buy(0, 0, 1), buy(1, 2, 1), extra(1, 3, 1)])
  expect delivery_in(plan, each(0, 2, 3)) == on(27)
}

test "a line is held up to the day that it's needed, and otherwise is sent ahead by itself" {
  (deadline, expected) = each((8, ahead_on(8)), (11, ahead_on(8)), (12, on(12)), (13, on(12)))
  lab = lab_for(["tips,1,{january(deadline)},,,", "serum,1,,,,", "agar,1,2027-01-12,,,"])
  plan = plan_of(lab, [buy(0, 0, 1), buy(1, 1, 1), buy(2, 2, 1)])
  expect delivery_in(plan, 0) == expected
  expect delivery_in(plan, each(1, 2)) == on(12)
}

test "a line for several rows is sent ahead if any of them can't wait, shared or not" {
  lab = lab_for(["tips,1,,,,", "tips,1,2027-01-11,,,", "agar,1,,,,"])
  expect delivery_in(plan_of(lab, [buy(0, 0, 1), buy(1, 0, 1), buy(2, 2, 1)]), 0) == ahead_on(8)

  // The pack is put down to the row that can wait.
  shares: List<Share> = [draw(0, 0, 1), draw(1, 0, 1), draw(2, 2, 1)]
  expect delivery_in(plan_of(lab, [buy(0, 0, 1), buy(2, 2, 1)], shares), 0) == ahead_on(8)
}

test "a row that gets none of a line doesn't hurry it" {
  lab = lab_for(["tips,1,2027-01-11,,,", "tips,1,,,,", "agar,1,,,,"])
  order: List<Purchase> = [buy(0, 4, 1), buy(1, 0, 1), buy(2, 2, 1), extra(0, 0, 1)]
  expect delivery_in(plan_of(lab, order), 0) == on(12)

  shares: List<Share> = [draw(0, 4, 1), draw(1, 0, 1), draw(2, 2, 1)]
  expect delivery_in(plan_of(lab, order, shares), 0) == on(12)
}

test "a line of extra packs is only sent ahead if it would be too late for every row" {
  (deadline, expected) = each((11, ahead_on(8)), (12, on(12)))
  lab = lab_for(["tips,1,2027-01-10,,,", "tips,1,{january(deadline)},,,", "agar,1,,,,"])
  plan = plan_of(lab, [buy(0, 4, 1), buy(1, 4, 1), buy(2, 2, 1), extra(0, 0, 1)])
  expect delivery_in(plan, 0) == expected
}
