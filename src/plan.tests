import ./fixtures { buy, draw, lab_of, plan_of }
import ./old_module

fn sample() -> Lab {
  catalog = [
    "A,0,serum,Gold,,500 mL,30,3,",
    "A,1,serum,Gold,,1 L,50,3,",
    "B,2,serum,Gold,,1 L,40,3,",
    "A,3,serum,Gold,,1 L,9,4,",
    "A,4,serum,Plain,,1 L,9,3,",
    "A,5,serum,Gold,,1 kg,9,3,",
    "A,6,water,Gold,,1 L,9,3,",
    "A,7,serum,Gold,,1 L,9,3,",
  ]

  lab_of(["serum,1 L,2027-01-10,Gold,yes,"], catalog, ["A,5,,,", "B,5,,80,"])
}

test "a late, swapped, mismeasured, unrelated, unlisted or unknown product is refused" {
  // This is as if a broken filter had passed every product but the last.
  shortlist = Shortlist { products: [0, 1, 2, 3, 4, 5, 6], rejection: none }
  expect not validity.accepts(sample(), [shortlist], [buy(0, each(3..9), 1)])
}

test "an order that falls short is refused" {
  expect plan_of(sample(), []) is none
  expect plan_of(sample(), [buy(0, 0, 1)]) is none
  expect plan_of(sample(), [buy(0, 0, 2)]) is not none
}

test "an order has to reach the minimum" {
  expect plan_of(sample(), [buy(0, 2, 1)]) is none
  expect plan_of(sample(), [buy(0, 2, 2)]) is not none
}

test "a valid old order replaces a dearer proposal, but not a cheaper one" {
  catalog = ["A,0,serum,,,500 mL,30,3,", "A,1,serum,,,1 L,50,3,"]
  lab = lab_of(["serum,500 mL,,,,"], catalog, ["A,5,,,"])
  expect plan_of(lab, [buy(0, 0, 2)])?.purchases == [buy(0, 1, 1)]
  expect plan_of(lab, [buy(0, 0, 1)])?.purchases == [buy(0, 0, 1)]
}

test "a cheaper old order that misses a minimum isn't used" {
  catalog = ["B,0,serum,,,1 L,40,3,", "A,1,serum,,,1 L,50,3,"]
  lab = lab_of(["serum,1 L,,,,"], catalog, ["A,5,,,", "B,5,,80,"])
  plan = plan_of(lab, [buy(0, 1, 1)]) else panic("the proposal is valid")
  expect plan.purchases == [buy(0, 1, 1)] and not plan.is_old_valid
}

test "a revision has to be valid, and cost no more" {
  catalog = ["A,0,x,,,1,40,3,", "A,1,x,,,1,40,3,", "A,2,x,,,1,40.01,3,", "B,3,x,,,1,40,3,"]
  lab = lab_of(["x,1,,,,"], catalog, ["A,5,,,", "B,5,,80,"])
  plan = plan_of(lab, [buy(0, 0, 1)]) else panic("the proposal is valid")
  expect plan.revise([buy(0, 1, 1)])?.purchases == [buy(0, 1, 1)]
  expect plan.revise([buy(0, each(2, 3), 1)]) is none
  expect plan.revise([]) is none
}

test "a shared order has to be valid, and cost no more than its rivals or a valid old order" {
  catalog = ["A,0,x,,,2,40,3,", "A,1,x,,,2,80,3,", "A,2,x,,,2,80.01,3,"]
  lab = lab_of(["x,1,,,,", "x,1,,,,"], catalog, ["A,5,,,"])
  shortlists = old_module.shortlists(lab)
  old_order = old_module.order(lab, shortlists)
  for (bought, drawn, rival, is_accepted) in [
    (1, 1, 1, true),
    (1, 0, 1, false),
    (1, 1, 0, false),
    (2, 2, 2, false),
  ] {
    shares: List<Share> = [draw(0, drawn, 1), draw(1, drawn, 1)]
    plan = Plan.share(lab, shortlists, [buy(0, bought, 1)], shares, old_order, [[buy(0, rival, 1)]])
    expect (plan is not none) == is_accepted
  }
}
