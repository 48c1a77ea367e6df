// Checks the rules about ties on drawn labs, by making each swap by hand and billing the result.
import random
import ../fixtures { buy, extra, lab_of, plan_of }
import ../old_module
import ../search
import ./tie_rules { amount, expect_row_wins_ties, is_for, random_order, tied_lab }

// Once the ties are broken, each row is met without the extras, and has no substitute or wait that
// it could do without.
fn expect_ties_settled(lab: Lab, proposed: List<Purchase>) {
  chosen = plan_of(lab, proposed) else panic("the proposed order is valid")
  plan = chosen.revise(settle(lab, chosen.shortlists, chosen.purchases))
    else panic("breaking ties keeps an order valid, and never raises its total")
  for row, need in lab.needs {
    own = plan.purchases.filter(each => is_for(each, row))
    expect amount(lab, own) >= need.wanted.amount or plan.shortlists[row].rejection is not none
    expect_row_wins_ties(lab, plan.purchases, row)
  }

  tie_rules.expect_no_needless_wait(lab, plan.purchases)
  tie_rules.expect_shipping_wins_ties(lab, plan.purchases)
}

test "with any budget, a substitute or a wait has to save something" (seed: u32) {
  var rng = random.new(seed)
  for _ in 0..25 {
    lab = tied_lab(edit rng)
    for steps in [0, 300, 100_000_000] {
      proposal = search.propose(lab, old_module.shortlists(lab), steps)
      expect_ties_settled(lab, proposal.purchases)
    }
  }
}

test "whatever valid order is proposed, a substitute or a wait has to save something" (seed: u32) {
  var rng = random.new(seed)
  for _ in 0..50 {
    // High minimums call for extras, and often void the old order, which would be cheaper.
    var lab = tied_lab(edit rng)
    for edit terms in lab.suppliers { terms.minimum = rng.below(40) }
    expect_ties_settled(lab, random_order(edit rng, lab))
  }
}

fn favored(lab: Lab, purchases: [Purchase]) -> List<Purchase> {
  settle(lab, old_module.shortlists(lab), purchases)
}

test "extra packs for free shipping have to save something" (seed: u32) {
  var rng = random.new(seed)
  for _ in 0..25 {
    drawn = tied_lab(edit rng)
    lab = tie_rules.with_shipping_ties(edit rng, drawn)
    searched = search.propose(lab, old_module.shortlists(lab), 100_000_000).purchases
    expect_ties_settled(lab, searched)
    expect_ties_settled(lab, random_order(edit rng, lab))
  }
}

test "no row loses the product that it names" (seed: u32) {
  var rng = random.new(seed)
  for _ in 0..50 {
    lab = tied_lab(edit rng)
    before = random_order(edit rng, lab)
    after = favored(lab, before)
    for row in 0..lab.needs.size {
      tie_rules.expect_row_keeps_its_product(lab, before, after, row)
    }
  }
}

test "a tie isn't broken with a late product, or by missing either supplier's minimum" {
  list = ["Taq,1,2027-01-09,Cold,,", "tips,1,,,,"]
  order = [buy(0, 0, 1), buy(1, 2, 1)]
  for (lead_days, a_minimum, b_minimum, product) in [
    (2, "5", "80", 1),
    (3, "5", "80", 0),
    (2, "5.01", "80", 0),
    (2, "5", "80.01", 0),
  ] {
    catalog = ["A,0,Taq,Swift,,1,80,2,", "B,1,Taq,Cold,,1,80,{lead_days},", "A,2,tips,,,1,5,2,"]
    lab = lab_of(list, catalog, ["A,0,,{a_minimum},", "B,0,,{b_minimum},"])
    expect favored(lab, order) == [buy(0, product, 1), buy(1, 2, 1)]
  }
}

test "a later row's swap can make an earlier row's free" {
  catalog = [
    "A,0,x,Swift,,1,9,0,", "B,1,x,Cold,,1,9,0,", "C,2,y,Swift,,1,9,0,", "B,3,y,Cold,,1,9,0,",
  ]
  lab = lab_of(["x,1,,Cold,,", "y,1,,Cold,,"], catalog, ["A,0,,,", "B,5,,,", "C,5,,,"])
  expect favored(lab, [buy(0, 0, 1), buy(1, 2, 1)]) == [buy(0, 1, 1), buy(1, 3, 1)]
}

test "extra packs go when a swap leaves them nothing to reach" {
  catalog = ["A,0,Taq,Swift,,1,50,0,", "{each("A", "B")},1,Taq,Cold,,1,100,0,"]
  lab = lab_of(["Taq,1,,Cold,,"], catalog, ["A,0,,100,", "B,0,,,"])
  expect favored(lab, [buy(0, 0, 1), extra(0, 0, 1)]) == [buy(0, 1, 1)]
}

test "a named product that would cost more than an Int holds is passed over" {
  catalog = ["A,0,salt,Plain,,1000000 kg,1,0,", "A,1,salt,Pure,,1 ng,10000000,0,"]
  lab = lab_of(["salt,1000000 kg,,Pure,,"], catalog, ["A,0,,,"])
  expect favored(lab, [buy(0, 0, 1)]) == [buy(0, 0, 1)]
}

test "extras count with the row's own packs, and only as many as it takes" {
  catalog = ["A,0,Taq,Swift,,1,10,0,", "A,1,Taq,Cold,,1,20,0,", "A,2,Taq,Cold,,2,45,0,"]
  lab = lab_of(["Taq,3,,Cold,,"], catalog, ["A,0,,130,"])
  expect favored(lab, [buy(0, 0, 2), buy(0, 1, 1), extra(0, 2, 2)])
    == [buy(0, 2, 1), buy(0, 1, 1), extra(0, 2, 1), extra(0, 0, 2)]
}

test "an extra pack counts for one row, and not for one that it's too late for" {
  list = ["Taq,1,2027-01-08,Cold,,", "Taq,1,,Cold,,", "Taq,1,,Cold,,"]
  lab = lab_of(list, ["A,0,Taq,Swift,,1,10,0,", "A,1,Taq,Cold,,1,70,2,"], ["A,0,,100,"])
  expect favored(lab, [buy(0, 0, 1), buy(1, 0, 1), buy(2, 0, 1), extra(2, 1, 1)])
    == [buy(0, 0, 1), buy(1, 1, 1), buy(2, 0, 1), extra(1, 0, 1)]
}

test "a substitute that becomes an extra only stays if it saves more than it costs" {
  catalog = ["A,0,Taq,Swift,,1,30,0,", "A,1,Taq,Cold,,1,70,0,"]
  order = [buy(0, 0, 1), extra(0, 1, 1)]
  expect favored(lab_of(["Taq,1,,Cold,,"], catalog, ["A,30.01,100,,"]), order)
    == [buy(0, 1, 1), extra(0, 0, 1)]
  expect favored(lab_of(["Taq,1,,Cold,,"], catalog, ["A,30,100,,"]), order) == [buy(0, 1, 1)]
}

test "a slow extra pack gives way to a quick one of another item" {
  catalog = ["A,0,tips,,,9,30,1,", "A,1,tips,,,1,7,90,", "A,2,agar,,,1,3.50,1,"]
  lab = lab_of(["tips,9,,,,", "agar,1,,,,"], catalog, ["A,0,,40,"])
  needed: List<Purchase> = [buy(0, 0, 1), buy(1, 2, 1)]
  expect favored(lab, copy needed + [extra(0, 1, 1)]) == copy needed + [extra(1, 2, 2)]
}

test "a line for several rows moves to another supplier whole" {
  catalog = ["A,0,tips,,,1,10,9,", "B,1,tips,,,1,10,8,"]
  lab = lab_of(["tips,1,,,,", "tips,2,,,,"], catalog, ["A,5,,30,", "B,5,,30,"])
  expect favored(lab, [buy(0, 0, 1), buy(1, 0, 2)]) == [buy(0, 1, 1), buy(1, 1, 2)]
}

test "a pack that a sooner entry makes needless becomes an extra, unless the row names it" {
  catalog = ["A,0,Taq,Cold,,1,10,0,", "A,1,Taq,Swift,,2,10,9,", "A,2,Taq,Swift,,3,10,0,"]
  order = [buy(0, 0, 1), buy(0, 1, 1)]
  expect favored(lab_of(["Taq,3,,,,"], catalog, ["A,0,,20,"]), order)
    == [buy(0, 2, 1), extra(0, 0, 1)]
  expect favored(lab_of(["Taq,3,,Cold,,"], catalog, ["A,0,,20,"]), order)
    == [buy(0, 0, 1), buy(0, 2, 1)]
}

test "a sooner entry that would cost more than an Int holds is passed over" {
  catalog = ["A,0,salt,,,1000000 kg,1,9,", "A,1,salt,,,1 ng,10000000,0,"]
  lab = lab_of(["salt,1000000 kg,,,,"], catalog, ["A,0,,,"])
  expect favored(lab, [buy(0, 0, 1)]) == [buy(0, 0, 1)]
}

test "shipping is paid in a tie even if the minimum then takes a pack that wasn't extra before" {
  catalog = ["A,0,Taq,Swift,,1,16,0,", "A,1,Taq,Cold,,1,25,0,"]
  lab = lab_of(["Taq,2,,Cold,,"], catalog, ["A,7,82,75,"])
  expect favored(lab, [buy(0, 0, 2), extra(0, 1, 2)]) == [buy(0, 1, 2), extra(0, 1, 1)]
}

test "shipping isn't paid in a tie if that keeps a line that could come sooner" {
  proposed: List<Purchase> = [buy(0, 0, 1), extra(0, each(1, 2), 1)]
  for (lead_days, product) in [(1, 1), (2, 2)] {
    catalog = ["A,0,tips,,,9,50,1,", "A,1,tips,,,1,25,{lead_days},", "A,2,tips,,,1,57,1,"]
    lab = lab_of(["tips,9,,,,"], catalog, ["A,32,107,75,"])
    expect favored(lab, proposed) == [buy(0, 0, 1), extra(0, product, 1)]
  }
}
