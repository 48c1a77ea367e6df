import ./fixtures { lab_of }
import ./old_module

// Each of two needs costs 10.00 from A, and 12.00 and 15.00 from B.
fn sample() -> Market {
  catalog = ["A,1,x,,,1,10,0,", "A,2,y,,,1,10,0,", "B,1,x,,,1,12,0,", "B,2,y,,,1,15,0,yes"]
  lab = lab_of(["x,1,,,,", "y,1,,,,"], catalog, ["A,0,,,", "B,0,,,"])
  Market(lab, old_module.shortlists(lab))
}

fn bound_in_cents(a: Choice, b: Choice, rounds: Size, to_beat: Int = 4000) -> Int? {
  var budget = Budget(100_000)
  terms = Terms { choices: [a, b], discounts: [0, 0] }
  tighten(sample(), terms, rounds, limit_to_beat(to_beat), edit budget)
    .map(it => it.bound.ceil_div(scale))
}

fn deal(target: Int, fee: Int, allows_chilled: Bool = true) -> Choice {
  :deal(Deal { target, fee, allows_chilled })
}

test "the bound counts fees, and only the suppliers that may be used" {
  expect bound_in_cents(:undecided, :undecided, 0) == 2000
  expect bound_in_cents(deal(0, 500), :unused, 0) == 2500
  expect bound_in_cents(:unused, :undecided, 0) == 2700
  expect bound_in_cents(:unused, deal(0, 0, allows_chilled: false), 0) is none
}

test "discounts find what it costs to reach a target" {
  expect bound_in_cents(:undecided, deal(1200, 0), 0) == 2000
  expect bound_in_cents(:undecided, deal(1200, 0), 30) == 2200
}

test "terms are dropped only when they can't save a cent" {
  expect bound_in_cents(:undecided, :undecided, 0, to_beat: 2001) == 2000
  expect bound_in_cents(:undecided, :undecided, 0, to_beat: 2000) is none
}
