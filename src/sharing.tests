import ./fixtures { buy, draw, extra, lab_of }
import ./old_module

// The first two rows share, and the third wants its own pack.
fn sample() -> Lab {
  list = ["x,3,,Gold,yes,,,", "x,8,,,,,,", "x,1,,,,,,yes"]
  catalog = [
    "A,0,x,Gold,,10,5,0,", "A,1,x,Plain,,10,4,0,", "B,2,x,Plain,,10,4,0,", "A,3,y,,,1,1,0,",
  ]
  lab_of(list, catalog, ["A,0,,,", "B,0,,50,"], is_sharing: true)
}

fn is_accepted(purchases: [Purchase], shares: [Share]) -> Bool {
  accepts(sample(), old_module.shortlists(sample()), purchases, shares)
}

const fair = [draw(0, 0, 3), draw(1, 0, 8), draw(2, 0, 10)]

test "a row that shares gets exactly its amount" {
  expect is_accepted([buy(0, 0, 3)], fair)
  expect not is_accepted([buy(0, 0, 3)], [draw(0, 0, 3), draw(1, 0, 9), draw(2, 0, 10)])
  expect not is_accepted([buy(0, 0, 2)], [draw(0, 0, 3), draw(1, 0, 7), draw(2, 0, 10)])
}

test "nobody else draws on a row's own pack" {
  expect not is_accepted([buy(0, 0, 2)], [draw(0, 0, 3), draw(1, 0, 8), draw(2, 0, each(1, 9, 10))])
}

test "a row only draws on a product that it accepts, even if another row bought it" {
  expect not is_accepted([buy(1, 1, 3)], fair.map(share => Share { ..share, product: 1 }))
  expect not is_accepted([buy(0, 0, 3)], fair[..] + [each(draw(3, 0, 1), draw(0, 4, 1))])
}

test "a pack is extra if no row draws on it, and only then" {
  expect is_accepted([buy(0, 0, 3), extra(0, 0, 1)], fair)
  expect not is_accepted([buy(0, 0, 4)], fair)
  expect not is_accepted([buy(0, 0, 2), extra(0, 0, 1)], fair)
  expect left_over(sample(), [buy(0, 0, 3), extra(0, 0, 1)], fair) == [19, 0, 0, 0]
}

test "an order that's shared still can't miss a minimum, or hold what isn't on the list" {
  expect not is_accepted([buy(0, 0, 3), extra(1, each(2, 3), 1)], fair)
}
