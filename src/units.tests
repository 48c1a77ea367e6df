import ./old_module { OldModule }

fn rewritten(typed: Str) -> Text {
  quantity = OldModule.convert(typed)
  text(quantity.amount, quantity.dimension)
}

test "every unit is written as the old module reads it" {
  for unit in "nL µL mL L ng µg mg g kg pmol nmol µmol mmol mol U kU rxn each".words() {
    for number in [1, 10, 999] { expect rewritten("{number} {unit}") == "{number} {unit}" }
  }
}

test "the largest unit that gives at least 1 is used, or else the smallest" {
  for (typed, written) in [
    ("1000 mL", "1 L"),
    ("999.999999 mL", "999.999999 mL"),
    ("1000.000001 mL", "1.000000001 L"),
    ("0.25 mL", "250 µL"),
    ("0.5 gal", "1.892705892 L"),
    ("1 lb", "453.59237 g"),
    ("20000 L", "20000 L"),
    ("1500 U", "1.5 kU"),
    ("0.050 U", "0.05 U"),
    ("100 dozen", "1200 each"),
    ("50 preps", "50 rxn"),
  ] {
    expect rewritten(typed) == written
  }
}

// Extra packs can hold more than an Int does.
expect text(i128(1_000_000_000_000_000_000) * 1000 + 1, "mass") == "1000000000.000000000001 kg"
