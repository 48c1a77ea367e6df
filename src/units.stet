// Writes an amount exactly, in a unit that suits its size.

// Each dimension's units, from the smallest up, with their sizes as powers of ten of the old
// module's base unit.
fn units_of(dimension: Str) -> List<(Text, Size)> {
  match dimension {
    "volume" => [("nL", 0), ("µL", 3), ("mL", 6), ("L", 9)]
    "mass" => [("ng", 0), ("µg", 3), ("mg", 6), ("g", 9), ("kg", 12)]
    "moles" => [("pmol", 0), ("nmol", 3), ("µmol", 6), ("mmol", 9), ("mol", 12)]
    "activity" => [("U", 3), ("kU", 6)]
    "reactions" => [("rxn", 0)]
    "count" => [("each", 0)]
    else => panic("the old module has no other dimension")
  }
}

// Uses the largest unit that gives at least 1, or else the smallest.
pub fn text(amount: i128, dimension: Str) -> Text {
  require amount >= 0

  digits = amount.text()
  units = units_of(dimension)
  (unit, places) = units.last_where(each => each.1 < digits.size) else units[0]
  padded = digits.pad_start(places + 1, '0')
  point = padded.size - places
  var fraction: Text = padded[point..]
  while fraction.ends_with("0") { _ = fraction.pop() }
  "{padded[..point]}{if fraction.is_empty() { "" } else { "." }}{fraction} {unit}"
}
