// Writes barcodes for tests, and calls nothing of the program's.
import random

// Writes the fields, each a number and a value, in the order and the spelling that `seed` picks.
pub fn spell(fields: [(Str, Text)], seed: u64) -> Text {
  var rng = random.new(seed), order = List.filled_by(fields.size, at => at)
  rng.shuffle(edit order)
  if rng.below(3) == 0 {
    return order.map(at => "({fields[at].0}){fields[at].1}").join("")
  }

  var text: Text = ["", "]d2", "]C1"][rng.below(3)], is_open = false
  for at in order {
    (number, value) = fields[at]
    text.add("\u{1d}".repeat(Int(is_open) + rng.below(5) / 2) + number + value)
    is_open = not ["00", "01", "11", "17"].has(number)
  }

  text + "\u{1d}".repeat(rng.below(3))
}
