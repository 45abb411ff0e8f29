// What the page says about a puzzle.
import ./rules/grid { Shift }

pub fn describe_shift(shift: Shift) -> Text {
  parts = [distance(shift.right, "left", "right"), distance(shift.down, "up", "down")]
  parts.filter(part => not part.is_empty()).join(", ")
}

fn distance(steps: Int, backward: Str, forward: Str) -> Text {
  if steps < 0 { "{-steps} {backward}" } else if steps > 0 { "{steps} {forward}" } else { "" }
}

expect describe_shift(Shift(2, -3)) == "2 right, 3 up"
expect describe_shift(Shift(-4, 0)) == "4 left"
expect describe_shift(Shift(0, 1)) == "1 down"
