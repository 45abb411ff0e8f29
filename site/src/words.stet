// What the page says about a puzzle.
import ./rules/grid { Shift }
import ./rules/stroke { Refusal, Stroke }

// The one thing that the player most needs to know now.
pub fn remark(stroke: Stroke, refusal: Refusal?) -> Text {
  sight = stroke.sight()
  bare = sight.missing.size.with_noun("step", "steps")
  if sight.is_solved() {
    "The figure is whole: {stroke.puzzle.figure.size} steps from {stroke.segments().size} drops of ink."
  } else if refusal == :too_far {
    "One stroke only. Carry on from either end of your line."
  } else if refusal == :already_inked {
    "That step has ink on it already."
  } else if not sight.strays.is_empty() {
    strays = sight.strays.size.with_noun("stray", "strays")
    "{strays} outside the figure. Drag back along your line, or undo."
  } else if stroke.ink_left() == 0 {
    "The pen is dry, with {bare} still bare. Let the twins do more."
  } else if stroke.segments().is_empty() {
    "Press on a dot of the figure, and drag along it."
  } else {
    "No strays so far, and {bare} to cover."
  }
}

pub fn reveal_remark(stroke: Stroke) -> Text {
  supplied = stroke.puzzle.figure.size - stroke.segments().size
  "This scrawl is all that you wrote. The other {supplied} steps were a trick of the light."
}

pub fn describe_hint(steps: Int) -> Text {
  if steps == 0 { return "An answer starts at the ringed dot." }
  "The dashes show {steps} steps of an answer, from the ringed dot."
}

pub fn describe_shift(shift: Shift) -> Text {
  parts = [distance(shift.right, "left", "right"), distance(shift.down, "up", "down")]
  parts.filter(part => not part.is_empty()).join(", ")
}

fn distance(steps: Int, backward: Str, forward: Str) -> Text {
  if steps < 0 { "{-steps} {backward}" } else if steps > 0 { "{steps} {forward}" } else { "" }
}

expect describe_shift(Shift(2, -3)) == "2 right, 3 up"
expect describe_shift(Shift(-4, 0)) == "4 left"
expect describe_shift(Shift(0, 1)) == "1 down"
