// Spells out a puzzle for the tests that pin it. A change to this wording would change every pin.
import codec
import sha256 { sha256 }
import ./puzzle { Puzzle }

// Each slab's spans and shift.
pub fn describe_slabs(puzzle: Puzzle) -> List<Text> {
  puzzle.slabs.map(slab => {
    spans = [slab.x, slab.y, slab.sum, slab.difference].map(span => "{span.low}..{span.high}")
    "{spans.join(" ")} by {slab.shift.right} {slab.shift.down}"
  })
}

// Every step of the figure, sorted.
pub fn describe_steps(puzzle: Puzzle) -> List<Text> {
  puzzle.figure.keys().map(step => "{step.from.x} {step.from.y} {step.to.x} {step.to.y}").sorted()
}

pub fn pin_of(lines: [Text]) -> Text { codec.hex(sha256(lines.join("\n"))[..4]) }
