// Prints the puzzle for each set of three initials that begins with the letter in FIRST.
import /site/src/rules/cutter { cut }
import /site/src/rules/monogram { Letter, spell }
import /site/src/rules/puzzle { Puzzle }

fn describe(puzzle: Puzzle) -> Text {
  steps = puzzle.figure.keys().map(step => "{step.from.x} {step.from.y} {step.to.x} {step.to.y}")
  slabs = puzzle.slabs.map(slab => {
    spans = [slab.x, slab.y, slab.sum, slab.difference].map(span => "{span.low}..{span.high}")
    "{spans.join(" ")} by {slab.shift.right} {slab.shift.down}"
  })

  "{puzzle.ink} drops; {slabs.join(", ")}; {steps.sorted().join(", ")}"
}

fn main() {
  first = Letter.from_name(Env.get("FIRST") else "") else panic("FIRST isn't a letter")
  for second in Letter.all {
    for third in Letter.all {
      letters = [first, second, third]
      account = cut(letters).map(made => describe(made.puzzle)) else "none"
      Console.print("{spell(letters)}: {account}")
    }
  }
}
