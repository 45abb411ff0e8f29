import ./grid { line_through }
import ./plates
import ./samples { drawn }

data Outcome { dots: List<Dot>, refusal: Refusal? }

fn ends(corners: [(Int, Int)], refusal: Refusal? = none) -> Outcome {
  Outcome { dots: line_through(corners), refusal }
}

fn pressed(take stroke: Stroke, x: Int, y: Int) -> Outcome {
  refusal = press(edit stroke, Dot(x, y))
  Outcome { dots: stroke.dots, refusal }
}

fn dragged(take stroke: Stroke, x: Int, y: Int) -> Outcome {
  refusal = drag(edit stroke, Dot(x, y))
  Outcome { dots: stroke.dots, refusal }
}

test "a press moves the pen until something is drawn" {
  expect pressed(drawn([]), 1, 1) == ends([(1, 1)])
  expect pressed(drawn([(0, 0)]), 2, 0) == ends([(2, 0)])
  expect pressed(drawn([(0, 0)]), 9, 0) == ends([(0, 0)], refusal: :off_the_page)
}

test "a press draws along the figure for as long as the ink lasts" {
  expect pressed(drawn([(0, 0), (2, 0)]), 2, 2) == ends([(0, 0), (2, 0), (2, 2)])
  expect pressed(drawn([(0, 0), (2, 0)], ink: 3), 2, 2)
    == ends([(0, 0), (2, 0), (2, 1)], refusal: :out_of_ink)
}

test "a press may step off the figure, but can't start a second stroke" {
  expect pressed(drawn([(0, 0), (2, 0)]), 1, 1) == ends([(0, 0), (2, 0), (1, 1)])
  expect pressed(drawn([(0, 0), (2, 0)]), 0, 2) == ends([(0, 0), (2, 0)], refusal: :too_far)
}

test "a press on the stroke takes up either end, or cuts it back" {
  expect pressed(drawn([(0, 0), (2, 0)]), 2, 0) == ends([(0, 0), (2, 0)])
  expect pressed(drawn([(0, 0), (2, 0)]), 0, 0) == ends([(2, 0), (0, 0)])
  expect pressed(drawn([(0, 0), (2, 0)]), 1, 0) == ends([(0, 0), (1, 0)])
}

test "a press on the start closes a loop of the figure" {
  expect pressed(drawn([(0, 0), (2, 0), (2, 2), (0, 2)], ink: 8), 0, 0)
    == ends([(0, 0), (2, 0), (2, 2), (0, 2), (0, 0)])
}

test "a press on the nib leaves a closed loop as it is" {
  corners = [(0, 0), (2, 0), (2, 2), (0, 2), (0, 0)]
  expect pressed(drawn(corners, ink: each(8, 9)), 0, 0) == ends(corners)
}

test "two taps are joined only along the figure" {
  var along = drawn([(2, 0)]), across = drawn([(2, 2)])
  join_taps(edit along, [Dot(0, 0)])
  join_taps(edit across, [Dot(0, 0)])
  expect along.dots == line_through([(0, 0), (2, 0)]) and across.dots == [Dot(2, 2)]
}

test "dragging back rubs out, even if it skips a dot" {
  expect dragged(drawn([(0, 0), (2, 0), (2, 2)]), 2, 1) == ends([(0, 0), (2, 0), (2, 1)])
  expect dragged(drawn([(0, 0), (2, 0), (2, 1)]), 1, 0) == ends([(0, 0), (1, 0)])
}

test "a drag makes a stray only beside the nib" {
  expect dragged(drawn([(0, 0)]), 1, 1) == ends([(0, 0), (1, 1)])
  expect dragged(drawn([(0, 0)]), 2, 2) == ends([(0, 0)])
}

test "a drag that cuts a corner goes round it, but a key doesn't" {
  var stroke = drawn([(0, 0), (1, 0)])
  expect dragged(stroke, 2, 1) == ends([(0, 0), (2, 0), (2, 1)])
  expect step(edit stroke, Dot(2, 1)) is none
  expect stroke.dots == [Dot(0, 0), Dot(1, 0), Dot(2, 1)]
}

test "a slip off the figure is mended when the hand comes back to it" {
  expect dragged(drawn([(0, 0), (1, 0), (1, 1)]), 2, 0) == ends([(0, 0), (2, 0)])
}

type Gesture = press | drag | step
type Place = Int where -2 <= it <= 4

test "a gesture that isn't refused ends where it was aimed" (moves: List<(Gesture, Place, Place)>) {
  var stroke = drawn([])
  for (gesture, x, y) in moves {
    before = copy stroke.dots
    refusal = match gesture {
      :press => press(edit stroke, Dot(x, y))
      :drag => drag(edit stroke, Dot(x, y))
      :step => step(edit stroke, Dot(x, y))
    }

    has_wandered = gesture == :drag and stroke.dots == before
    expect refusal is not none or has_wandered or stroke.nib() == Dot(x, y)
  }
}

test "a press on the line takes the pen there, unless it runs dry on the way" (turns: [u8; 30]) {
  set_time_limit(2m)
  puzzle = plates.all[Int(turns[0]) % plates.all.size].puzzle()
  var stroke = Stroke(puzzle)
  for turn in turns[1..] {
    ways = puzzle.figure.keys().flat_map(segment => [segment.from, segment.to]).filter(dot => {
      nib = stroke.nib() else return true
      nib.is_beside(dot) and is_open(stroke, [nib, dot])
    })

    if ways.is_empty() or stroke.add(ways[Int(turn) % ways.size]) is not none { break }
    for dot in stroke.dots {
      var after = copy stroke
      _ = press(edit after, dot)
      expect after.nib() == dot or (stroke.ink_left() > 0 and after.ink_left() == 0)
    }
  }
}
