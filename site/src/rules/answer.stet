// A stroke that has solved its puzzle. Nothing else can be saved, or shown in the cabinet.
import ./puzzle { Puzzle }
import ./stroke { Stroke }

pub type Answer { pub readonly stroke: Stroke }
  claim @stroke.is_solved()

pub fn Answer.of(stroke: Stroke) -> Answer? {
  claim (result is not none) == stroke.is_solved()
  claim if result is some(answer) { identical(answer.stroke, stroke) }

  if stroke.is_solved() { Answer { stroke } } else { none }
}

pub fn Answer.pairs(self) -> List<(Int, Int)> { @stroke.pairs() }

// A saved stroke is judged afresh, since it may have been edited, or drawn for an older puzzle.
pub fn Answer.from_pairs(puzzle: Puzzle, pairs: [(Int, Int)]) -> Answer? {
  claim if result is some(answer) {
    identical(answer.stroke.puzzle, puzzle) and answer.pairs() == pairs
  }

  Answer.of(try Stroke.from_pairs(puzzle, pairs))
}

// Nobody loses an answer because it was judged again.
pub proof fn a_saved_answer_is_accepted(answer: Answer) {
  claim Answer.from_pairs(answer.stroke.puzzle, answer.pairs())?.stroke.dots == answer.stroke.dots
}
