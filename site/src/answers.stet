// The strokes that have solved plates and the quarry's puzzles, which are kept in the browser.
import json { Json }
import storage
import ./rules/answer { Answer }
import ./rules/plates { Plate }
import ./rules/quarry { Grade }

data Answers { by_plate: Map<Text, List<(Int, Int)>> = Map() }
Answers is Json

fn Answers.find(self, plate: Plate) -> Answer? {
  // A puzzle counts as solved only by the dots under its own id, and only if they solve it.
  claim if result is some(answer) {
    answer.stroke.is_solved() and @by_plate.get(plate.id) == answer.pairs()
  }

  claim if result is some(answer) { answer.stroke.puzzle.figure == plate.monogram.figure() }
  claim if result is some(answer) {
    answer.stroke.puzzle.slabs == plate.slabs and answer.stroke.puzzle.ink == plate.ink
  }

  pairs = try @by_plate.get(plate.id)
  Answer.from_pairs(plate.puzzle(), pairs)
}

// The quarry's are kept apart, so that damage to them can't empty the cabinet.
live saved = storage.slot("answers", Answers {})
live quarried = storage.slot("quarry", Answers {})

// A slot goes on holding a change that there was no room for. These are never changed, so they
// hold only what has really been saved.
live really_saved = storage.slot("answers", Answers {})
live really_quarried = storage.slot("quarry", Answers {})

pub fn save(plate: Plate, answer: Answer) {
  require answer.stroke.puzzle == plate.puzzle()

  pairs = answer.pairs()
  @saved.change(it => it.by_plate[plate.id] = copy pairs)
}

pub fn save_quarried(plate: Plate, answer: Answer) {
  require answer.stroke.puzzle == plate.puzzle()

  pairs = answer.pairs()
  @quarried.change(it => it.by_plate[plate.id] = copy pairs)
}

pub fn find(plate: Plate) -> Answer? { @really_saved.value.find(plate) }

// One for each of the grade's puzzles, in order.
pub fn find_quarried(grade: Grade) -> List<Answer?> {
  grade.plates().map(plate => @really_quarried.value.find(plate))
}

pub live unsolved = plates.all.filter(plate => find(plate) is none)
pub live solved_count = plates.all.size - @unsolved.size
