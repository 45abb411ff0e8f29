// The strokes that have solved plates, which are kept in the browser.
import json { Json }
import storage
import ./rules/answer { Answer }
import ./rules/plates { Plate }

data Answers { by_plate: Map<Text, List<(Int, Int)>> = Map() }
Answers is Json

live saved = storage.slot("answers", Answers {})

// These are kept apart, so that damage to them can't empty the cabinet.
live quarried = storage.slot("quarry", Answers {})

pub fn save(plate: Plate, answer: Answer) {
  require answer.stroke.puzzle == plate.puzzle()

  pairs = answer.pairs()
  @saved.change(it => it.by_plate[plate.id] = copy pairs)
}

pub fn save_quarried(plate: Plate, answer: Answer) {
  require answer.stroke.puzzle == plate.puzzle()

  pairs = answer.pairs()
  @quarried.change(it => it.by_plate[plate.id] = copy pairs)
}

pub fn find(plate: Plate) -> Answer? {
  pairs = try @saved.value.by_plate.get(plate.id)
  Answer.from_pairs(plate.puzzle(), pairs)
}

pub live unsolved = plates.all.filter(plate => find(plate) is none)
pub live solved_count = plates.all.size - @unsolved.size
