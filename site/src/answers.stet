// The strokes that have solved plates, which are kept in the browser.
import json { Json }
import storage
import ./rules/grid { Dot }
import ./rules/plates { Plate }
import ./rules/stroke { Stroke }

data Answers { by_plate: Map<Text, List<(Int, Int)>> = Map() }
Answers is Json

live saved = storage.slot("answers", Answers {})

pub fn save(plate: Plate, dots: [Dot]) {
  pairs = dots.map(dot => (dot.x, dot.y))
  @saved.change(it => it.by_plate[plate.id] = copy pairs)
}

// A saved stroke is judged afresh, since it may have been edited, or drawn for an older plate.
pub fn find(plate: Plate) -> Stroke? {
  pairs = try @saved.value.by_plate.get(plate.id)
  stroke = try Stroke.through(plate.puzzle(), pairs.map(((x, y)) => Dot(x, y)))
  if stroke.is_solved() { stroke } else { none }
}

pub live unsolved = plates.all.filter(plate => find(plate) is none)
pub live solved_count = plates.all.size - @unsolved.size
