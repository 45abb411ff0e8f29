// The strokes that have solved plates and the quarry's puzzles, which are kept in the browser.
import json { Json }
import storage
import ./notice
import ./rules/answer { Answer }
import ./rules/plates { Plate }
import ./rules/quarry { Grade }

data Answers { by_plate: Map<Text, List<(Int, Int)>> = Map() }
Answers is Json

fn Answers.find(self, plate: Plate) -> Answer? {
  // A puzzle counts as solved only by the dots under its own id, and only if they solve it.
  claim if result is some(answer) {
    answer.stroke.is_solved() and @by_plate.get(plate.id) == answer.pairs()
  }

  claim if result is some(answer) { answer.stroke.puzzle.figure == plate.monogram.figure() }
  claim if result is some(answer) {
    answer.stroke.puzzle.slabs == plate.slabs and answer.stroke.puzzle.ink == plate.ink
  }

  pairs = try @by_plate.get(plate.id)
  Answer.from_pairs(plate.puzzle(), pairs)
}

// The quarry's are kept apart, so that damage to them can't empty the cabinet. These slots are
// never changed, so they hold only what has really been saved.
live saved = storage.slot("answers", Answers {})
live quarried = storage.slot("quarry", Answers {})

live saved_writer = storage.slot("answers", Answers {}, shows_notice: false)
live quarried_writer = storage.slot("quarry", Answers {}, shows_notice: false)

live cabinet_keeper = keeper(@saved, @saved_writer)
live quarry_keeper = keeper(@quarried, @quarried_writer)

helper keeper(reader: storage.slot<Answers>, writer: storage.slot<Answers>) {
  // The answers that there was no room for.
  var waiting = Map<Text, List<(Int, Int)>>()

  pub fn keep(id: Str, pairs: List<(Int, Int)>) {
    if not write(id, pairs) {
      @waiting[id] = pairs
      notice.say_unsaved()
      return
    }

    // These come afterward, one by one, so that they can't crowd out the new one.
    for earlier_id, earlier in copy @waiting {
      if reader.value.by_plate.has(earlier_id) or write(earlier_id, earlier) {
        _ = @waiting.swap_remove(earlier_id)
      }
    }
  }

  // It doesn't use `change`, which goes on failing if another tab saves after it has failed once.
  fn write(id: Str, pairs: List<(Int, Int)>) -> Bool {
    reader.read_again()
    if reader.value.by_plate.get(id) == pairs { return true }
    var answers = copy reader.value
    answers.by_plate[id] = pairs
    writer.set(answers)
    reader.read_again()
    not writer.has_failed
  }
}

pub fn save(plate: Plate, answer: Answer) {
  require answer.stroke.puzzle == plate.puzzle()

  @cabinet_keeper.keep(plate.id, answer.pairs())
}

pub fn save_quarried(plate: Plate, answer: Answer) {
  require answer.stroke.puzzle == plate.puzzle()

  @quarry_keeper.keep(plate.id, answer.pairs())
}

pub fn find(plate: Plate) -> Answer? { @saved.value.find(plate) }

// One for each of the grade's puzzles, in order.
pub fn find_quarried(grade: Grade) -> List<Answer?> {
  grade.plates().map(plate => @quarried.value.find(plate))
}

pub live unsolved = plates.all.filter(plate => find(plate) is none)
pub live solved_count = plates.all.size - @unsolved.size
