// The strokes that have solved plates and the quarry's puzzles, which are kept in the browser.
import json { Json }
import storage
import ./notice
import ./rules/answer { Answer }
import ./rules/level { Level }
import ./rules/plates
import ./saving { writer_for }

data Answers { by_id: Map<Text, List<(Int, Int)>> = Map() }
Answers is Json { by_id as "by_plate" }  // People have answers under that name already.

fn Answers.find(self, level: Level) -> Answer? {
  // A puzzle counts as solved only by the dots under its own id, and only if they solve it.
  claim if result is some(answer) {
    answer.stroke.is_solved() and @by_id.get(level.id) == answer.pairs()
  }

  claim if result is some(answer) { answer.stroke.puzzle.figure == level.monogram.figure() }
  claim if result is some(answer) {
    answer.stroke.puzzle.slabs == level.slabs and answer.stroke.puzzle.ink == level.ink
  }

  pairs = try @by_id.get(level.id)
  Answer.from_pairs(level.puzzle(), pairs)
}

// The two are stored apart, so that damage to one's answers can't empty the other.
const cabinet_key = "answers"
const quarry_key = "quarry"

// These aren't opened by `shelf`, since Stet guards a key against renaming only if it's a constant.
live cabinet_slot = storage.slot(cabinet_key, Answers {})
live quarry_slot = storage.slot(quarry_key, Answers {})

pub live cabinet = shelf(@cabinet_slot, cabinet_key)
pub live quarry = shelf(@quarry_slot, quarry_key)

pub live unsolved_plates = plates.all.filter(plate => @cabinet.find(plate) is none)
pub live solved_plate_count = plates.all.size - @unsolved_plates.size

// Finds and saves the answers that are stored under one key.
helper shelf(slot: storage.slot<Answers>, key: Str) {
  live writer = writer_for(slot, key, Answers {})

  // The answers that there was no room for.
  var waiting = Map<Text, List<(Int, Int)>>()

  pub fn find(level: Level) -> Answer? { slot.value.find(level) }

  pub fn save(level: Level, answer: Answer) {
    require answer.stroke.puzzle == level.puzzle()

    if not add(level.id, answer.pairs()) {
      @waiting[level.id] = answer.pairs()
      notice.say_unsaved()
      return
    }

    // These come afterward, one by one, so that they can't crowd out the new one.
    for id, pairs in copy @waiting {
      if slot.value.by_id.has(id) or add(id, pairs) { _ = @waiting.swap_remove(id) }
    }
  }

  // Adds to what's in storage now, which another tab may have changed.
  // Returns false if there's no room.
  fn add(id: Str, pairs: List<(Int, Int)>) -> Bool {
    slot.read_again()
    if slot.value.by_id.get(id) == pairs { return true }
    var answers = copy slot.value
    answers.by_id[id] = pairs
    @writer.write(answers)
    not @writer.has_failed
  }
}
