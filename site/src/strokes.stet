// Each puzzle's latest stroke, which is kept in the browser.
import json { Json }
import storage
import ./notice
import ./rules/level { Level }
import ./rules/stroke { Stroke }
import ./saving { writer_for }

data SavedStroke { dots: List<(Int, Int)> = [] }
SavedStroke is Json

fn stroke_key(level: Level) -> Text { "stroke/{level.id}" }

// A stroke that there was no room for, and the saved one that it should have replaced.
data Unsaved { dots: List<(Int, Int)>, instead_of: SavedStroke }

var unsaved = Map<Text, Unsaved>()

// The stroke that a puzzle opens with.
pub helper latest_stroke(level: Level) {
  pub live slot = storage.slot(stroke_key(level), SavedStroke {})  // Only `kept_stroke` needs this.

  // An unsaved stroke is the latest only until another page saves one.
  pub live dots = if @unsaved.get(level.id) is some(held) and held.instead_of == @slot.value {
    held.dots
  } else {
    @slot.value.dots
  }
}

// The same, for a puzzle that's being played, and so has new strokes to save.
pub helper kept_stroke(level: Level) {
  live latest = latest_stroke(level)
  live writer = writer_for(@latest.slot, stroke_key(level), SavedStroke {})

  pub live dots = @latest.dots

  pub fn read_again() { @latest.slot.read_again() }

  pub fn save(stroke: Stroke) {
    had_failed = @writer.has_failed
    @writer.write(SavedStroke { dots: stroke.pairs() })
    if @writer.has_failed {
      @unsaved[level.id] = Unsaved { dots: stroke.pairs(), instead_of: @latest.slot.value }

      // A notice at each step could never be dismissed, but this may be the only copy of an answer.
      if not had_failed or stroke.is_solved() { notice.say_unsaved() }
    } else {
      _ = @unsaved.swap_remove(level.id)
    }
  }
}
