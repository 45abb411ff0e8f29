// Each puzzle's latest stroke, which is kept in the browser.
import json { Json }
import storage
import ./notice
import ./rules/plates { Plate }
import ./rules/stroke { Stroke }

pub data SavedStroke { dots: List<(Int, Int)> = [] }
SavedStroke is Json

pub fn stroke_key(plate: Plate) -> Text { "stroke/{plate.id}" }

// A stroke that there was no room for, and the saved one that it should have replaced.
data Unsaved { dots: List<(Int, Int)>, instead_of: SavedStroke }

var unsaved = Map<Text, Unsaved>()

// An unsaved stroke is the latest only until another page saves one.
pub fn latest_dots(plate: Plate, saved: SavedStroke) -> List<(Int, Int)> {
  if @unsaved.get(plate.id) is some(held) and held.instead_of == saved {
    held.dots
  } else {
    saved.dots
  }
}

pub helper kept_stroke(plate: Plate) {
  // A slot that has failed to save no longer follows storage, so another one does the reading.
  live writer = storage.slot(stroke_key(plate), SavedStroke {}, shows_notice: false)
  live reader = storage.slot(stroke_key(plate), SavedStroke {})

  pub live dots = latest_dots(plate, @reader.value)

  pub fn read_again() { @reader.read_again() }

  pub fn save(stroke: Stroke) {
    had_failed = @writer.has_failed
    @writer.set(SavedStroke { dots: stroke.pairs() })
    if @writer.has_failed {
      read_again()
      @unsaved[plate.id] = Unsaved { dots: stroke.pairs(), instead_of: @reader.value }

      // A notice at each step could never be dismissed, but this may be the only copy of an answer.
      if not had_failed or stroke.is_solved() { notice.say_unsaved() }
    } else {
      _ = @unsaved.swap_remove(plate.id)
    }
  }
}
