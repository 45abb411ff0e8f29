// How answers and strokes are written to the browser's storage.
import json { Json }
import storage

// Saves under the key that `slot` reads, so that `slot` holds only what has really been saved.
//
// A slot whose own save has failed keeps the value that it couldn't save, and stops following
// storage. So `slot` is only ever read, and the key is opened a second time here, only to write.
pub helper writer_for<T: Json + Copy + Owned>(slot: storage.slot<T>, key: Str, default: T) {
  live second_slot = storage.slot(key, default, shows_notice: false)

  pub live has_failed = @second_slot.has_failed  // Whether the latest write failed.

  pub fn write(value: T) {
    @second_slot.set(value)
    slot.read_again()
  }
}
