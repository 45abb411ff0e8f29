import test_tabs { open_tab }
import ./hands { press_all }

type FakeSpeaker { allows_sound: Bool }

FakeSpeaker is Speaker {
  fn is_allowed(self) -> Bool { @allows_sound }
  fn play(self, _frequency: F64, _delay: F64) {}
}

test "the sound stays off after a reload" with test_tabs {
  tab = open_tab("/")
  tab.click("Turn the sound off")
  tab.reload()
  tab.click("Turn the sound on")
  expect tab.is_visible("Turn the sound off")
}

test "a step under a slab rings a note and its twin"
    with test_tabs, Speaker = FakeSpeaker { allows_sound: true } {
  tab = open_tab("/")
  press_all(tab, "space right")
  expect Speaker.play.calls.size == 2
  tab.click("Turn the sound off")
  tab.press("right")
  expect Speaker.play.calls.size == 2
}

test "notes that the browser won't play yet aren't stored up"
    with test_tabs, Speaker = FakeSpeaker { allows_sound: false } {
  press_all(open_tab("/"), "space right right right")
  expect Speaker.play.calls.size == 0
}

test "a stroke that comes back after a reload rings nothing"
    with test_tabs, Speaker = FakeSpeaker { allows_sound: true } {
  tab = open_tab("/")
  press_all(tab, "space right")
  tab.reload()
  expect Speaker.play.calls.size == 2
}

// The notes that have been played, to the nearest hertz.
fn notes() -> List<F64> uses Speaker { Speaker.play.calls.map(call => call.args.frequency.round()) }

test "a step, solving and lifting each ring their own notes, and lowering rings none"
    with test_tabs, Speaker = FakeSpeaker { allows_sound: true } {
  tab = open_tab("/?plate=two-crystals")
  press_all(tab, "space down")
  expect notes() == [740.0, 1318.0]
  press_all(tab, "down right right right right down down down")
  before = notes().size
  tab.press("down")
  expect notes()[before..] == [330.0, 415.0, 494.0, 659.0, 831.0, 988.0, 1318.0]
  tab.click("Lift the slabs")
  expect notes()[before + 7..] == [1661.0, 1318.0, 988.0, 831.0, 659.0]
  tab.click("Lower the slabs")
  expect notes().size == before + 12
}
