import test_tabs { open_tab }
import ./hands { press_all }

type FakeSpeaker { allows_sound: Bool }

FakeSpeaker is Speaker {
  fn is_allowed(self) -> Bool { @allows_sound }
  fn play(self, _frequency: F64, _delay: F64) {}
}

test "the sound stays off after a reload" with test_tabs {
  tab = open_tab("/")
  tab.click("Turn the sound off")
  tab.reload()
  tab.click("Turn the sound on")
  expect tab.is_visible("Turn the sound off")
}

test "a step under a slab rings a note and its twin"
    with test_tabs, Speaker = FakeSpeaker { allows_sound: true } {
  tab = open_tab("/")
  press_all(tab, "space right")
  expect Speaker.play.calls.size == 2
  tab.click("Turn the sound off")
  tab.press("right")
  expect Speaker.play.calls.size == 2
}

test "notes that the browser won't play yet aren't stored up"
    with test_tabs, Speaker = FakeSpeaker { allows_sound: false } {
  press_all(open_tab("/"), "space right right right")
  expect Speaker.play.calls.size == 0
}

test "a stroke that comes back after a reload rings nothing"
    with test_tabs, Speaker = FakeSpeaker { allows_sound: true } {
  tab = open_tab("/")
  press_all(tab, "space right")
  tab.reload()
  expect Speaker.play.calls.size == 2
}
