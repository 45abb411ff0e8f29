import test_tabs { css, open_tab, role }
import ./hands { draw, gauges, hold, point, press_all, solve_first_plate, status, stroke_path }

with test_tabs

test "a plate can be solved and lifted from the keyboard alone" {
  tab = open_tab("/")
  press_all(tab, "up")
  expect tab.count(css(".aim[cx='0'][cy='0']")) == 1
  press_all(tab, "right space right right c down z left left left up up up right")
  expect gauges(tab) == ["0 of 12 drops", "21 of 21 steps"]
  press_all(tab, "left ctrl+z enter")
  expect gauges(tab)[1] == "21 of 21 steps" and tab.count(css(".scrawl")) == 1
}

test "the keys in README.md's example solve the first plate" {
  tab = open_tab("/?plate=seeing-double")
  press_all(tab, "space right right right c down z left left left up up up")
  expect status(tab) == "The figure is whole: 21 steps from 12 drops of ink."
}

test "Space picks up a pen that hasn't drawn, and otherwise switches ends" {
  tab = open_tab("/")
  press_all(tab, "space space down space e space q")
  expect stroke_path(tab) == "M40 0L0 40L-40 0"
}

test "Space switches ends just once while it's held, and that's one move to undo" {
  tab = open_tab("/")
  press_all(tab, "space right right")
  tab.key_down("space")
  for _ in 0..3 { tab.key_repeat("space") }
  tab.key_up("space")
  tab.press("down")
  expect stroke_path(tab) == "M80 0L40 0L0 0L0 40"
  expect gauges(tab) == ["9 of 12 drops", "6 of 21 steps"]
  press_all(tab, "ctrl+z ctrl+z")
  expect stroke_path(tab) == "M0 0L40 0L80 0"
  expect tab.attribute(css(".nib"), "style") == "translate: 80px;"
}

test "neither the aim nor the pen can leave the page" {
  tab = open_tab("/")
  press_all(tab, "up up up up space up right")
  expect stroke_path(tab) == "M0 -40L40 -40"
}

test "stepping back rubs out, and the buttons have keys" {
  tab = open_tab("/")
  press_all(tab, "space right right left")
  expect stroke_path(tab) == "M0 0L40 0"
  press_all(tab, "ctrl+z")
  expect stroke_path(tab) == "M0 0L40 0L80 0"
  press_all(tab, "r h")
  expect gauges(tab)[0] == "12 of 12 drops" and tab.count(css(".pencil")) == 1
}

test "undoing in the middle of a drag ends that drag" {
  tab = open_tab("/")
  hold(tab, [(0, 0), (2, 0)])
  tab.press("ctrl+z")
  point(tab, 3, 0)
  point(tab, 4, 1)
  tab.pointer_up()
  expect gauges(tab)[0] == "12 of 12 drops" and tab.is_disabled("Undo")
}

test "keys don't draw behind the help" {
  tab = open_tab("/")
  press_all(tab, "space right")
  tab.click("How to play")
  expect tab.count(role(:dialog)) == 1
  press_all(tab, "right escape")
  expect tab.count(role(:dialog)) == 0 and stroke_path(tab) == "M0 0L40 0"
}

test "a step can't be inked twice" {
  tab = open_tab("/")
  press_all(tab, "space right z up right")
  expect status(tab) == "That step has ink on it already." and gauges(tab)[0] == "9 of 12 drops"
}

test "keys still work after a button has disabled or removed itself" {
  tab = open_tab("/")
  draw(tab, [(0, 0), (1, 0)])
  tab.click("Start over")
  press_all(tab, "ctrl+z")
  expect stroke_path(tab) == "M0 0L40 0"
  tab.click("Undo")
  press_all(tab, "h")
  expect tab.count(css(".pencil")) == 1
  solve_first_plate(tab)
  tab.click("Draw again")
  expect tab.is_focused(css("#board"))
  press_all(tab, "space down")
  expect stroke_path(tab) == "M0 0L0 40"
}

test "the keys that the help lists work once it's closed" {
  tab = open_tab("/")
  tab.click("How to play")
  tab.click("Back to the page")
  press_all(tab, "space right")
  expect stroke_path(tab) == "M0 0L40 0"
}

type Detour = help | sound | undo | rub_out_strays | start_over | background

test "a player can go straight back to the keys, whatever else they've used" {
  set_time_limit(3m)
  tab = open_tab("/")
  tab.press("space")
  match each(Detour.help, :sound, :undo, :rub_out_strays, :start_over, :background) {
    :help => {
      tab.press("r")
      tab.press_in("How to play", "enter")
      tab.press("escape")
    }
    :sound => {
      tab.press("r")
      tab.click("Turn the sound off")
    }
    :undo => tab.press_in("Undo", "enter")
    :rub_out_strays => {
      tab.press("c")
      tab.click("Rub out strays")
    }
    :start_over => tab.click("Start over")
    :background => {
      tab.press("r")
      tab.click(css(".story"))
    }
  }

  press_all(tab, each("space right", "up space right"))
  expect stroke_path(tab) == "M0 0L40 0"
}

test "Space still presses a button that has the focus, and leaves the pen alone" {
  tab = open_tab("/")
  tab.press_in("Hint", "space")
  expect tab.count(css(".pencil")) == 1 and tab.count(css(".nib")) == 0
}

test "on a screen with no board, the help gives the focus back to its button" {
  tab = open_tab("/?show=cabinet")
  tab.press_in("How to play", "enter")
  tab.press("escape")
  expect tab.is_focused("How to play")
}

test "a plate that has been left takes no more keys" {
  tab = open_tab("/")
  tab.click("Cut your own")
  press_all(tab, "r space h")
  expect tab.value("Name or initials") == "r h"
}
