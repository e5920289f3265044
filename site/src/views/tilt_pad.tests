import test_tabs { BrowserTab, css, open_tab }
import ../helpers { make_the_rose_stroke, open_page, set_four_aside }

with test_tabs

const pad = css(".tilt svg")

test "a right click leaves the board level" {
  tab = open_tab("/")
  tab.point_at(pad, 45, 0)
  tab.right_click(pad)
  expect tab.texts(css("#tilt")) == ["Level"]
}

type Stray = right_click | second_finger

test "the bead follows the pointer that took it, and no other" {
  tab = open_tab("/")
  tab.finger_down(pad, 20, 0)
  match each(Stray.all) {
    :right_click => {
      tab.point_at(pad, 0, 45)
      tab.right_click(pad)
    }
    :second_finger => {
      tab.finger_down(pad, 0, 45, finger: 2)
      tab.finger_up(finger: 2)
    }
  }

  expect tab.texts(css("#tilt")) == ["Tilt 20°"]
  tab.finger_move(pad, 30, 0)
  expect tab.texts(css("#tilt")) == ["Tilt 30°"]
  tab.finger_up()
  tab.point_at(pad, 0, 45)
  expect tab.texts(css("#tilt")) == ["Tilt 30°"]
}

test "the arrow keys level a board that was left between their steps" {
  tab = open_tab("/")
  tab.point_at(pad, 15, 15)
  tab.pointer_down()
  tab.pointer_up()
  for key in ["left", "left", "up", "up"] { tab.press_in(pad, key) }
  expect tab.texts(css("#tilt")) == ["Level"]
}

fn bead(tab: BrowserTab, attribute: Str) -> F64 {
  tab.attribute(css(".bead"), attribute)?.to_float() else panic("The bead has no place.")
}

test "wherever the bead is left, pressing toward the middle levels the board" {
  set_time_limit(3m)
  tab = open_tab("/")
  for spot in 0..81 {
    tab.point_at(pad, F64(spot % 9 - 4) * 7.5, F64(spot / 9 - 4) * 7.5)
    tab.pointer_down()
    tab.pointer_up()
    for _ in 0..6 {
      (x, y) = (bead(tab, "cx"), bead(tab, "cy"))
      if x == 0 and y == 0 { break }
      (across, along) = (if x > 0 { "left" } else { "right" }, if y > 0 { "up" } else { "down" })
      tab.press_in(pad, if x.abs() > y.abs() { across } else { along })
    }

    expect tab.texts(css("#tilt")) == ["Level"]
  }
}

// ## Behind a dialog

test "the bead is let go when the comparison or Go back's question opens" {
  set_time_limit(12m)
  tab = open_page(width: 1360, height: 800)
  make_the_rose_stroke(tab)
  set_four_aside(tab)
  for (key, button) in [("c", "Close"), ("g", "Cancel")] {
    tab.point_at(pad, 0, 0)
    tab.pointer_down()
    tab.press(key)
    tab.point_at(button, 10, 10)
    tab.pointer_up()
    tab.click(button)
    expect (key, tab.texts(css("#tilt"))) == (key, ["Level"])

    tab.point_at(pad, 0, 0)
    tab.pointer_down()
    for pressed in [key, "escape"] { tab.press(pressed) }
    tab.point_at(pad, 30, 0)
    expect (key, tab.texts(css("#tilt"))) == (key, ["Level"])
    tab.pointer_up()
    tab.pointer_down()
    expect tab.texts(css("#tilt")) == ["Tilt 30°"]
    tab.point_at(pad, 0, 0)
    tab.pointer_up()
  }
}
