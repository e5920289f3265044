import test_tabs { css, open_tab }

with test_tabs

const pad = css(".tilt svg")

test "a right click leaves the board level" {
  tab = open_tab("/")
  tab.point_at(pad, 45, 0)
  tab.right_click(pad)
  expect tab.texts(css("#tilt")) == ["Level"]
}

type Stray = right_click | second_finger

test "the bead follows the pointer that took it, and no other" {
  tab = open_tab("/")
  tab.finger_down(pad, 20, 0)
  match each(Stray.all) {
    :right_click => {
      tab.point_at(pad, 0, 45)
      tab.right_click(pad)
    }
    :second_finger => {
      tab.finger_down(pad, 0, 45, finger: 2)
      tab.finger_up(finger: 2)
    }
  }

  expect tab.texts(css("#tilt")) == ["Tilt 20°"]
  tab.finger_move(pad, 30, 0)
  expect tab.texts(css("#tilt")) == ["Tilt 30°"]
  tab.finger_up()
  tab.point_at(pad, 0, 45)
  expect tab.texts(css("#tilt")) == ["Tilt 30°"]
}

test "the arrow keys level a board that was left between their steps" {
  tab = open_tab("/")
  tab.point_at(pad, 15, 15)
  tab.pointer_down()
  tab.pointer_up()
  tab.press_in(pad, "left")
  tab.press_in(pad, "up")
  expect tab.texts(css("#tilt")) == ["Level"]
}
