import test_tabs { css, open_tab }

with test_tabs

const pad = css(".tilt svg")

test "a right click leaves the board level" {
  tab = open_tab("/")
  tab.point_at(pad, 45, 0)
  tab.right_click(pad)
  expect tab.texts(css("#tilt")) == ["Level"]
}
