import test_tabs { css, open_tab, wait }
import ./helpers { color_at, drag, is_blue, is_white, let_pass, look, open_page }

with test_tabs

test "a browser with no GPU is told so" {
  expect open_tab("/").is_visible("This page needs WebGPU.")
}

test "a white sheet is taped to a wooden board on a dark desk" {
  set_time_limit(3m)
  tab = open_page()
  look(tab)
  (tape, wood, desk) = (color_at(tab, 300, 5), color_at(tab, 300, -15), color_at(tab, 300, -29))
  expect is_white(color_at(tab, 300, 13)) and is_white(color_at(tab, 587, 387))
  expect tape.r > 220 and 170 < tape.b < 215
  expect wood.r > wood.b + 60 and wood.b < 140
  expect desk.r < 70 and desk.b > desk.r
}

test "a stroke leaves blue where it was made, and nowhere else" {
  set_time_limit(3m)
  tab = open_page()
  drag(tab, (100, 100), (250, 100))
  let_pass(tab, 1s)
  look(tab)
  expect is_blue(color_at(tab, 110, 100)) and is_blue(color_at(tab, 240, 100))
  expect is_white(color_at(tab, 180, 125)) and is_white(color_at(tab, 280, 100))
}

test "the teacher paints and explains, until the person touches the sheet" {
  set_time_limit(3m)
  tab = open_page(address: "/?paper=scrap&lesson=timing")
  let_pass(tab, 2s)
  expect tab.has_text(css(".caption"), "Three washes")

  drag(tab, (300, 380), (320, 380))
  let_pass(tab, 3s)
  look(tab)
  expect not tab.has_text(css("body"), "Three washes")
  expect is_blue(color_at(tab, 300, 65)) and is_white(color_at(tab, 300, 300))
}
