import test_tabs { BrowserTab, css }
import ../helpers { color_at, is_blue, is_white, let_pass, look, open_page }

with test_tabs

const sheet = css("#sheet")

// The tool starts in the middle of the sheet, and each press moves it ten points.
fn move(tab: BrowserTab, key: Str, presses: Int) {
  for _ in 0..presses {
    tab.press(key)
    let_pass(tab, 70ms)
  }
}

fn stroke(tab: BrowserTab, key: Str, presses: Int) {
  tab.key_down("space")
  move(tab, key, presses)
  let_pass(tab, 200ms)
  tab.key_up("space")
}

test "a stroke can be made with the keyboard alone" {
  set_time_limit(12m)
  tab = open_page()
  tab.press_in("Lessons", "tab")
  expect tab.is_focused(sheet)
  move(tab, "up", 5)
  stroke(tab, "left", 10)
  move(tab, "down", 15)
  look(tab)
  expect is_blue(color_at(tab, 295, 152)) and is_blue(color_at(tab, 205, 152))
  expect is_white(color_at(tab, 300, 190)) and is_white(color_at(tab, 200, 190))
}
