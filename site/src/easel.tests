import test_tabs { BrowserTab, css }
import ./helpers { color_at, drag, is_pink, let_pass, look, open_page }

with test_tabs

fn watch_a_stroke_of_phthalo(tab: BrowserTab) {
  tab.click("Lessons")
  tab.click("Four drops")
  let_pass(tab, 600ms)
  expect tab.texts(css("#recipe")) == ["Phthalo blue: smooth, stains"]
}

test "someone who doesn't dip for each stroke still gets their own paint back from the teacher" {
  set_time_limit(12m)
  tab = open_page()
  tab.click("Permanent rose")
  tab.click("Dip for each stroke")
  watch_a_stroke_of_phthalo(tab)
  drag(tab, (100, 300), (300, 300))
  look(tab)
  expect tab.texts(css("#recipe")) == ["Permanent rose: smooth, stains"]
  expect is_pink(color_at(tab, 200, 300))
}
