import test_tabs { BrowserTab, css }
import ../helpers {
  clock, gauges, is_paused, is_teaching, ledger, let_pass, make_the_rose_stroke, middle_of, move_to,
  open_page, pick, picture, press_at, set_four_aside,
}

with test_tabs

test "a double click on Keep painting changes nothing, and a click a second later paints" {
  set_time_limit(12m)
  tab = open_page(width: 1360, height: 800)
  make_the_rose_stroke(tab)
  before = (gauges(tab), picture(tab))
  pick(tab, "New sheet", "Full sheet")
  place = middle_of(tab.bounding_box("Keep painting"))
  tab.double_click("Keep painting")
  expect gauges(tab) == before.0 and is_paused(tab)
  move_to(tab, 625, 200)
  expect picture(tab) == before.1

  let_pass(tab, 460ms)
  press_at(tab, place)
  expect gauges(tab) != before.0 and not is_paused(tab)
}

fn label_of(tab: BrowserTab, number: Int) -> Text? {
  tab.press("c")
  labels = tab.texts(css(".comparison .label"))
  tab.click("Close")
  labels.first_where(label => label.starts_with("Try {number}"))
}

test "a double click on Carry on, Cancel or Discard it leaves the try untouched" {
  set_time_limit(12m)
  tab = open_page(width: 1360, height: 800)
  make_the_rose_stroke(tab)
  set_four_aside(tab)
  as_kept = gauges(tab)

  tab.press("c")
  tab.double_click("Carry on with Try 2")
  expect gauges(tab) == as_kept and is_paused(tab) and clock(tab) == "Try 2 0.0 s"
  expect label_of(tab, 2) == "Try 2: not touched"

  tab.press("g")
  tab.double_click("Cancel")
  expect gauges(tab) == as_kept and is_paused(tab) and clock(tab) == "Try 2 0.0 s"

  tab.press("g")
  tab.double_click("Discard it")
  expect gauges(tab) == as_kept and is_paused(tab) and clock(tab) == "Try 6 0.0 s"
  expect label_of(tab, 6) == "Try 6: not touched"
}

// A finger doesn't come down twice on quite the same spot.
fn press_twice(tab: BrowserTab, place: (F64, F64), by_finger: Bool) {
  press_at(tab, place, by_finger: by_finger)
  let_pass(tab, 140ms)
  press_at(tab, (place.0 + if by_finger { 6 } else { 0 }, place.1), by_finger: by_finger)
}

test "on a phone, a double click or tap in a menu leaves the new sheet alone" {
  set_time_limit(12m)
  by_finger = each(false, true)
  tab = open_page(width: 390, height: 800)
  for (menu, item) in [("Lessons", "Jellyfish"), ("New sheet", "Scrap, under a lens")] {
    tab.click(menu)
    if by_finger {
      press_twice(tab, middle_of(tab.bounding_box(item)), true)
    } else {
      tab.double_click(item)
    }

    let_pass(tab, 400ms)
    expect is_teaching(tab) == (menu == "Lessons")
    if menu == "New sheet" {
      expect gauges(tab)[5] == "100%" and ledger(tab)[1] == "0.000 mg"
    }

    pick(tab, "Lessons", "Four drops")
    expect tab.count(css("dialog")) == 0
  }
}
