import test_tabs { BrowserTab, css }
import ../helpers {
  Gauges, Input, chosen_in, color_at, drag, gauges, holds, is_blue, is_paused, is_teaching, ledger,
  let_pass, lift, look, move_to, open_page, pick, picture, put_down, slide, window_of,
}

with test_tabs

test "a paused wash doesn't dry, though the controls work, and it goes on when it's resumed" {
  set_time_limit(12m)
  tab = open_page()
  tab.click("Mask")
  drag(tab, (100, 300), (200, 300))
  tab.click("Brush")
  drag(tab, (100, 100), (250, 100))
  tab.click("Pause")
  tab.click("Hair dryer")
  move_to(tab, 150, 300)
  wetness = gauges(tab).shares
  expect tab.texts(css("#spot b")) == ["masking fluid"]

  tab.click("Peel mask")
  tab.click("Viridian")
  let_pass(tab, 5s)
  expect gauges(tab).shares == wetness and tab.texts(css("#spot b")) == ["dry paper"]
  expect ledger(tab).brush == "0.422 mg" and ledger(tab).tissue != "0.000 mg"

  tab.click("Pause")
  let_pass(tab, 2s)
  expect gauges(tab).shares != wetness
}

test "only Pause, a tool on the sheet, a new sheet or a lesson resumes" {
  set_time_limit(12m)
  tab = open_page()
  tab.press("p")
  for label in ["Peel mask", "Spatter", "Viridian", "Dip for each stroke", "Hair dryer"] {
    tab.click(label)
  }

  for key in ["t", "w", "h", "d", "left", "b"] { tab.press_in(css("#sheet"), key) }
  drag(tab, (100, 418), (500, 418))
  tab.lose_gpu(missing_for: 1s)
  let_pass(tab, 2500ms)
  expect is_paused(tab)

  for input in Input.all {
    put_down(tab, input)
    lift(tab, input)
    expect (input, is_paused(tab)) == (input, false)
    tab.press("p")
  }

  pick(tab, "Lessons", "Four drops")
  tab.click("Keep painting")
  expect is_paused(tab)
  pick(tab, "Lessons", "Four drops")
  tab.click("Replace it")
  expect not is_paused(tab)
  tab.press("p")
  pick(tab, "New sheet", "Scrap, under a lens")
  expect not is_paused(tab)
}

test "a brush that's dragged on from the board resumes, and paints from the tape inward" {
  set_time_limit(12m)
  tab = open_page()
  tab.press("p")
  drag(tab, (-25, 200), (300, 200))
  look(tab)
  expect not is_paused(tab) and is_blue(color_at(tab, 20, 202))
}

test "pausing ends a stroke, and the held tool neither marks nor resumes" {
  set_time_limit(12m)
  tab = open_page()
  for input in Input.all {
    put_down(tab, input)
    let_pass(tab, 200ms)
    tab.press("p")
    painted = ledger(tab)
    slide(tab, input, css("#sheet"))
    expect (input, ledger(tab), is_paused(tab)) == (input, painted, true)

    tab.press("p")
    slide(tab, input, css("#sheet"))
    expect (input, ledger(tab)) == (input, painted)
    lift(tab, input)
  }
}

fn gauges_two_seconds_on(tab: BrowserTab) -> Gauges {
  let_pass(tab, 2s)
  expect tab.texts(css("#recipe")) == ["Burnt sienna: grainy, lifts"]
  tab.press("p")
  gauges(tab)
}

test "a lesson that's paused in mid-stroke stands still, and then goes on as if it never had" {
  set_time_limit(12m)
  tab = open_page(address: "/?paper=scrap&lesson=timing")
  let_pass(tab, 600ms)
  tab.press("p")
  (caption, seen) = (tab.texts(css(".caption")), picture(tab))
  let_pass(tab, 10s)
  expect tab.texts(css(".caption")) == caption and picture(tab) == seen
  expect is_teaching(tab) and chosen_in(tab, "Lessons") == ["Four drops"]
  tab.press("p")
  resumed = gauges_two_seconds_on(tab)

  other = open_page(address: "/?paper=scrap&lesson=timing")
  let_pass(other, 600ms)
  expect gauges_two_seconds_on(other) == resumed
}

test "typing a letter to find a menu's item doesn't pause" {
  tab = test_tabs.open_tab("/")
  tab.click("Lessons")
  tab.press("p")
  tab.press("escape")
  expect not is_paused(tab)
}

test "the sheet, the clock, the four buttons and both switches are in view together" {
  set_time_limit(12m)
  tab = open_page()
  tab.press("k")
  for (width, height) in [(1360, 800), (390, 800), (360, 640), (800, 390), (667, 375)] {
    tab.resize(width, height)
    boxes = tab.bounding_boxes(css("#sheet, #clock, .timing button, .timing label"))
    expect boxes.size == 8 and boxes.all(box => holds(window_of(width, height), box))
    expect boxes.all(box => boxes.count(other => other.overlaps(box)) == 1)
    expect not tab.overflows_horizontally(css("html"))
  }
}

test "on a laptop the controls for timing take just one row from the sheet" {
  set_time_limit(12m)
  tab = open_page()
  tab.press("k")
  for width in [1024, 1100, 1225, 1360] {
    tab.resize(width, 700)
    bar = tab.bounding_box(css(".timing"))
    boxes = tab.bounding_boxes(css(".timing :is(button, label, .clock, .muted)"))
    expect (width, bar.height) == (width, 45.0) and boxes.all(box => holds(bar, box))
    expect boxes.all(box => boxes.count(other => other.overlaps(box)) == 1)
  }
}
