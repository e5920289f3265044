import test_tabs { BrowserTab, TestColor, css }
import ../helpers { gauges_at_once, let_pass, look, move_to, open_page, pixel_for }

with test_tabs

// A touch of the rigger that's cut short at once wets about five cells of a full sheet. A whole tap
// would wet too many to hide between the map's pixels.
fn sprinkle(tab: BrowserTab, places: [(F64, F64)]) {
  tab.click("Rigger")
  tab.press("w")
  for (x, y) in places {
    (left, top) = pixel_for(tab, x, y)
    tab.finger_down(css("#sheet"), left, top)
    tab.cancel_touch()
    let_pass(tab, 70ms)
  }

  move_to(tab, 625, 200)
  let_pass(tab, 100ms)
}

// Whether the map is plainly colored at this pixel, or at one that touches it.
fn is_tinted_near(tab: BrowserTab, canvas: Str, pixel: (F64, F64)) -> Bool {
  List
    .filled_by(9, k => (pixel.0 + F64(k % 3 - 1), pixel.1 + F64(k / 3 - 1)))
    .any(((x, y)) => is_tinted(tab.color_at(canvas, x, y)))
}

fn is_tinted(color: TestColor) -> Bool {
  max(color.r, max(color.g, color.b)) - min(color.r, min(color.g, color.b)) > 50
}

test "the map shows a speck of water that lies between the middles of its pixels" {
  set_time_limit(12m)
  tab = open_page(address: "/?lesson=none")
  sprinkle(tab, [(102.5, 102.5)])
  look(tab)
  expect gauges_at_once(tab).shares.dry == "99%"
  expect is_tinted_near(tab, css("#damp-map"), (41, 41))
}

// The small map has two pixels for every five cells, and these specks lie in each of the 25 ways
// across that pattern.
test "both maps show each speck of water and none between them, even in a small window" {
  set_time_limit(12m)
  tab = open_page(address: "/?lesson=none")
  specks = List.filled_by(25, k => (100.5 + F64(k % 5) * 51, 100.5 + F64(k / 5) * 51))
  sprinkle(tab, specks)
  tab.click("Show it on the sheet")
  tab.resize(300, 620)
  look(tab)
  for (x, y) in specks {
    for (past, is_wet) in [(0.0, true), (20.0, false)] {
      expect is_tinted_near(tab, css("#damp-map"), ((x + past) * 0.4, y * 0.4)) == is_wet
      expect is_tinted_near(tab, css("#sheet"), pixel_for(tab, x + past, y)) == is_wet
    }
  }
}
