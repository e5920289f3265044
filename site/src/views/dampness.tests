import test_tabs { css }
import ../helpers { holds, open_page }

test "the key's words are shown in full, on a laptop and a phone" with test_tabs {
  set_time_limit(12m)
  tab = open_page()
  expect tab.texts(css("#stages .muted")) == [
    "runs if it's tilted",
    "color melts in",
    "soft edges hold",
    "a fresh wash will bloom",
    "it may still bloom",
    "edges are crisp",
  ]

  for (width, height) in [(1360, 800), (1100, 620), (390, 800), (360, 640)] {
    tab.resize(width, height)
    key = tab.bounding_box(css("#stages"))
    parts = tab.bounding_boxes(css("#stages li > *"))
    expect parts.all(box => holds(key, box) and parts.count(other => other.overlaps(box)) == 1)
    expect not tab.overflows_horizontally(css("html, aside, #stages li, #stages span"))
  }
}
