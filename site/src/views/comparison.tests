import test_tabs { BrowserTab, TestColor, css }
import ../helpers {
  Input, balance, clock, drag, gauges, holds, is_blue, is_paused, is_pink, is_white, labels, ledger,
  let_pass, lift, look, move_to, open_page, paint_box, picture, put_down, read_comparison,
  run_until, set_four_aside, slide, spot, window_of,
}

with test_tabs

// `place` counts the pictures from 1, and x and y are in points.
fn color_in(tab: BrowserTab, place: Int, x: F64, y: F64) -> TestColor {
  canvas = css(".comparison li:nth-of-type({place}) canvas")
  scale = tab.bounding_box(canvas).width / 600
  tab.color_at(canvas, x * scale, y * scale)
}

fn paleness_at_the_drop(tab: BrowserTab, place: Int) -> Int {
  List.filled_by(9, k => color_in(tab, place, F64(294 + k % 3 * 6), F64(194 + k / 3 * 6)).g).sum()
    / 9
}

test "the same drop is compared on wet, damp and nearly dry paper" {
  set_time_limit(20m)
  tab = open_page()
  tab.click("Mop")
  tab.click("Phthalo blue")
  for y in 120..=280 by 40 {
    move_to(tab, 180, F64(y))
    tab.pointer_down()
    for x in 180..=420 by 40 {
      move_to(tab, F64(x), F64(y))
      let_pass(tab, 70ms)
    }

    tab.pointer_up()
  }

  let_pass(tab, 70ms)
  tab.click("Round")
  for key in ["w", "k"] { tab.press(key) }
  move_to(tab, 300, 200)
  for (time, key) in [("4.0 s", "g"), ("20.0 s", "g"), ("35.0 s", "c")] {
    run_until(tab, time)
    tab.pointer_down()
    let_pass(tab, 333ms)
    tab.pointer_up()
    let_pass(tab, 6s)
    tab.press(key)
  }

  look(tab)
  expect labels(tab)[..2] == [
    "Try 1: touched at 4.0 s, on wet paper still wet",
    "Try 2: touched at 20.0 s, on damp paper still wet",
  ]
  expect tab.texts(css(".comparison .label"))[2] == "Try 3: touched at 35.0 s, on nearly dry paper"
  [wet, damp, nearly_dry] =
    List.filled_by(3, k => paleness_at_the_drop(tab, k + 1)) else panic("not three")
  expect damp > max(wet, nearly_dry) + 20
}

test "the README's first exercise goes as it says" {
  set_time_limit(20m)
  tab = open_page(width: 1360, height: 800)
  for label in ["Mop", "Phthalo blue"] { tab.click(label) }
  for y in 120..=280 by 40 { drag(tab, (180, F64(y)), (420, F64(y))) }
  tab.click("Round")
  for key in ["w", "k"] { tab.press(key) }
  expect clock(tab) == "Try 1 0.0 s"

  for (paper, key) in [("wet paper", "g"), ("damp paper", "c")] {
    move_to(tab, 300, 200)
    expect test_tabs.becomes_true(25s, () => spot(tab) == paper)
    put_down(tab, :mouse)
    lift(tab, :mouse)
    let_pass(tab, 5s)
    tab.press(key)
  }

  look(tab)
  expect labels(tab) == [
    "Try 1: touched at 0.7 s, on wet paper still wet",
    "Try 2: touched at 17.3 s, on damp paper still wet",
  ]
  expect paleness_at_the_drop(tab, 2) > paleness_at_the_drop(tab, 1) + 20
}

test "carrying on brings a try back as it was left, with its clock and paint box" {
  set_time_limit(12m)
  tab = open_page()
  drag(tab, (200, 200), (260, 200))
  tab.press("k")
  for label in ["Viridian", "Mix", "Hair dryer"] { tab.click(label) }
  run_until(tab, "0.4 s")
  tab.press("p")
  left = (gauges(tab), picture(tab), paint_box(tab), clock(tab))

  tab.press("g")
  tab.press("p")
  let_pass(tab, 2s)
  tab.press("p")
  other = (gauges(tab), picture(tab), paint_box(tab), clock(tab))
  tab.click("Compare")
  expect labels(tab) == ["Try 1: not touched still wet", "Try 2: not touched still wet"]

  tab.press_in("Carry on with Try 1", "enter")
  expect tab.count(css("dialog")) == 0 and is_paused(tab) and tab.is_focused("Compare")
  expect (gauges(tab), picture(tab), paint_box(tab), clock(tab)) == left
  expect tab.texts(css("#recipe")) == ["Viridian: grainy, lifts"]
  expect balance(tab) == "Of 0.844 mg from the pans, none is lost."

  tab.click("Compare")
  tab.click("Carry on with Try 2")
  expect (gauges(tab), picture(tab), paint_box(tab), clock(tab)) == other
}

// The numbers of the tries that are set aside.
fn set_aside(tab: BrowserTab) -> Text {
  read_comparison(tab, cards: "li:has(button)").map(label => "{label[4..5]}").join(" ")
}

test "four tries can be set aside, and none goes without a yes" {
  set_time_limit(12m)
  tab = open_page()
  set_four_aside(tab)
  expect set_aside(tab) == "1 2 3 4" and clock(tab) == "Try 5 0.0 s"

  tab.click("Go back")
  expect tab.is_visible("Discard Try 1?")
  tab.press("escape")
  expect set_aside(tab) == "1 2 3 4" and clock(tab) == "Try 5 0.0 s"
  tab.click("Go back")
  tab.click("Discard it")
  expect set_aside(tab) == "2 3 4 5"

  tab.click("Compare")
  tab.click("Carry on with Try 3")
  expect set_aside(tab) == "2 4 5 6"
  expect read_comparison(tab) == [2, 3, 4, 5, 6].map(number => "Try {number}: not touched")

  tab.click("Compare")
  tab.press_in("Discard Try 4", "enter")
  tab.press("escape")
  tab.press("g")
  expect set_aside(tab) == "2 3 5 6" and clock(tab) == "Try 7 0.0 s"

  run_until(tab, "0.2 s")
  tab.press("k")
  tab.click("Cancel")
  expect set_aside(tab) == "2 3 5 6"
  tab.press("k")
  tab.click("Discard them")
  expect read_comparison(tab) == ["Try 1: not touched"] and clock(tab) == "Try 1 0.0 s"
  tab.press("k")
  expect tab.count(css("dialog")) == 0
}

test "a double click discards one try" {
  set_time_limit(12m)
  tab = open_page(width: 1360, height: 800)
  set_four_aside(tab)
  tab.press("c")
  tab.double_click("Discard Try 2")
  tab.press("escape")
  expect set_aside(tab) == "1 3 4"
}

test "a label has the paused time of the first touch, and a held tool doesn't touch the next try" {
  set_time_limit(12m)
  tab = open_page()
  drag(tab, (200, 200), (400, 200))
  tab.press("k")
  run_until(tab, "5.0 s")
  for label in ["Pause", "Mop", "Viridian"] { tab.click(label) }
  for x in 100..=300 by 100 { move_to(tab, F64(x), 300) }
  let_pass(tab, 1s)
  expect clock(tab) == "Try 1 5.0 s"

  put_down(tab, :mouse)
  let_pass(tab, 140ms)
  expect clock(tab) == "Try 1 5.1 s"
  lift(tab, :mouse)
  drag(tab, (100, 100), (200, 100))
  put_down(tab, :mouse)
  let_pass(tab, 140ms)
  tab.press("g")
  slide(tab, :mouse, css("#sheet"))
  let_pass(tab, 400ms)
  lift(tab, :mouse)
  expect read_comparison(tab)
    == ["Try 1: touched at 5.0 s, on moist paper still wet", "Try 2: not touched still wet"]
}

test "while the tries are compared, time stands still and nothing reaches the sheet" {
  set_time_limit(12m)
  tab = open_page()
  tab.press("k")
  tab.click("Spatter")
  for input in Input.all {
    put_down(tab, input)
    let_pass(tab, 200ms)
    tab.press("c")
    before = (gauges(tab), paint_box(tab), clock(tab), labels(tab))
    slide(tab, input, css("dialog"))
    for key in ["b", "t", "w", "h", "d", "k", "g", "c", "p"] { tab.press(key) }
    let_pass(tab, if input == :mouse { 10s } else { 1s })
    expect (gauges(tab), paint_box(tab), clock(tab), labels(tab)) == before
    expect not is_paused(tab) and not tab.is_checked("Show it on the sheet")

    tab.press("escape")
    expect clock(tab) == before.2
    slide(tab, input, css("#sheet"))
    expect (input, ledger(tab)) == (input, before.0.ledger) and clock(tab) != before.2
    lift(tab, input)
  }
}

test "each picture is of its own try, and isn't tinted by the map" {
  set_time_limit(12m)
  tab = open_page()
  tab.click("Mask")
  drag(tab, (100, 300), (200, 300))
  for key in ["b", "d", "k"] { tab.press(key) }
  tab.click("Permanent rose")
  drag(tab, (100, 100), (250, 100))
  tab.press("g")
  drag(tab, (150, 300), (150, 200))
  tab.press("g")
  tab.click("Mask")
  drag(tab, (300, 5), (300, 5))
  tab.press("c")
  look(tab)
  expect labels(tab) == [
    "Try 1: touched at 0.0 s, on dry paper still wet",
    "Try 2: touched at 0.0 s, on masking fluid still wet",
    "Try 3: touched at 0.0 s, off the paper",
  ]
  expect is_pink(color_in(tab, 1, 180, 102)) and is_white(color_in(tab, 1, 152, 240))
  expect is_white(color_in(tab, 2, 180, 102)) and is_blue(color_in(tab, 2, 152, 240))
  expect is_white(color_in(tab, 3, 180, 102)) and is_white(color_in(tab, 3, 152, 240))
}

test "a lost GPU closes the comparison, and takes the tries" {
  set_time_limit(12m)
  tab = open_page()
  for key in ["k", "g", "c"] { tab.press(key) }
  look(tab)
  tab.lose_gpu(missing_for: 1s)
  let_pass(tab, 200ms)
  expect tab.count(css("dialog")) == 0 and tab.is_disabled("Go back")
  for key in ["k", "g", "c"] { tab.press(key) }
  let_pass(tab, 2500ms)
  expect tab.has_text(css(".caption"), "Your painting and its tries were lost")
  expect tab.is_disabled("Go back") and clock(tab) == ""

  for key in ["k", "g", "c"] { tab.press(key) }
  look(tab)
  expect is_white(color_in(tab, 2, 300, 200))
}

test "five full sheets are each 300 pixels wide, and fit a laptop's window and a phone's width" {
  set_time_limit(12m)
  tab = open_page(width: 1360, height: 800, address: "/?lesson=none")
  tab.press("k")
  for _ in 0..5 {
    put_down(tab, :mouse)
    let_pass(tab, 70ms)
    lift(tab, :mouse)
    if clock(tab) < "Try 5" { tab.press("g") }
  }

  tab.press("c")
  look(tab)
  expect labels(tab).size == 5 and labels(tab).all(label => label.ends_with("dry paper still wet"))
  for place in 1..=5 { expect is_blue(color_in(tab, place, 301, 202)) }

  pictures = tab.bounding_boxes(css(".comparison canvas"))
  expect pictures.all(box => box.width >= 300)
    and pictures.sorted_by(box => (box.y, box.x)) == pictures
  frame = tab.bounding_box(css("dialog"))
  expect holds(window_of(1360, 800), frame)
  expect tab.bounding_boxes(css(".comparison :is(header, li)")).all(box => holds(frame, box))

  tab.resize(390, 800)
  expect tab.bounding_boxes(css(".comparison canvas"))
    .all(box => box.width >= 300 and box.x >= 0 and box.x + box.width <= 390)
  expect not tab.overflows_horizontally(css("html, dialog"))
}
