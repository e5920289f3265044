import test_tabs { BoundingBox, BrowserTab, css }
import ../helpers {
  Gauges, Pointer, aim_at, clock, gauges, is_paused, is_teaching, ledger, let_pass,
  make_the_rose_stroke, middle_of, move_to, open_page, paint_box, pick, picture, pointers, press_at,
  read_comparison, set_four_aside, start_again, units_on,
}

with test_tabs

test "a double click on Keep painting changes nothing, and a click a second later paints" {
  set_time_limit(12m)
  tab = open_page(width: 1360, height: 800)
  make_the_rose_stroke(tab)
  before = (gauges(tab), picture(tab))
  pick(tab, "New sheet", "Full sheet")
  place = middle_of(tab.bounding_box("Keep painting"))
  tab.double_click("Keep painting")
  expect gauges(tab) == before.0 and is_paused(tab)
  move_to(tab, 625, 200)
  expect picture(tab) == before.1

  let_pass(tab, 460ms)
  press_at(tab, place)
  expect gauges(tab) != before.0 and not is_paused(tab)
}

test "a double click on Carry on, Cancel or Discard it leaves the try untouched" {
  set_time_limit(12m)
  tab = open_page(width: 1360, height: 800)
  make_the_rose_stroke(tab)
  set_four_aside(tab)
  as_kept = gauges(tab)

  tab.press("c")
  tab.double_click("Carry on with Try 2")
  expect gauges(tab) == as_kept and is_paused(tab) and clock(tab) == "Try 2 0.0 s"
  expect read_comparison(tab).has("Try 2: not touched still wet")

  tab.press("g")
  tab.double_click("Cancel")
  expect gauges(tab) == as_kept and is_paused(tab) and clock(tab) == "Try 2 0.0 s"

  tab.press("g")
  tab.double_click("Discard it")
  expect gauges(tab) == as_kept and is_paused(tab) and clock(tab) == "Try 6 0.0 s"
  expect read_comparison(tab).has("Try 6: not touched still wet")
}

// A finger doesn't come down twice on quite the same spot.
fn press_twice(tab: BrowserTab, place: (F64, F64), pointer: Pointer) {
  press_at(tab, place, pointer: pointer)
  let_pass(tab, 140ms)
  press_at(tab, (place.0 + if pointer == :finger { 6 } else { 0 }, place.1), pointer: pointer)
}

test "on a phone, a double click or tap in a menu leaves the new sheet alone" {
  set_time_limit(12m)
  pointer = each(pointers)
  tab = open_page(width: 390, height: 800)
  for (menu, item) in [("Lessons", "Jellyfish"), ("New sheet", "Scrap, under a lens")] {
    tab.click(menu)
    if pointer == :finger {
      press_twice(tab, middle_of(tab.bounding_box(item)), pointer)
    } else {
      tab.double_click(item)
    }

    let_pass(tab, 400ms)
    expect is_teaching(tab) == (menu == "Lessons")
    if menu == "New sheet" {
      expect gauges(tab).shares.dry == "100%" and ledger(tab).sheet == "0.000 mg"
    }

    pick(tab, "Lessons", "Four drops")
    expect tab.count(css("dialog")) == 0
  }
}

// ## Whatever is closed, and whatever lies behind

type Gesture = double_click | unhurried_clicks | double_tap

fn make(tab: BrowserTab, gesture: Gesture, place: (F64, F64)) {
  if gesture == :double_click {
    (target, x, y) = aim_at(tab, place)
    tab.point_at(target, x, y)
    tab.double_click(target)
    let_pass(tab, 280ms)
  } else {
    press_twice(tab, place, if gesture == :double_tap { :finger } else { :mouse })
  }
}

type Cover = new_sheet | lessons | replacing | going_back | keeping | comparison

// Leaves the page paused, with a full record of tries unless it's a menu that's open.
fn open(tab: BrowserTab, cover: Cover) {
  _ = start_again(tab)
  let_pass(tab, 100ms)
  tab.press("p")
  if cover is not (:new_sheet | :lessons) { set_four_aside(tab) }
  match cover {
    :new_sheet => tab.click("New sheet")
    :lessons => tab.click("Lessons")
    :replacing => pick(tab, "Lessons", "Four drops")
    :going_back => tab.press("g")
    :keeping => tab.press("k")
    :comparison => tab.press("c")
  }
}

const closers: List<(Cover, Text)> = [
  (:new_sheet, "Scrap, under a lens"),
  (:lessons, "Four drops"),
  (:replacing, "Keep painting"),
  (:replacing, "Replace it"),
  (:going_back, "Cancel"),
  (:going_back, "Discard it"),
  (:keeping, "Cancel"),
  (:keeping, "Discard them"),
  (:comparison, "Close"),
  (:comparison, "Carry on with Try 1"),
]

// A lesson's gauges go by how long it has played, so they're left out.
fn outcome(tab: BrowserTab) -> (Text, Bool, Bool, List<Text>, Gauges?) {
  let_pass(tab, 400ms)
  in_lesson = is_teaching(tab)
  (
    clock(tab),
    in_lesson,
    is_paused(tab),
    paint_box(tab),
    if in_lesson { none } else { gauges(tab) },
  )
}

test "a double press on anything that closes a menu or a dialog does what a single one does" {
  set_time_limit(20m)
  (width, gesture) = each((390, Gesture.double_tap), (1100, Gesture.double_click))
  tab = open_page(width: width, height: 800)
  for (cover, label) in closers {
    open(tab, cover)
    place = middle_of(tab.bounding_box(label))
    press_at(tab, place)
    single = outcome(tab)

    open(tab, cover)
    make(tab, gesture, place)
    expect (cover, label, outcome(tab)) == (cover, label, single)
  }
}

test "a double press outside a menu or the comparison closes it, and works nothing behind" {
  set_time_limit(20m)
  (opener, gesture) = (each("Lessons", "Compare"), each(Gesture.all))
  tab = open_page()
  for key in ["p", "k"] { tab.press(key) }
  before = (gauges(tab), paint_box(tab))
  behind =
    css("main > header button, #sheet, .timing :is(button, input), .loading input, .board svg")
  for box in tab.bounding_boxes(behind) {
    tab.press_in(opener, "enter")
    place = (box.x + box.width * 0.2, box.y + box.height * 0.2)
    cover = tab.bounding_box(css("dialog, [role=menu]"))
    if cover.overlaps(BoundingBox { x: place.0, y: place.1, width: 1, height: 1 }) {
      tab.press("escape")
      continue
    }

    make(tab, gesture, place)
    expect (place, tab.count(css("dialog, [role=menu]")), is_paused(tab)) == (place, 0, true)
    expect (place, paint_box(tab), tab.count(css(".timing :checked"))) == (place, before.1, 0)
  }

  expect gauges(tab) == before.0 and clock(tab) == "Try 1 0.0 s"
}

// ## Presses that count

test "a press paints unless it's within half a second and 30 pixels of the one that closed" {
  set_time_limit(12m)
  tab = open_page()
  for (gap, pixels, paints) in [(450ms, 28.0, false), (550ms, 0.0, true), (0ms, 32.0, true)] {
    tab.click("Lessons")
    before = units_on(tab, "sheet")
    press_at(tab, (300, 200))
    let_pass(tab, gap)
    press_at(tab, (300 + pixels, 200))
    let_pass(tab, 400ms)
    expect (gap, units_on(tab, "sheet") != before) == (gap, paints)
  }
}

test "a key between the two halves of a double press lets the second paint" {
  set_time_limit(12m)
  has_key = each(false, true)
  tab = open_page(width: 1360, height: 800)
  tab.click("Lessons")
  press_at(tab, (300, 200))
  expect tab.count(css("[role=menu]")) == 0
  if has_key { tab.press("b") }
  let_pass(tab, 200ms)
  press_at(tab, (300, 200))
  expect (ledger(tab).sheet != "0.000 mg") == has_key
}

test "both halves of a double press on the open sheet paint" {
  set_time_limit(12m)
  tab = open_page()
  for pointer in pointers {
    press_at(tab, (300, 200), pointer: pointer)
    let_pass(tab, 400ms)
    after_one = units_on(tab, "sheet")
    press_at(tab, (300, 200), pointer: pointer)
    let_pass(tab, 400ms)
    expect units_on(tab, "sheet") != after_one
  }
}
