import test_tabs { BrowserTab, css }
import ../helpers {
  Gauges, Input, LedgerText, balance, color_at, drag, gauges, is_blue, is_white, keep_true_time,
  ledger, let_pass, lift, look, move_to, open_page, pixel_for, put_down, read_comparison, spot,
  spot_at, units_on,
}
import ../settings { Tool }

with test_tabs

const sheet = css("#sheet")

// The tool starts in the middle of the sheet, and each press moves it ten points.
fn move(tab: BrowserTab, key: Str, presses: Int) {
  for _ in 0..presses {
    tab.press(key)
    let_pass(tab, 70ms)
  }
}

fn stroke(tab: BrowserTab, key: Str, presses: Int) {
  tab.key_down("space")
  move(tab, key, presses)
  let_pass(tab, 200ms)
  tab.key_up("space")
}

test "a stroke can be made with the keyboard alone" {
  set_time_limit(12m)
  tab = open_page()
  tab.press_in("Lessons", "tab")
  expect tab.is_focused(sheet)
  move(tab, "up", 5)
  stroke(tab, "left", 10)
  move(tab, "down", 15)
  look(tab)
  expect is_blue(color_at(tab, 295, 152)) and is_blue(color_at(tab, 205, 152))
  expect is_white(color_at(tab, 300, 190)) and is_white(color_at(tab, 200, 190))
}

fn take_up(tab: BrowserTab, tool: Str) {
  tab.press_in(tool, "enter")
  tab.focus(sheet)
}

test "the keyboard does all that the pointer does on the sheet" {
  set_time_limit(12m)
  tab = open_page(address: "/?paper=scrap&lesson=jellyfish")
  tab.press_in(sheet, "down")
  expect spot(tab) == "dry paper" and not tab.has_text(css(".caption"), "lesson")

  take_up(tab, "Mask")
  stroke(tab, "down", 1)
  expect spot(tab) == "masking fluid"

  take_up(tab, "Brush")
  stroke(tab, "down", 4)
  expect spot(tab) == "wet paper"

  // The tissue has to cover the whole stroke, or the rest of it would run back in.
  take_up(tab, "Mop")
  take_up(tab, "Tissue")
  stroke(tab, "shift+up", 15)
  expect spot(tab) is "damp paper" | "nearly dry paper" | "dry paper"

  // The tool can't be lost off the edge.
  move(tab, "down", 20)
  expect spot(tab) == "no paper"
  move(tab, "up", 2)
  expect spot(tab) == "dry paper"

  tab.press_in("New sheet", "enter")
  tab.press_in("Scrap, under a lens", "enter")
  tab.press_in("Replace it", "enter")
  take_up(tab, "Spatter")
  expect gauges(tab).shares.dry == "100%"
  stroke(tab, "up", 4)
  expect gauges(tab).shares.dry != "100%"
}

test "the tool lifts if the sheet loses the focus while Space is down" {
  set_time_limit(12m)
  tab = open_page()
  tab.focus(sheet)
  tab.key_down("space")
  expect spot(tab) == "wet paper"
  tab.focus("Color")
  tab.key_up("space")
  tab.focus(sheet)
  move(tab, "right", 4)
  expect spot(tab) == "dry paper"
}

// Whether the paper is wet at each of these places.
fn are_wet(tab: BrowserTab, places: [(F64, F64)]) -> List<Bool> {
  places.map(((x, y)) => spot_at(tab, x, y) != "dry paper")
}

test "a second finger never gets the brush, even once the first has lifted" {
  set_time_limit(12m)
  tab = open_page(width: 1360, height: 800)
  (first, second, slid) =
    (pixel_for(tab, 500, 330), pixel_for(tab, 100, 100), pixel_for(tab, 400, 100))
  tab.finger_down(sheet, first.0, first.1)
  let_pass(tab, 200ms)
  tab.finger_down(sheet, second.0, second.1, finger: 2)
  let_pass(tab, 200ms)
  tab.finger_up()
  let_pass(tab, 200ms)
  tab.finger_move(sheet, slid.0, slid.1, finger: 2)
  let_pass(tab, 200ms)
  tab.finger_up(finger: 2)
  expect are_wet(tab, [(500, 330), (100, 100), (250, 100), (400, 100)])
    == [true, false, false, false]
}

test "an arrow key with Ctrl doesn't move the tool, and nor does a click while Space is held" {
  set_time_limit(12m)
  tab = open_page(width: 1360, height: 800)
  tab.focus(sheet)
  move(tab, "ctrl+right", 5)
  tab.key_down("space")
  let_pass(tab, 200ms)
  tap(tab, 100, 100)
  let_pass(tab, 200ms)
  tab.key_up("space")
  expect are_wet(tab, [(300, 200), (350, 200), (100, 100)]) == [true, false, false]
}

// ## Taps

fn tap(tab: BrowserTab, x: F64, y: F64, held: Duration = 0ms) {
  move_to(tab, x, y)
  tab.pointer_down()
  if held > 0ms { let_pass(tab, held) }
  tab.pointer_up()
}

test "two of the briefest taps give two whole drops, and going back cuts a third short" {
  set_time_limit(12m)
  tab = open_page(width: 1360, height: 800)
  keep_true_time(tab)
  tab.press("k")
  for x in [200.0, 400.0] {
    tap(tab, x, 200, held: 100ms)
    let_pass(tab, 400ms)
  }

  two_drops = units_on(tab, "sheet")
  tab.press("g")
  tap(tab, 200, 200)
  let_pass(tab, 50ms)
  tap(tab, 400, 200)
  let_pass(tab, 400ms)
  expect spot_at(tab, 300, 200) == "dry paper" and units_on(tab, "sheet") == two_drops
  expect balance(tab).ends_with("none is lost.")
  move_to(tab, 625, 200)
  look(tab)
  expect is_white(color_at(tab, 300, 200))
  expect is_blue(color_at(tab, 202, 202)) and is_blue(color_at(tab, 402, 202))

  tab.press("k")
  tab.click("Discard them")
  tap(tab, 300, 300)
  let_pass(tab, 50ms)
  tab.press("g")
  expect spot(tab) == "dry paper" and units_on(tab, "sheet") == two_drops
  expect read_comparison(tab)[1] == "Try 2: not touched still wet"
}

// The try begins paused, so each press comes at the same time on the clock.
fn after_a_press(tab: BrowserTab, input: Input, held: Duration) -> (Gauges, Int, List<Int>) {
  put_down(tab, input)
  if held > 0ms { let_pass(tab, held) }
  lift(tab, input)
  let_pass(tab, 300ms - held)
  tab.press("p")

  // Masking fluid shows only in the picture.
  look(tab)
  across = List.filled_by(8, k => color_at(tab, 300 - F64(k) * 2, 203).g)
  seen = (gauges(tab), units_on(tab, "sheet"), across)
  tab.press("g")
  tab.press("c")
  tab.press_in(css(".comparison .ghost"), "enter")
  tab.press("escape")
  seen
}

test "with any tool, by pointer or by Space, a tap leaves what a tenth of a second does" {
  set_time_limit(20m)
  tab = open_page()
  keep_true_time(tab)
  drag(tab, (200, 212), (400, 212))
  move_to(tab, 300, 200)
  for key in ["p", "k"] { tab.press(key) }
  for tool in Tool.all {
    tab.click(tool.label)
    tab.press("k")
    whole = after_a_press(tab, :mouse, 100ms)
    for input in Input.all {
      expect (tool, input, after_a_press(tab, input, 0ms)) == (tool, input, whole)
    }
  }
}

// What's on the sheet once `interrupt` has come, a twentieth of a second into a new try's press.
fn left_by(tab: BrowserTab, input: Input, interrupt: fn()) -> Int {
  put_down(tab, input)
  let_pass(tab, 50ms)
  interrupt()
  let_pass(tab, 400ms)
  units = units_on(tab, "sheet")
  for key in ["g", "c"] { tab.press(key) }
  tab.press_in(css(".comparison .ghost"), "enter")
  tab.press("escape")
  units
}

test "a choice just after a tap leaves it whole, and whatever ends a stroke cuts it short" {
  set_time_limit(12m)
  tab = open_page()
  keep_true_time(tab)
  tab.press("k")
  whole = left_by(tab, :mouse, () => lift(tab, :mouse))
  for label in ["Mop", "Tissue", "Clean water"] {
    left = left_by(tab, :mouse, () => {
      lift(tab, :mouse)
      tab.click(label)
    })

    expect (label, left) == (label, whole)
  }

  for (first, second) in [("p", "p"), ("c", "escape")] {
    left = left_by(tab, :mouse, () => {
      lift(tab, :mouse)
      for key in [first, second] { tab.press(key) }
    })

    expect 0 < left < whole * 2 / 3
  }

  expect 0 < left_by(tab, :finger, () => tab.cancel_touch()) < whole * 2 / 3
  expect 0 < left_by(tab, :keyboard, () => tab.focus("Color")) < whole * 2 / 3
}

test "clean water that's chosen after a tap has landed waits for it, and in the same frame doesn't" {
  set_time_limit(12m)
  (gap, figures) = each(
    (50ms, LedgerText { sheet: "0.003 mg", tissue: "0.419 mg", total: "0.422 mg" }),
    (0ms, LedgerText { tissue: "0.422 mg", total: "0.422 mg" }),
  )
  tab = open_page(width: 1360, height: 800)
  keep_true_time(tab)
  tap(tab, 300, 200)
  if gap > 0ms { let_pass(tab, gap) }
  tab.press("w")
  expect ledger(tab) == figures and spot(tab) != "dry paper"
}

test "peeling waits for a tap of masking fluid to finish, and takes all of it off" {
  set_time_limit(12m)
  (peels, left) = each((true, "dry paper"), (false, "masking fluid"))
  tab = open_page(width: 1360, height: 800)
  keep_true_time(tab)
  tab.click("Mask")
  tap(tab, 300, 200)
  let_pass(tab, 50ms)
  if peels { tab.press_in("Peel mask", "enter") }
  let_pass(tab, 100ms)
  expect spot(tab) == left
}
