// The page tests give places in points on the sheet, which is 600 by 400.
import test_tabs { BoundingBox, BrowserTab, TestColor, becomes_true, css, open_blank_tab, wait }

// A GPU that's drawn in software takes a fifth of a second to step a full sheet, so this has a
// scrap.
pub fn open_page(
  width: Int = 1100,
  height: Int = 620,
  address: Str = "/?paper=scrap&lesson=none",
) -> BrowserTab {
  tab = open_blank_tab()
  tab.add_gpu()
  tab.resize(width, height)
  tab.set_frame_rate(15)
  tab.visit(address)
  wait(200ms)
  tab.set_gpu_drawing(false)
  tab
}

// Drawing is slow in software, so it's only turned on for a look.
pub fn look(tab: BrowserTab) {
  tab.set_gpu_drawing(true)
  wait(140ms)
}

pub fn let_pass(tab: BrowserTab, time: Duration) {
  tab.set_gpu_drawing(false)
  wait(time)
}

// At the tests' usual rate of frames, the limit on catching up drops a step now and then.
pub fn keep_true_time(tab: BrowserTab) {
  tab.set_frame_rate(20)
  let_pass(tab, 200ms)
}

// ## The sheet and its picture

// The sheet is centered, with 32 points to spare on its tighter sides.
fn pixel_in(canvas: BoundingBox, x: F64, y: F64) -> (F64, F64) {
  scale = min(canvas.width / 664, canvas.height / 464)
  (canvas.width / 2 + (x - 300) * scale, canvas.height / 2 + (y - 200) * scale)
}

pub fn pixel_for(tab: BrowserTab, x: F64, y: F64) -> (F64, F64) {
  pixel_in(tab.bounding_box(css("#sheet")), x, y)
}

pub fn move_to(tab: BrowserTab, x: F64, y: F64) {
  (left, top) = pixel_for(tab, x, y)
  tab.point_at(css("#sheet"), left, top)
}

pub fn color_at(tab: BrowserTab, x: F64, y: F64) -> TestColor {
  (left, top) = pixel_for(tab, x, y)
  tab.color_at(css("#sheet"), left, top)
}

// Makes an unhurried stroke, and then moves the tool out of the way.
pub fn drag(tab: BrowserTab, from: (F64, F64), to: (F64, F64)) {
  move_to(tab, from.0, from.1)
  tab.pointer_down()
  for k in 0..=4 {
    move_to(tab, from.0 + (to.0 - from.0) * F64(k) / 4, from.1 + (to.1 - from.1) * F64(k) / 4)
    let_pass(tab, 140ms)
  }

  tab.pointer_up()
  move_to(tab, 625, 200)
  let_pass(tab, 200ms)
}

// The mop draws a line of rose, and the page is then paused.
pub fn make_the_rose_stroke(tab: BrowserTab) {
  for label in ["Mop", "Permanent rose"] { tab.click(label) }
  drag(tab, (100, 100), (200, 100))
  tab.click("Pause")
}

// The colors at places all over the sheet.
pub fn picture(tab: BrowserTab) -> List<TestColor> {
  look(tab)
  canvas = tab.bounding_box(css("#sheet"))
  colors = List.filled_by(96, k => {
    (left, top) = pixel_in(canvas, 100 + F64(k % 12) * 35, 70 + F64(k / 12) * 35)
    tab.color_at(css("#sheet"), left, top)
  })

  tab.set_gpu_drawing(false)
  colors
}

pub fn is_white(color: TestColor) -> Bool { min(color.r, min(color.g, color.b)) > 228 }

pub fn is_blue(color: TestColor) -> Bool { color.b > color.r + 50 and color.b > color.g + 20 }

pub fn is_pink(color: TestColor) -> Bool { color.r > color.g + 50 and color.b > color.g }

// ## The menus and the controls

pub fn pick(tab: BrowserTab, menu: Str, item: Str) {
  tab.click(menu)
  tab.click(item)
}

pub fn chosen_in(tab: BrowserTab, menu: Str) -> List<Text> {
  tab.click(menu)
  marked = tab.texts(css("[role=menuitemradio][aria-checked=true]"))
  tab.press("escape")
  marked
}

pub fn is_asking(tab: BrowserTab) -> Bool {
  tab.is_visible("Keep painting") and tab.is_visible("Replace it")
}

// Takes a new scrap, and returns whether the page asked first. It answers by key, since a click
// that came so soon after the menu's might be taken for the rest of a double click.
pub fn start_again(tab: BrowserTab) -> Bool {
  pick(tab, "New sheet", "Scrap, under a lens")
  asked = is_asking(tab)
  if asked { tab.press_in("Replace it", "enter") }
  asked
}

pub fn is_teaching(tab: BrowserTab) -> Bool { tab.has_text(css(".caption"), "This is a lesson") }

pub fn is_paused(tab: BrowserTab) -> Bool { tab.attribute("Pause", "aria-pressed") == "true" }

// Every choice, slider and switch, with the recipe and the tilt.
pub fn paint_box(tab: BrowserTab) -> List<Text> {
  tab.texts(css(".paint-box :is([aria-pressed=true], label:has(:checked)), #recipe, #tilt"))
    + [tab.value("Water"), tab.value("Color"), "{tab.attribute("Brush", "aria-pressed") else ""}"]
}

// ## The moment and its tries

// The present try and its time, as in "Try 2 4.0 s", or nothing if there's no moment.
pub fn clock(tab: BrowserTab) -> Text { tab.texts(css("#try, #clock")).join(" ") }

pub fn run_until(tab: BrowserTab, time: Str) {
  tab.set_gpu_drawing(false)
  expect becomes_true(1m, () => tab.texts(css("#clock")) == [time])
}

pub fn set_four_aside(tab: BrowserTab) {
  tab.press("k")
  for _ in 0..4 { tab.press("g") }
}

// What the open comparison says of each try, or just of those whose cards match the selector.
pub fn labels(tab: BrowserTab, cards: Str = "li") -> List<Text> {
  tab.texts(css(".comparison {cards} p"))
}

// Opens the comparison, reads it and closes it.
pub fn read_comparison(tab: BrowserTab, cards: Str = "li") -> List<Text> {
  tab.press("c")
  read = labels(tab, cards: cards)
  tab.press("escape")
  read
}

// ## Places in the window

pub fn holds(outer: BoundingBox, inner: BoundingBox) -> Bool {
  outer.x <= inner.x
    and inner.x + inner.width <= outer.x + outer.width + 0.5
    and outer.y <= inner.y
    and inner.y + inner.height <= outer.y + outer.height + 0.5
}

pub fn window_of(width: Int, height: Int) -> BoundingBox {
  BoundingBox { x: 0, y: 0, width: F64(width), height: F64(height) }
}

pub fn middle_of(box: BoundingBox) -> (F64, F64) { (box.x + box.width / 2, box.y + box.height / 2) }

// A step's target that will do for any place in the window, and that place as it's measured there.
pub fn aim_at(tab: BrowserTab, place: (F64, F64)) -> (Text, F64, F64) {
  target = css(if tab.count(css("dialog")) > 0 { "dialog" } else { "html" })
  box = tab.bounding_box(target)
  (target, place.0 - box.x, place.1 - box.y)
}

// ## The mouse, a finger and the keys

pub type Input = mouse | finger | keyboard
pub type Pointer = Input where it != :keyboard

pub const pointers: List<Pointer> = [:mouse, :finger]

pub fn put_down(tab: BrowserTab, input: Input) {
  match input {
    :mouse => {
      move_to(tab, 300, 200)
      tab.pointer_down()
    }
    :finger => {
      (left, top) = pixel_for(tab, 300, 200)
      tab.finger_down(css("#sheet"), left, top)
    }
    :keyboard => {
      tab.focus(css("#sheet"))
      tab.key_down("space")
    }
  }
}

pub fn slide(tab: BrowserTab, input: Input, over: Str) {
  box = tab.bounding_box(over)
  (left, top) = (box.width * 0.7, box.height * 0.4)
  match input {
    :mouse => tab.point_at(over, left, top)
    :finger => tab.finger_move(over, left, top)
    :keyboard => {
      tab.key_repeat("space")
      tab.press("right")
    }
  }
}

pub fn lift(tab: BrowserTab, input: Input) {
  match input {
    :mouse => tab.pointer_up()
    :finger => tab.finger_up()
    :keyboard => tab.key_up("space")
  }
}

pub fn hold_at(tab: BrowserTab, place: (F64, F64), pointer: Pointer) {
  (target, x, y) = aim_at(tab, place)
  if pointer == :finger {
    tab.finger_down(target, x, y)
  } else {
    tab.point_at(target, x, y)
    tab.pointer_down()
  }
}

// Presses whatever is at this place in the window, for 70 ms.
pub fn press_at(tab: BrowserTab, place: (F64, F64), pointer: Pointer = :mouse) {
  hold_at(tab, place, pointer)
  let_pass(tab, 70ms)
  lift(tab, pointer)
}

// ## The gauges

// How much of the sheet is at each stage.
pub data Shares { flooded: Text, wet: Text, moist: Text, damp: Text, nearly_dry: Text, dry: Text }

pub data LedgerText {
  brush: Text = "0.000 mg",
  sheet: Text = "0.000 mg",
  tissue: Text = "0.000 mg",
  total: Text,
}

pub data Gauges { shares: Shares, ledger: LedgerText, brush_water: Text }

// The gauges lag behind the sheet, and this is long enough for them to catch up.
const gauge_lag = 400ms

// The sentence under the ledger.
pub fn balance(tab: BrowserTab) -> Text { tab.texts(css("#balance"))[0] }

// This fails the test if any pigment is lost.
pub fn gauges_at_once(tab: BrowserTab) -> Gauges {
  [flooded, wet, moist, damp, nearly_dry, dry, brush, sheet, tissue, sentence, brush_water] =
    tab.texts(css("aside .number, #balance")) else panic("Those aren't the gauges.")
  total = sentence.strip_prefix("Of ")?.strip_suffix(" from the pans, none is lost.")
    else panic("The ledger says: {sentence}")
  Gauges {
    shares: Shares { flooded, wet, moist, damp, nearly_dry, dry },
    ledger: LedgerText { brush, sheet, tissue, total },
    brush_water,
  }
}

pub fn gauges(tab: BrowserTab) -> Gauges {
  let_pass(tab, gauge_lag)
  gauges_at_once(tab)
}

pub fn ledger(tab: BrowserTab) -> LedgerText { gauges(tab).ledger }

// The exact count on the "brush", "sheet" or "tissue". A figure's rounding goes by the other two,
// so this is read from its bar.
pub fn units_on(tab: BrowserTab, place: Str) -> Int {
  tab.value(css("progress[aria-label='On the {place}']")).to_int() else panic("not a count")
}

// What's under the tool, as in "damp paper".
pub fn spot(tab: BrowserTab) -> Text {
  let_pass(tab, gauge_lag)
  tab.texts(css("#spot b"))[0]
}

pub fn spot_at(tab: BrowserTab, x: F64, y: F64) -> Text {
  move_to(tab, x, y)
  spot(tab)
}
