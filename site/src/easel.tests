import test_tabs { BrowserTab, css }
import ./helpers { color_at, drag, is_blue, is_pink, is_white, let_pass, look, move_to, open_page }

with test_tabs

fn watch_a_stroke_of_phthalo(tab: BrowserTab) {
  tab.click("Lessons")
  tab.click("Four drops")
  let_pass(tab, 600ms)
  expect tab.texts(css("#recipe")) == ["Phthalo blue: smooth, stains"]
}

test "someone who doesn't dip for each stroke still gets their own paint back from the teacher" {
  set_time_limit(12m)
  tab = open_page()
  tab.click("Permanent rose")
  tab.click("Dip for each stroke")
  watch_a_stroke_of_phthalo(tab)
  drag(tab, (100, 300), (300, 300))
  look(tab)
  expect tab.texts(css("#recipe")) == ["Permanent rose: smooth, stains"]
  expect is_pink(color_at(tab, 200, 300))
}

type Interruption = touch_the_board | press(Text) | click(Text) | tilt

const interruptions: List<Interruption> = [
  :touch_the_board,
  :click("Peel mask"),
  :click("Spatter"),
  :click("Viridian"),
  :click("Dip for each stroke"),
  :press("h"),
  :tilt,
]

fn brush_gauges(tab: BrowserTab) -> List<Text> {
  let_pass(tab, 400ms)
  [tab.texts(css("#ledger .number"))[0], tab.texts(css("#brush-water .number"))[0]]
}

test "however the teacher is interrupted, the brush then holds what the paint box shows" {
  set_time_limit(12m)
  tab = open_page()
  for interruption in interruptions {
    tab.click("New sheet")
    tab.click("Scrap, under a lens")
    tab.click("Round")
    if tab.is_checked("Dip for each stroke") { tab.click("Dip for each stroke") }
    watch_a_stroke_of_phthalo(tab)
    match interruption {
      :touch_the_board => drag(tab, (300, 418), (300, 418))
      :click(label) => tab.click(label)
      :press(key) => tab.press(key)
      :tilt => tab.press_in(css(".tilt svg"), "down")
    }

    // Choosing the same size again loads the brush as the box says.
    handed_over = brush_gauges(tab)
    tab.click(css("[aria-label=Size] [aria-pressed=true]"))
    expect (interruption, handed_over) == (interruption, brush_gauges(tab))
  }
}

test "a stroke that's made while the GPU is lost doesn't turn up on the next sheet" {
  set_time_limit(12m)
  tab = open_page()
  tab.lose_gpu(missing_for: 1s)
  let_pass(tab, 200ms)
  drag(tab, (100, 100), (250, 100))
  let_pass(tab, 2s)
  look(tab)
  expect is_white(color_at(tab, 180, 100))
}

// No time passes, so the taps are all still waiting for a step, as they would be on a slow GPU.
fn tap_quickly(tab: BrowserTab) {
  for x in 100..=500 by 50 {
    move_to(tab, F64(x), 200)
    tab.pointer_down()
    tab.pointer_up()
  }
}

test "a new sheet is dry and bare, whatever was being done to the last one" {
  set_time_limit(12m)
  tab = open_page()
  for tool in ["Brush", "Spatter", "Mask"] {
    for loses_gpu in [false, true] {
      tab.click(tool)
      tap_quickly(tab)
      if loses_gpu {
        tab.lose_gpu(missing_for: 1s)
        let_pass(tab, 2s)
      } else {
        tab.click("New sheet")
        tab.click("Scrap, under a lens")
      }

      let_pass(tab, 1s)
      move_to(tab, 500, 200)
      let_pass(tab, 400ms)
      expect tab.texts(css("#stages .number")).last() == "100%"
      expect tab.texts(css("#spot")) == ["Under the brush: dry paper"]
    }
  }
}

// ## Keeping a painting

fn pick(tab: BrowserTab, menu: Str, item: Str) {
  tab.click(menu)
  tab.click(item)
}

fn is_asking(tab: BrowserTab) -> Bool {
  tab.is_visible("Keep painting") and tab.is_visible("Replace it")
}

fn chosen_in(tab: BrowserTab, menu: Str) -> List<Text> {
  tab.click(menu)
  marked = tab.texts(css("[role=menuitemradio][aria-checked=true]"))
  tab.press("escape")
  marked
}

fn ledger(tab: BrowserTab) -> List<Text> {
  let_pass(tab, 400ms)
  tab.texts(css("#ledger .number"))
}

fn is_teaching(tab: BrowserTab) -> Bool { tab.has_text(css(".caption"), "This is a lesson") }

fn tells_of_loss(tab: BrowserTab) -> Bool {
  tab.has_text(css("body"), "Your painting was lost, because the browser took its GPU away.")
}

test "a lesson replaces a painting only once the person has agreed" {
  set_time_limit(12m)
  tab = open_page()
  drag(tab, (300, 30), (500, 30))
  painted = ledger(tab)
  pick(tab, "Lessons", "Poppies")
  expect is_asking(tab)

  tab.press("escape")
  expect ledger(tab) == painted and not is_asking(tab)
  expect not is_teaching(tab) and chosen_in(tab, "Lessons").is_empty()
  look(tab)
  expect is_blue(color_at(tab, 400, 30))

  pick(tab, "Lessons", "Poppies")
  tab.click("Replace it")
  let_pass(tab, 400ms)
  expect is_teaching(tab) and chosen_in(tab, "Lessons") == ["Poppies"]
  look(tab)
  expect is_white(color_at(tab, 400, 30))
}

test "the controls don't make a sheet the person's own, but a line of masking fluid does" {
  set_time_limit(12m)
  tab = open_page(address: "/?paper=scrap&lesson=timing")
  let_pass(tab, 600ms)
  tab.click("Viridian")
  tab.press_in(css(".tilt svg"), "down")
  pick(tab, "New sheet", "Scrap, under a lens")
  expect not is_asking(tab)

  tab.click("Mask")
  tab.focus(css("#sheet"))
  tab.key_down("space")
  for _ in 0..3 {
    tab.press("right")
    let_pass(tab, 140ms)
  }

  tab.key_up("space")
  pick(tab, "New sheet", "Postcard, from closer")
  expect is_asking(tab)

  tab.press("h")
  tab.click("Keep painting")
  let_pass(tab, 400ms)
  expect tab.attribute("Hair dryer", "aria-pressed") == "false"
  expect chosen_in(tab, "New sheet") == ["Scrap, under a lens"]
  expect tab.texts(css("#spot b")) == ["masking fluid"]
}

test "the browser asks before a painting is reloaded, and not before an untouched sheet is" {
  set_time_limit(12m)
  tab = open_page()
  tab.reload()
  let_pass(tab, 400ms)
  expect tab.browser_messages().is_empty()

  drag(tab, (100, 100), (250, 100))
  tab.reload()
  expect tab.browser_messages() == ["Leave site?"]
}

test "the page says when a lost GPU has taken a painting, and not when it took a lesson" {
  set_time_limit(12m)
  tab = open_page()
  drag(tab, (100, 100), (250, 100))
  tab.lose_gpu(missing_for: 1s)
  let_pass(tab, 200ms)
  expect tells_of_loss(tab)
  let_pass(tab, 10s)
  expect tells_of_loss(tab)

  pick(tab, "New sheet", "Scrap, under a lens")
  expect not is_asking(tab) and not tells_of_loss(tab)

  pick(tab, "Lessons", "Four drops")
  let_pass(tab, 600ms)
  tab.lose_gpu(missing_for: 1s)
  let_pass(tab, 200ms)
  expect not tells_of_loss(tab)
  let_pass(tab, 3s)
  expect is_teaching(tab) and not tells_of_loss(tab)
}
