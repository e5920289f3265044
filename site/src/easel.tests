import test_tabs { BrowserTab, css }
import ./helpers { color_at, drag, is_pink, is_white, let_pass, look, move_to, open_page }

with test_tabs

fn watch_a_stroke_of_phthalo(tab: BrowserTab) {
  tab.click("Lessons")
  tab.click("Four drops")
  let_pass(tab, 600ms)
  expect tab.texts(css("#recipe")) == ["Phthalo blue: smooth, stains"]
}

test "someone who doesn't dip for each stroke still gets their own paint back from the teacher" {
  set_time_limit(12m)
  tab = open_page()
  tab.click("Permanent rose")
  tab.click("Dip for each stroke")
  watch_a_stroke_of_phthalo(tab)
  drag(tab, (100, 300), (300, 300))
  look(tab)
  expect tab.texts(css("#recipe")) == ["Permanent rose: smooth, stains"]
  expect is_pink(color_at(tab, 200, 300))
}

type Interruption = touch_the_board | press(Text) | click(Text) | tilt

const interruptions: List<Interruption> = [
  :touch_the_board,
  :click("Peel mask"),
  :click("Spatter"),
  :click("Viridian"),
  :click("Dip for each stroke"),
  :press("h"),
  :tilt,
]

fn brush_gauges(tab: BrowserTab) -> List<Text> {
  let_pass(tab, 400ms)
  [tab.texts(css("#ledger .number"))[0], tab.texts(css("#brush-water .number"))[0]]
}

test "however the teacher is interrupted, the brush then holds what the paint box shows" {
  set_time_limit(12m)
  tab = open_page()
  for interruption in interruptions {
    tab.click("New sheet")
    tab.click("Scrap, under a lens")
    tab.click("Round")
    if tab.is_checked("Dip for each stroke") { tab.click("Dip for each stroke") }
    watch_a_stroke_of_phthalo(tab)
    match interruption {
      :touch_the_board => drag(tab, (300, 418), (300, 418))
      :click(label) => tab.click(label)
      :press(key) => tab.press(key)
      :tilt => tab.press_in(css(".tilt svg"), "down")
    }

    // Choosing the same size again loads the brush as the box says.
    handed_over = brush_gauges(tab)
    tab.click(css("[aria-label=Size] [aria-pressed=true]"))
    expect (interruption, handed_over) == (interruption, brush_gauges(tab))
  }
}

test "a stroke that's made while the GPU is lost doesn't turn up on the next sheet" {
  set_time_limit(12m)
  tab = open_page()
  tab.lose_gpu(missing_for: 1s)
  let_pass(tab, 200ms)
  drag(tab, (100, 100), (250, 100))
  let_pass(tab, 2s)
  look(tab)
  expect is_white(color_at(tab, 180, 100))
}

// No time passes, so the taps are all still waiting for a step, as they would be on a slow GPU.
fn tap_quickly(tab: BrowserTab) {
  for x in 100..=500 by 50 {
    move_to(tab, F64(x), 200)
    tab.pointer_down()
    tab.pointer_up()
  }
}

test "a new sheet is dry and bare, whatever was being done to the last one" {
  set_time_limit(12m)
  tab = open_page()
  for tool in ["Brush", "Spatter", "Mask"] {
    for loses_gpu in [false, true] {
      tab.click(tool)
      tap_quickly(tab)
      if loses_gpu {
        tab.lose_gpu(missing_for: 1s)
        let_pass(tab, 2s)
      } else {
        tab.click("New sheet")
        tab.click("Scrap, under a lens")
      }

      let_pass(tab, 1s)
      move_to(tab, 500, 200)
      let_pass(tab, 400ms)
      expect tab.texts(css("#stages .number")).last() == "100%"
      expect tab.texts(css("#spot")) == ["Under the brush: dry paper"]
    }
  }
}
