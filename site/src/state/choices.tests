import test_tabs { BrowserTab, css }
import ../helpers {
  color_at, drag, gauges, is_pink, is_teaching, let_pass, look, open_page, pick, start_again,
}

with test_tabs

fn watch_a_stroke_of_phthalo(tab: BrowserTab) {
  tab.click("Lessons")
  tab.click("Four drops")
  let_pass(tab, 600ms)
  expect tab.texts(css("#recipe")) == ["Phthalo blue: smooth, stains"]
}

test "someone who doesn't dip for each stroke still gets their own paint back from the teacher" {
  set_time_limit(12m)
  tab = open_page()
  tab.click("Permanent rose")
  tab.click("Dip for each stroke")
  watch_a_stroke_of_phthalo(tab)
  drag(tab, (100, 300), (300, 300))
  look(tab)
  expect tab.texts(css("#recipe")) == ["Permanent rose: smooth, stains"]
  expect is_pink(color_at(tab, 200, 300))
}

type Interruption = touch_the_board | press(Text) | click(Text) | tilt

const interruptions: List<Interruption> = [
  :touch_the_board,
  :click("Peel mask"),
  :click("Spatter"),
  :click("Viridian"),
  :click("Dip for each stroke"),
  :press("h"),
  :tilt,
]

fn interrupt(tab: BrowserTab, interruption: Interruption) {
  match interruption {
    :touch_the_board => drag(tab, (300, 418), (300, 418))
    :click(label) => tab.click(label)
    :press(key) => tab.press(key)
    :tilt => tab.press_in(css(".tilt svg"), "down")
  }
}

fn brush_gauges(tab: BrowserTab) -> (Text, Text) {
  seen = gauges(tab)
  (seen.ledger.brush, seen.brush_water)
}

test "however the teacher is interrupted, the brush then holds what the paint box shows" {
  set_time_limit(12m)
  tab = open_page()
  for interruption in interruptions {
    tab.click("New sheet")
    tab.click("Scrap, under a lens")
    tab.click("Round")
    if tab.is_checked("Dip for each stroke") { tab.click("Dip for each stroke") }
    watch_a_stroke_of_phthalo(tab)
    interrupt(tab, interruption)

    // Choosing the same size again loads the brush as the box says.
    handed_over = brush_gauges(tab)
    tab.click(css("[aria-label=Size] [aria-pressed=true]"))
    expect (interruption, handed_over) == (interruption, brush_gauges(tab))
  }
}

// ## The tilt and the hair dryer

fn tilt_and_blow(tab: BrowserTab, way: Str) {
  for _ in 0..4 { tab.press_in(css(".tilt svg"), way) }
  tab.click("Hair dryer")
}

fn board(tab: BrowserTab) -> (Text, Bool) {
  (tab.texts(css("#tilt"))[0], tab.attribute("Hair dryer", "aria-pressed") == "true")
}

test "touching a lesson gives the person their own brush, on a level board with no dryer" {
  set_time_limit(12m)
  by_key = each(false, true)
  tab = open_page(width: 1360, height: 800)
  tilt_and_blow(tab, "down")
  expect board(tab) == ("Tilt 40°", true)
  pick(tab, "Lessons", "Poppies")
  let_pass(tab, 3s)
  if by_key { tab.press_in(css("#sheet"), "left") } else { drag(tab, (300, 200), (300, 200)) }
  expect not is_teaching(tab) and board(tab) == ("Level", false)
  expect tab.attribute("Round", "aria-pressed") == "true"
  expect tab.texts(css("#recipe")) == ["Ultramarine: grainy, lifts"]
}

test "the tilt and the dryer outlast a lesson that's declined, and a new sheet with no lesson" {
  set_time_limit(12m)
  tab = open_page()
  drag(tab, (100, 100), (200, 100))
  tilt_and_blow(tab, "down")
  pick(tab, "Lessons", "Poppies")
  tab.click("Keep painting")
  expect board(tab) == ("Tilt 40°", true)
  expect start_again(tab)
  let_pass(tab, 200ms)
  expect board(tab) == ("Tilt 40°", true)
}

test "however a lesson is ended, the board is as it would be had nothing been set before" {
  set_time_limit(12m)
  tab = open_page()
  for k, interruption in interruptions {
    boards = [false, true].map(was_set => {
      _ = start_again(tab)
      if was_set { tilt_and_blow(tab, ["left", "up", "right"][k % 3]) }
      watch_a_stroke_of_phthalo(tab)
      interrupt(tab, interruption)
      seen = board(tab)
      if seen.1 { tab.press("h") }
      if interruption == :tilt { tab.press_in(css(".tilt svg"), "up") }
      seen
    })

    expect (interruption, boards[1]) == (interruption, boards[0])
  }
}
