import test_tabs { BoundingBox, BrowserTab, css, open_tab, role, wait }
import ../helpers {
  Pointer, aim_at, gauges, hold_at, holds, lift, middle_of, open_page, paint_box, pointers,
  press_at, set_four_aside, window_of,
}

with test_tabs

test "the box names what's on the brush, and how it behaves" {
  tab = open_tab("/")
  expect tab.texts(css("#recipe")) == ["Ultramarine: grainy, lifts"]
  tab.click("Phthalo blue")
  expect tab.texts(css("#recipe")) == ["Phthalo blue: smooth, stains"]

  tab.click("Mix")
  tab.click("Aureolin")
  tab.click("Aureolin")
  expect tab.texts(css("#recipe")) == ["2 aureolin + 1 phthalo"]
  tab.click("Clean water")
  expect tab.texts(css("#recipe")) == ["Clean water"]
}

test "choosing a pan puts down the tissue" {
  tab = open_tab("/")
  tab.click("Tissue")
  expect tab.attribute("Brush", "aria-pressed") == "false"
  tab.click("Viridian")
  expect tab.attribute("Brush", "aria-pressed") == "true"
}

test "the board tilts as far as 40 degrees, and comes back level" {
  tab = open_tab("/")
  for _ in 0..6 { tab.press_in(css(".tilt svg"), "down") }
  expect tab.texts(css("#tilt")) == ["Tilt 40°"]
  for _ in 0..4 { tab.press_in(css(".tilt svg"), "up") }
  expect tab.texts(css("#tilt")) == ["Level"]
}

test "the switch for dipping explains itself to someone who tabs to it" {
  tab = open_tab("/")
  tab.press_in("Color", "tab")
  wait(1s)
  expect tab.is_focused("Dip for each stroke")
  expect tab.texts(role(:tooltip)).any(tip => tip.starts_with("With this off"))
}

test "every tip is on something that can have the focus, or on a label round such a tip" {
  tab = open_tab("/")
  expect tab.count(css("button[data-tip]")) > 0
  expect tab.count(css("[data-tip]:not(button, input, [tabindex], label:has(input[data-tip]))"))
    == 0
}

test "the tools' names and the whole of the longest recipe can be read" {
  width = each(1360, 1100, 390)
  tab = open_tab("/")
  tab.resize(width, 800)
  tab.click("Mix")
  for pigment in Pigment.all { tab.click(pigment.label) }
  expect tab.texts(css("[aria-label=Tool] button")) == ["Brush", "Spatter", "Tissue", "Mask"]
  expect tab.texts(css("#recipe"))
    == ["2 ultramarine + 1 sienna + 1 viridian + 1 aureolin + 1 rose + 1 phthalo"]

  recipe = tab.bounding_box(css("#recipe"))
  expect tab.bounding_boxes(css("#recipe span")).all(term => holds(recipe, term))
  expect holds(window_of(width, 800), recipe)
  expect not tab.overflows_horizontally(css("html, #recipe, [aria-label=Tool] button"))
}

// Moves a pointer that's down to a place that's this far across the control.
fn pull(tab: BrowserTab, box: BoundingBox, share: F64, pointer: Pointer) {
  (target, x, y) = aim_at(tab, (box.x + box.width * share, box.y + box.height / 2))
  if pointer == :finger { tab.finger_move(target, x, y) } else { tab.point_at(target, x, y) }
}

test "whatever is being dragged is let go when any dialog opens, until it's pressed again" {
  set_time_limit(20m)
  pointer = each(pointers)
  tab = open_page()
  tab.press("p")
  set_four_aside(tab)
  for control in [css(".tilt svg"), "Water", "Color"] {
    box = tab.bounding_box(control)
    for key in ["c", "g", "k", "enter"] {
      // Each new press has to work, so the control is first put somewhere else.
      press_at(tab, (box.x + box.width * 0.3, box.y + box.height / 2), pointer: pointer)
      before = paint_box(tab)
      hold_at(tab, middle_of(box), pointer)
      held = paint_box(tab)
      expect (control, key, held != before) == (control, key, true)

      if key == "enter" {
        for label in ["Lessons", "Poppies"] { tab.press_in(label, key) }
      } else {
        tab.press(key)
      }

      expect tab.count(css("dialog")) == 1
      pull(tab, box, 0.9, pointer)
      expect (control, key, paint_box(tab)) == (control, key, held)

      tab.press("escape")
      pull(tab, box, 0.1, pointer)
      expect (control, key, paint_box(tab)) == (control, key, held)
      lift(tab, pointer)
      if key != "enter" and pointer == :mouse {
        expect (key, tab.is_focused(control)) == (key, true)
      }
    }
  }
}

test "a slider that was let go stays so through another dialog, and still takes the arrow keys" {
  set_time_limit(12m)
  tab = open_page()
  tab.press("k")
  tab.type("Water", "10")
  box = tab.bounding_box("Water")
  hold_at(tab, middle_of(box), :mouse)
  expect tab.value("Water") == "50"
  for key in ["c", "escape", "c"] { tab.press(key) }
  pull(tab, box, 0.9, :mouse)
  tab.pointer_up()
  tab.press("escape")
  expect tab.value("Water") == "50" and gauges(tab).brush_water == "49%"

  tab.press("right")
  expect tab.value("Water") == "51"
}
