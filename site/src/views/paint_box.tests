import test_tabs { css, open_tab, role, wait }
import ../helpers { holds, window_of }

with test_tabs

test "the box names what's on the brush, and how it behaves" {
  tab = open_tab("/")
  expect tab.texts(css("#recipe")) == ["Ultramarine: grainy, lifts"]
  tab.click("Phthalo blue")
  expect tab.texts(css("#recipe")) == ["Phthalo blue: smooth, stains"]

  tab.click("Mix")
  tab.click("Aureolin")
  tab.click("Aureolin")
  expect tab.texts(css("#recipe")) == ["2 aureolin + 1 phthalo"]
  tab.click("Clean water")
  expect tab.texts(css("#recipe")) == ["Clean water"]
}

test "choosing a pan puts down the tissue" {
  tab = open_tab("/")
  tab.click("Tissue")
  expect tab.attribute("Brush", "aria-pressed") == "false"
  tab.click("Viridian")
  expect tab.attribute("Brush", "aria-pressed") == "true"
}

test "the board tilts as far as 40 degrees, and comes back level" {
  tab = open_tab("/")
  for _ in 0..6 { tab.press_in(css(".tilt svg"), "down") }
  expect tab.texts(css("#tilt")) == ["Tilt 40°"]
  for _ in 0..4 { tab.press_in(css(".tilt svg"), "up") }
  expect tab.texts(css("#tilt")) == ["Level"]
}

test "the switch for dipping explains itself to someone who tabs to it" {
  tab = open_tab("/")
  tab.press_in("Color", "tab")
  wait(1s)
  expect tab.is_focused("Dip for each stroke")
  expect tab.texts(role(:tooltip)).any(tip => tip.starts_with("With this off"))
}

test "every tip is on something that can have the focus, or on a label round such a tip" {
  tab = open_tab("/")
  expect tab.count(css("button[data-tip]")) > 0
  expect tab.count(css("[data-tip]:not(button, input, [tabindex], label:has(input[data-tip]))"))
    == 0
}

test "the tools' names and the whole of the longest recipe can be read" {
  width = each(1360, 1100, 390)
  tab = open_tab("/")
  tab.resize(width, 800)
  tab.click("Mix")
  for pigment in Pigment.all { tab.click(pigment.label) }
  expect tab.texts(css("[aria-label=Tool] button")) == ["Brush", "Spatter", "Tissue", "Mask"]
  expect tab.texts(css("#recipe"))
    == ["2 ultramarine + 1 sienna + 1 viridian + 1 aureolin + 1 rose + 1 phthalo"]

  recipe = tab.bounding_box(css("#recipe"))
  expect tab.bounding_boxes(css("#recipe span")).all(term => holds(recipe, term))
  expect holds(window_of(width, 800), recipe)
  expect not tab.overflows_horizontally(css("html, #recipe, [aria-label=Tool] button"))
}
