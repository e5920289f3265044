import test_tabs { BrowserTab, TestColor, becomes_true, css, open_tab }
import ./helpers {
  color_at, drag, gauges_at_once, is_blue, is_pink, is_white, let_pass, look, move_to, open_page,
  pixel_for,
}

with test_tabs

test "a browser with no GPU is told so" {
  expect open_tab("/").is_visible("This page needs WebGPU.")
}

test "a white sheet is taped to a wooden board on a dark desk" {
  set_time_limit(12m)
  tab = open_page()
  look(tab)
  (tape, wood, desk) = (color_at(tab, 300, 5), color_at(tab, 300, -15), color_at(tab, 300, -29))
  expect is_white(color_at(tab, 300, 13)) and is_white(color_at(tab, 587, 387))
  expect tape.r > 220 and 170 < tape.b < 215
  expect wood.r > wood.b + 60 and wood.b < 140
  expect desk.r < 70 and desk.b > desk.r
}

test "a stroke leaves blue where it was made, and nowhere else" {
  set_time_limit(12m)
  tab = open_page()
  drag(tab, (100, 100), (250, 100))
  let_pass(tab, 1s)
  look(tab)
  expect is_blue(color_at(tab, 110, 100)) and is_blue(color_at(tab, 240, 100))
  expect is_white(color_at(tab, 180, 125)) and is_white(color_at(tab, 280, 100))
}

test "the page opens on the full sheet, which takes paint from corner to corner, as the postcard does" {
  set_time_limit(12m)
  (address, load) =
    each(("/?lesson=none", "57.599 mg"), ("/?paper=postcard&lesson=none", "14.399 mg"))
  tab = open_page(address: address)
  tab.click("Mop")
  drag(tab, (0, 0), (600, 400))
  look(tab)

  // The bead's top left edge has a glint, so that corner is looked at from a little farther in.
  expect is_blue(color_at(tab, 18, 18)) and is_blue(color_at(tab, 587, 387))
  expect is_blue(color_at(tab, 300, 200)) and is_white(color_at(tab, 300, 250))
  expect tab.texts(css("#balance")) == ["Of {load} from the pans, none is lost."]
}

test "the teacher paints and explains, until the person touches the sheet" {
  set_time_limit(12m)
  tab = open_page(address: "/?paper=scrap&lesson=timing")
  let_pass(tab, 2s)
  expect tab.has_text(css(".caption"), "Three washes")

  drag(tab, (300, 380), (320, 380))
  let_pass(tab, 3s)
  look(tab)
  expect not tab.has_text(css("body"), "Three washes")
  expect is_blue(color_at(tab, 300, 65)) and is_white(color_at(tab, 300, 300))
}

test "masking fluid shows green, and saves the white of the paper from a wash" {
  set_time_limit(12m)
  tab = open_page()
  tab.click("Mask")
  drag(tab, (300, 150), (300, 250))
  tab.click("Permanent rose")
  tab.click("Mop")
  drag(tab, (200, 200), (400, 200))
  look(tab)
  masked = color_at(tab, 300, 200)
  expect masked.g > masked.r + 15

  tab.click("Peel mask")
  look(tab)
  expect is_white(color_at(tab, 300, 200))
  expect is_pink(color_at(tab, 270, 215)) and is_pink(color_at(tab, 330, 185))
}

// A column of the picture, at steps that don't line up with the cells.
fn colors_down(tab: BrowserTab, x: F64) -> List<TestColor> {
  List.filled_by(30, k => color_at(tab, x, 140 + F64(k) * 4))
}

// The line is one cell wide, from 300 to 305, and the picture blends each cell with its neighbors.
test "no color shows beyond the thinnest line of masking fluid, even once it's peeled" {
  set_time_limit(12m)
  tab = open_page()
  look(tab)
  bare = colors_down(tab, 306)
  tab.click("Mask")
  tab.click("Rigger")
  drag(tab, (302.5, 0), (302.5, 400))
  look(tab)
  beside_the_mask = colors_down(tab, 306)

  tab.click("Permanent rose")
  tab.click("Mop")
  tab.type("Color", "200")
  drag(tab, (277, 100), (277, 300))
  tab.click("Rigger")
  drag(tab, (297.5, 100), (297.5, 300))
  look(tab)
  expect colors_down(tab, 297.5).all(is_pink)
  expect colors_down(tab, 306) == beside_the_mask

  tab.click("Peel mask")
  look(tab)
  expect colors_down(tab, 306) == bare
}

test "a tissue blots a fresh wash" {
  set_time_limit(12m)
  tab = open_page()
  drag(tab, (100, 200), (400, 200))
  tab.click("Tissue")
  tab.click("Mop")
  drag(tab, (280, 200), (320, 200))
  look(tab)
  expect is_blue(color_at(tab, 150, 200))

  // The blotted paper is still damp, which makes it gray and not white.
  blotted = color_at(tab, 300, 200)
  expect blotted.b > 215 and blotted.b - blotted.r < 20
}

test "a puddle drips the way that the bead is dragged" {
  set_time_limit(12m)
  tab = open_page()
  tab.click("Mop")
  tab.type("Water", "100")
  tab.type("Color", "200")
  drag(tab, (100, 200), (300, 200))
  look(tab)
  expect is_white(color_at(tab, 350, 200))

  tab.point_at(css(".tilt svg"), 45, 0)
  tab.pointer_down()
  tab.pointer_up()
  let_pass(tab, 5s)
  look(tab)
  expect is_blue(color_at(tab, 350, 200)) and is_white(color_at(tab, 50, 200))
}

test "the map follows a puddle from flooded to dry" {
  set_time_limit(12m)
  tab = open_page()
  expect tab.texts(css("#stages .number")) == ["0%", "0%", "0%", "0%", "0%", "100%"]
  tab.click("Permanent rose")
  tab.click("Mop")
  tab.type("Water", "100")
  drag(tab, (100, 100), (200, 100))
  move_to(tab, 200, 100)
  let_pass(tab, 400ms)
  look(tab)
  expect tab.texts(css("#spot")) == ["Under the brush: flooded paper"]
  expect gauges_at_once(tab).shares.dry == "96%"
  expect is_blue(tab.color_at(css("#damp-map"), 60, 40))
  expect is_white(tab.color_at(css("#damp-map"), 60, 120))

  expect is_pink(color_at(tab, 130, 100))
  tab.click("Show it on the sheet")
  look(tab)
  expect is_blue(color_at(tab, 130, 100))

  tab.set_gpu_drawing(false)
  tab.click("Hair dryer")
  expect becomes_true(10s, () => tab.has_text(css("#spot"), "damp paper"))
  tab.click("Hair dryer")
  look(tab)
  amber = tab.color_at(css("#damp-map"), 80, 40)
  expect amber.r > amber.g > amber.b + 30

  tab.set_gpu_drawing(false)
  tab.click("Hair dryer")
  expect becomes_true(10s, () => tab.has_text(css("#spot"), "nearly dry paper"))
  tab.click("Hair dryer")
  look(tab)
  clay = tab.color_at(css("#damp-map"), 80, 40)
  expect clay.r > clay.b + 20 and clay.g < clay.b + 20

  tab.click("Hair dryer")
  let_pass(tab, 4s)
  look(tab)
  expect tab.texts(css("#stages .number")) == ["0%", "0%", "0%", "0%", "0%", "100%"]
  gray = color_at(tab, 130, 100)
  expect gray.r == gray.g == gray.b and gray.r < 240
}

fn to_a_tenth(figure: Str) -> Text {
  (figure.replace(" mg", "").to_float() else panic("no number")).to_fixed(1)
}

// The round brush covers 22 by 800 points, which is 704 cells of a scrap.
test "the ledger follows one load from the pan to the brush, the sheet and the tissue" {
  set_time_limit(12m)
  tab = open_page()
  tab.type("Color", "200")
  tab.type("Water", "100")
  tab.click("Dip for each stroke")
  let_pass(tab, 400ms)
  expect tab.texts(css("#ledger .number")) == ["1.408 mg", "0.000 mg", "0.000 mg"]
  expect tab.texts(css("#brush-water .number")) == ["100%"]

  // Each cell gets a 704th of what's left, so the 500 or so under these strokes get half the load.
  drag(tab, (100, 100), (500, 100))
  drag(tab, (100, 300), (500, 300))
  let_pass(tab, 400ms)
  [brush, sheet, "0.000 mg"] = tab.texts(css("#ledger .number")) else panic("the tissue has some")
  expect [brush, sheet].map(to_a_tenth) == ["0.7", "0.7"]
  water = gauges_at_once(tab).brush_water.replace("%", "").to_int() else panic("no number")

  // The hairs stir some color back up as they go, but no water, so that runs out a little sooner.
  expect 40 < water < 50

  tab.click("Clean water")
  let_pass(tab, 400ms)
  expect tab.texts(css("#ledger .number")) == ["0.000 mg", sheet, brush]
  expect tab.texts(css("#balance")) == ["Of 1.408 mg from the pans, none is lost."]
}

test "each tool is drawn at the pointer, and the brush shows its color" {
  set_time_limit(12m)
  tab = open_page()
  tab.click("Mop")
  tab.click("Permanent rose")
  move_to(tab, 300, 300)
  look(tab)
  expect is_pink(color_at(tab, 315, 273))
  handle = color_at(tab, 372, 197)
  expect handle.r > handle.g * 2 and handle.r < 140

  // The rose is wiped on the tissue, which is held over the brown board.
  tab.click("Clean water")
  tab.click("Tissue")
  move_to(tab, 300, 0)
  look(tab)
  wad = List.filled_by(9, k => color_at(tab, 280 + F64(k) * 5, -16))
  expect wad.all(color => color.b > 160)
  expect is_white(color_at(tab, 372, 197))

  tab.click("Hair dryer")
  look(tab)
  dryer = color_at(tab, 585, 30)
  expect dryer.r > dryer.g + 80
}

test "spatter leaves separate drops" {
  set_time_limit(12m)
  tab = open_page()
  tab.click("Spatter")
  tab.click("Mop")
  drag(tab, (280, 200), (320, 200))
  look(tab)
  samples = List.filled_by(64, k => color_at(tab, 262.5 + F64(k % 8) * 10, 162.5 + F64(k / 8) * 10))
  expect samples.any(is_blue) and samples.count(is_white) > 25
}

test "a finger that interrupts the teacher's stroke gets its own paint, and no line from the teacher" {
  set_time_limit(12m)
  tab = open_page(address: "/?paper=scrap&lesson=timing")
  let_pass(tab, 600ms)
  (left, top) = pixel_for(tab, 300, 360)
  tab.finger_down(css("#sheet"), left, top)
  let_pass(tab, 400ms)
  tab.finger_up()
  look(tab)
  expect is_blue(color_at(tab, 297, 362))
  for x in 100..500 by 4 { expect is_white(color_at(tab, F64(x), 160)) }
}

test "a new sheet is white, and a lesson starts on another" {
  set_time_limit(12m)
  tab = open_page(address: "/?paper=scrap")
  look(tab)
  (petal, grass) = (color_at(tab, 160, 170), color_at(tab, 300, 325))
  expect petal.r > petal.b + 60 and grass.g > grass.b + 40

  tab.click("New sheet")
  tab.click("Scrap, under a lens")
  let_pass(tab, 400ms)
  look(tab)
  expect is_white(color_at(tab, 160, 170)) and is_white(color_at(tab, 300, 325))
  expect tab.texts(css("#ledger .number")) == ["0.422 mg", "0.000 mg", "0.000 mg"]

  tab.click("Lessons")
  tab.click("Evening lake")
  let_pass(tab, 400ms)
  expect tab.has_text(css(".caption"), "masking fluid")
}

test "painting can go on after the GPU is lost and found" {
  set_time_limit(12m)
  tab = open_page()
  tab.lose_gpu(missing_for: 1s)
  let_pass(tab, 3s)
  drag(tab, (100, 100), (250, 100))
  look(tab)
  expect is_blue(color_at(tab, 180, 100))
}

test "clean water shows as a gray patch" {
  set_time_limit(12m)
  tab = open_page()
  tab.click("Mop")
  tab.click("Clean water")
  drag(tab, (100, 100), (250, 100))
  let_pass(tab, 1s)
  look(tab)
  wet = color_at(tab, 180, 100)
  expect wet.r + 8 < color_at(tab, 180, 200).r and (wet.r - wet.b).abs() < 12
}

// How pale the sheet is along three lines from its middle. One might find a gap in a ragged rim.
fn paleness_from_middle(tab: BrowserTab) -> List<Int> {
  List.filled_by(72, k => {
    (distance, slope) = (F64(k / 3) * 5, F64(k % 3 - 1) * 0.4)
    color_at(tab, 300 + distance, 200 + distance * slope).g
  })
}

test "a drop on a damp wash leaves a pale bloom with a dark rim" {
  set_time_limit(12m)
  tab = open_page()
  tab.click("Mop")
  tab.click("Phthalo blue")
  tab.type("Water", "25")
  for y in 120..=280 by 40 { drag(tab, (180, F64(y)), (420, F64(y))) }
  move_to(tab, 300, 200)
  expect becomes_true(30s, () => tab.has_text(css("#spot"), "damp paper"))
  move_to(tab, 625, 200)
  look(tab)
  before = paleness_from_middle(tab)

  tab.press("w")
  drag(tab, (300, 200), (300, 200))
  let_pass(tab, 5s)
  look(tab)
  after = paleness_from_middle(tab)
  expect after[0] > before[0] + 40
  expect List.filled_by(after.size, k => before[k] - after[k]).any(darkening => darkening > 25)
}

test "a lesson that's left alone gives way to the next, and loses no pigment on the way" {
  set_time_limit(20m)
  tab = open_page(address: "/?paper=scrap")
  let_pass(tab, 55s)
  expect tab.has_text(css(".caption"), "colored glass")
    and tab.has_text(css("#balance"), "none is lost")
  expect becomes_true(10s, () => tab.has_text(css(".caption"), "masking fluid"))
  look(tab)
  expect is_white(color_at(tab, 160, 170))
}
