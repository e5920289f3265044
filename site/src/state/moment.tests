import test_tabs { BrowserTab, TestColor, css }
import ../helpers {
  Gauges, Input, LedgerText, balance, chosen_in, clock, drag, gauges, gauges_at_once, is_paused,
  is_teaching, keep_true_time, ledger, let_pass, lift, look, move_to, open_page, paint_box, pick,
  picture, put_down, read_comparison, set_four_aside, slide, spot_at, start_again, units_on,
}

with test_tabs

test "going back undoes stains, blots, peeling and drying, as often as it's done" {
  set_time_limit(12m)
  tab = open_page()
  tab.click("Mask")
  drag(tab, (300, 100), (300, 300))
  tab.click("Permanent rose")
  tab.click("Mop")
  drag(tab, (200, 200), (400, 200))
  for _ in 0..2 { tab.press_in(css(".tilt svg"), "down") }
  tab.click("Pause")
  tab.click("Keep this moment")
  as_kept = (gauges(tab), picture(tab), paint_box(tab))
  expect as_kept.2.has("Permanent rose: smooth, stains") and as_kept.2.has("Tilt 20°")

  tab.click("Phthalo blue")
  drag(tab, (150, 150), (450, 250))
  tab.click("Spatter")
  drag(tab, (150, 250), (450, 150))
  tab.click("Tissue")
  drag(tab, (220, 200), (260, 200))
  for label in ["Peel mask", "Hair dryer", "Mix", "Dip for each stroke", "Rigger"] {
    tab.click(label)
  }

  tab.type("Water", "90")
  tab.type("Color", "150")
  for _ in 0..2 { tab.press_in(css(".tilt svg"), "up") }
  expect test_tabs.becomes_true(20s, () => gauges_at_once(tab).shares.dry == "100%")
  expect picture(tab) != as_kept.1
  tab.click("Pause")
  tab.click("Go back")
  expect (gauges(tab), picture(tab), paint_box(tab)) == as_kept and clock(tab) == "Try 2 0.0 s"

  tab.click("Pause")
  tab.click("Tissue")
  drag(tab, (220, 200), (260, 200))
  expect gauges(tab) != as_kept.0
  tab.click("Pause")
  tab.click("Go back")
  expect (gauges(tab), picture(tab), paint_box(tab)) == as_kept and clock(tab) == "Try 3 0.0 s"
}

test "going back puts pigment back in its pan, and leaves the damp showing" {
  set_time_limit(12m)
  tab = open_page()
  drag(tab, (200, 200), (260, 200))
  tab.press("k")
  as_kept = ledger(tab)
  expect as_kept.tissue == "0.000 mg" and balance(tab) == "Of 0.422 mg from the pans, none is lost."

  tab.click("Viridian")
  tab.press("d")
  expect ledger(tab).tissue != "0.000 mg"
    and balance(tab) == "Of 0.844 mg from the pans, none is lost."

  tab.press("g")
  let_pass(tab, 70ms)
  expect gauges_at_once(tab).ledger == as_kept
  expect balance(tab) == "Of 0.422 mg from the pans, none is lost."
  expect tab.texts(css("#recipe")) == ["Ultramarine: grainy, lifts"]
  expect tab.is_checked("Show it on the sheet")
}

test "a choice that's made just before keeping is in the moment, and one just before going back isn't" {
  set_time_limit(12m)
  tab = open_page()
  tab.click("Mask")
  drag(tab, (100, 100), (200, 100))
  for key in ["w", "k"] { tab.press(key) }
  for label in ["Viridian", "Peel mask", "Go back"] { tab.click(label) }
  move_to(tab, 150, 100)
  expect ledger(tab) == LedgerText { tissue: "0.422 mg", total: "0.422 mg" }
  expect tab.texts(css("#brush-water .number, #spot b")) == ["masking fluid", "100%"]
}

test "keeping or going back ends a stroke, and the held tool makes no mark" {
  set_time_limit(12m)
  tab = open_page()
  for input in Input.all {
    _ = start_again(tab)
    put_down(tab, input)
    let_pass(tab, 200ms)
    tab.press("k")
    as_kept = ledger(tab)
    slide(tab, input, css("#sheet"))
    expect (input, ledger(tab)) == (input, as_kept)

    lift(tab, input)
    put_down(tab, input)
    expect ledger(tab) != as_kept
    tab.press("g")
    slide(tab, input, css("#sheet"))
    expect (input, ledger(tab)) == (input, as_kept)
    lift(tab, input)
  }
}

test "keeping a moment ends a lesson, and the moment goes with its sheet" {
  set_time_limit(12m)
  tab = open_page(address: "/?paper=scrap&lesson=timing")
  let_pass(tab, 600ms)
  for key in ["g", "c"] { tab.press(key) }
  expect is_teaching(tab) and clock(tab) == "" and tab.count(css("dialog")) == 0
  expect tab.is_disabled("Go back") and tab.is_disabled("Compare")

  teachers = paint_box(tab)
  tab.press("k")
  expect not is_teaching(tab) and chosen_in(tab, "Lessons").is_empty()
  expect clock(tab) == "Try 1 0.0 s" and paint_box(tab) == teachers
  as_kept = ledger(tab)
  tab.press("g")
  expect ledger(tab) == as_kept

  // Choosing the same size again loads the brush as the box says.
  tab.click("Mop")
  expect ledger(tab) == as_kept

  pick(tab, "New sheet", "Scrap, under a lens")
  expect tab.has_text(css("dialog"), "The moment and its tries will go too.")
  tab.click("Replace it")
  expect clock(tab) == "" and tab.is_disabled("Go back")

  drag(tab, (100, 100), (200, 100))
  pick(tab, "Lessons", "Poppies")
  expect not tab.has_text(css("dialog"), "moment")
}

test "a moment that's kept in a lesson has the teacher's paint box and tilt" {
  set_time_limit(12m)
  tab = open_page(width: 1360, height: 800)
  pick(tab, "Lessons", "Jellyfish")
  expect test_tabs.becomes_true(1m, () => {
    tab.texts(css(".caption"))[0].starts_with("Tilt the board")
  })

  tab.press("k")
  expect not is_teaching(tab) and tab.attribute("Round", "aria-pressed") == "true"
  expect tab.texts(css("#recipe, #tilt")) == ["Ultramarine: grainy, lifts", "Tilt 14°"]
  expect tab.value("Water") == "100" and tab.value("Color") == "130"

  tab.press_in(css(".tilt svg"), "up")
  expect tab.texts(css("#tilt")) == ["Level"]
  tab.press("g")
  expect tab.texts(css("#tilt")) == ["Tilt 14°"]
}

test "both questions behave as New sheet's does" {
  set_time_limit(12m)
  (key, title) = each(("g", "Discard Try 1?"), ("k", "Discard the tries that are set aside?"))
  tab = open_page()
  keep_true_time(tab)
  set_four_aside(tab)
  put_down(tab, :mouse)
  let_pass(tab, 200ms)
  tab.press(key)
  expect tab.is_visible(title) and tab.is_focused("Cancel")

  // The sheet goes on drying, and takes no stroke or shortcut.
  (painted, chosen) = (ledger(tab), paint_box(tab))
  slide(tab, :mouse, css("dialog"))
  for shortcut in ["t", "w", "h", "p", "k", "g", "c"] { tab.press(shortcut) }
  expect ledger(tab) == painted and paint_box(tab) == chosen and not is_paused(tab)
  expect tab.count(css("dialog")) == 1
  lift(tab, :mouse)
  tab.click("Cancel")
  expect clock(tab) == "Try 5 1.0 s" and ledger(tab) == painted

  tab.press(key)
  tab.lose_gpu(missing_for: 1s)
  let_pass(tab, 2500ms)
  expect not tab.is_visible(title) and clock(tab) == ""
  expect tab.has_text(css(".caption"), "Your painting and its tries were lost")
  tab.press("k")
  expect clock(tab) == "Try 1 0.0 s" and not tab.has_text(css(".caption"), "lost")
}

test "going back leaves the tool where the pointer is, even before the next step" {
  set_time_limit(12m)
  tab = open_page()
  tab.press("k")
  move_to(tab, 300, 200)
  let_pass(tab, 400ms)

  // On a fast screen, many frames have no step.
  tab.set_frame_rate(240)
  for _ in 0..4 {
    tab.press("g")
    let_pass(tab, 21ms)
    expect tab.texts(css("#spot b")) == ["dry paper"]
  }
}

fn lay_a_running_wash(tab: BrowserTab) {
  for label in ["Brush", "Mop"] { tab.click(label) }
  tab.type("Water", "100")
  while tab.texts(css("#tilt")) != ["Level"] { tab.press_in(css(".tilt svg"), "up") }

  // The paper's grain is drawn just once, as the sheet is taped down.
  tab.set_gpu_drawing(true)
  _ = start_again(tab)
  look(tab)
  drag(tab, (180, 100), (420, 100))
  for _ in 0..4 { tab.press_in(css(".tilt svg"), "down") }
  tab.click("Spatter")
  let_pass(tab, 400ms)
}

// Ends paused, at 8.0 s.
fn spatter_in_the_third_second(tab: BrowserTab) -> (Gauges, List<TestColor>) {
  let_pass(tab, 2s)
  move_to(tab, 300, 160)
  tab.pointer_down()
  let_pass(tab, 1s)
  tab.pointer_up()
  let_pass(tab, 5s)
  tab.press("p")
  (gauges(tab), picture(tab))
}

test "the same spatter gives the same painting in each try, after a pause, and with no moment" {
  set_time_limit(20m)
  tab = open_page()
  keep_true_time(tab)
  lay_a_running_wash(tab)
  tab.press("k")
  first = spatter_in_the_third_second(tab)
  expect clock(tab) == "Try 1 8.0 s"

  tab.press("g")
  move_to(tab, 100, 300)
  let_pass(tab, 350ms)
  tab.press("p")
  expect spatter_in_the_third_second(tab) == first and clock(tab) == "Try 2 8.0 s"

  lay_a_running_wash(tab)
  expect spatter_in_the_third_second(tab) == first and clock(tab) == ""
}

test "tries that have gone leave no memory behind" {
  set_time_limit(12m)
  tab = open_page()
  tab.press("p")
  var sizes = List<Int>()
  for _ in 0..3 {
    set_four_aside(tab)
    tab.press("c")
    let_pass(tab, 140ms)
    tab.click("Carry on with Try 2")
    tab.press("k")
    tab.click("Discard them")
    let_pass(tab, 400ms)
    sizes.push(tab.memory())
  }

  // One scrap takes about two megabytes.
  expect sizes[2] - sizes[1] < 100_000
}

// ## Keeping the brush

test "a kept brush comes with the paint box, but the tilt, the dryer and the clock go back" {
  set_time_limit(12m)
  tab = open_page()
  for key in ["w", "p", "k"] { tab.press(key) }
  for label in ["Keep my brush", "Spatter", "Mop"] { tab.click(label) }
  tab.type("Water", "50")
  tab.type("Color", "150")
  for label in ["Mix", "Dip for each stroke", "Hair dryer"] { tab.click(label) }
  for _ in 0..2 { tab.press_in(css(".tilt svg"), "down") }
  expect tab.texts(css("#tilt")) == ["Tilt 20°"]

  // Half a load is a whisker under 50%, and the gauge rounds down.
  expect gauges(tab).brush_water == "49%"

  tab.click("Go back")
  for label in ["Spatter", "Mop", "Clean water"] {
    expect (label, tab.attribute(label, "aria-pressed")) == (label, "true")
  }

  expect tab.value("Water") == "50"
    and tab.value("Color") == "150"
    and gauges(tab).brush_water == "49%"
  expect tab.is_checked("Mix") and not tab.is_checked("Dip for each stroke")
  expect tab.texts(css("#tilt")) == ["Level"]
  expect tab.attribute("Hair dryer", "aria-pressed") == "false" and clock(tab) == "Try 2 0.0 s"
}

test "a kept brush stays worked down, and the moment and each try still have their own" {
  set_time_limit(12m)
  tab = open_page()
  tab.press("w")
  for label in ["Dip for each stroke", "Keep this moment", "Keep my brush"] { tab.click(label) }
  expect gauges(tab).brush_water == "100%"
  drag(tab, (100, 200), (500, 200))
  expect gauges(tab).brush_water == "68%"

  tab.click("Go back")
  expect gauges(tab).shares.dry == "100%" and gauges(tab).brush_water == "68%"
  drag(tab, (100, 300), (500, 300))
  expect gauges(tab).brush_water == "46%"

  for label in ["Keep my brush", "Go back"] { tab.click(label) }
  expect gauges(tab).brush_water == "100%"

  for label in ["Keep my brush", "Compare", "Carry on with Try 1"] { tab.click(label) }
  expect gauges(tab).brush_water == "68%" and tab.is_checked("Keep my brush")
  expect spot_at(tab, 300, 200) != "dry paper" and spot_at(tab, 300, 300) == "dry paper"
}

test "going back with the brush still ends a stroke, and the held tool makes no mark" {
  set_time_limit(12m)
  tab = open_page()
  for label in ["Keep this moment", "Keep my brush", "Mask"] { tab.click(label) }
  move_to(tab, 100, 200)
  tab.pointer_down()
  expect spot_at(tab, 300, 200) == "masking fluid"
  tab.press("g")
  for x in [300.0, 400.0, 500.0, 200.0] { expect spot_at(tab, x, 200) == "dry paper" }

  tab.pointer_up()
  expect tab.attribute("Mask", "aria-pressed") == "true"
  expect read_comparison(tab)[1] == "Try 2: not touched"
}

test "the page opens with the switch off, and going back then gives the moment's brush" {
  set_time_limit(12m)
  tab = open_page()
  expect not tab.is_checked("Keep my brush")
  for label in ["Keep this moment", "Mop", "Viridian", "Go back"] { tab.click(label) }
  expect tab.texts(css(".paint-box [aria-pressed=true]")).has("Round")
  expect tab.texts(css("#recipe")) == ["Ultramarine: grainy, lifts"]
}

test "the switch leaves a lesson and a pause alone, and outlasts a sheet, a lesson and the GPU" {
  set_time_limit(12m)
  tab = open_page(address: "/?paper=scrap&lesson=timing")
  let_pass(tab, 600ms)
  tab.press("p")
  tab.press_in("Pause", "tab")
  tab.press("space")
  let_pass(tab, 200ms)
  expect tab.is_checked("Keep my brush") and is_paused(tab)
  expect is_teaching(tab) and chosen_in(tab, "Lessons") == ["Four drops"]

  pick(tab, "New sheet", "Scrap, under a lens")
  expect tab.count(css("dialog")) == 0 and not is_teaching(tab) and tab.is_checked("Keep my brush")
  tab.lose_gpu(missing_for: 1s)
  let_pass(tab, 2500ms)
  expect tab.is_checked("Keep my brush")
  pick(tab, "Lessons", "Poppies")
  let_pass(tab, 200ms)
  expect is_teaching(tab) and tab.is_checked("Keep my brush")
}

test "a brush of another color is kept over the very sheet that was, and the ledger adds up" {
  set_time_limit(12m)
  tab = open_page()
  tab.click("Mop")
  drag(tab, (200, 200), (400, 200))
  for key in ["p", "k"] { tab.press(key) }
  as_kept = (gauges(tab), picture(tab), paint_box(tab))
  on_sheet = units_on(tab, "sheet")

  for label in ["Keep my brush", "Round", "Permanent rose", "Mix", "Aureolin"] { tab.click(label) }
  drag(tab, (150, 200), (450, 200))
  tab.press("p")
  (left, chosen, on_brush) = (gauges(tab), paint_box(tab), units_on(tab, "brush"))
  tab.press("g")
  back = gauges(tab)
  expect back.shares == as_kept.0.shares and picture(tab) == as_kept.1
  expect units_on(tab, "sheet") == on_sheet > 0 and units_on(tab, "brush") == on_brush > 0
  expect back.brush_water == left.brush_water and paint_box(tab) == chosen
  expect balance(tab).ends_with("none is lost.")

  // The brush is kept from one try to the next, and the ledger doesn't creep.
  tab.press("g")
  expect gauges(tab) == back

  for label in ["Keep my brush", "Go back"] { tab.click(label) }
  expect (gauges(tab), picture(tab), paint_box(tab)) == as_kept
  for label in ["Keep my brush", "Compare", "Carry on with Try 1"] { tab.click(label) }
  expect gauges(tab) == left and paint_box(tab) == chosen
}

test "a paint that's chosen just before going back is kept, even if a question comes first" {
  set_time_limit(12m)
  tab = open_page()
  tab.click("Keep my brush")
  set_four_aside(tab)
  tab.click("Viridian")
  tab.press("g")
  tab.click("Discard it")
  expect ledger(tab) == LedgerText { brush: "0.422 mg", tissue: "0.422 mg", total: "0.844 mg" }
  expect tab.texts(css("#recipe")) == ["Viridian: grainy, lifts"]

  // The viridian was taken after the moment, so it's in its pan again.
  for key in ["w", "g"] { tab.press(key) }
  tab.click("Discard it")
  expect ledger(tab) == LedgerText { tissue: "0.422 mg", total: "0.422 mg" }
    and gauges(tab).brush_water == "100%"
  expect balance(tab) == "Of 0.422 mg from the pans, none is lost."
}
