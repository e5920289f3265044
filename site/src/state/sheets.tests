import test_tabs { BrowserTab, becomes_true, css }
import ../helpers {
  Input, LedgerText, chosen_in, color_at, drag, gauges, gauges_at_once, is_asking, is_blue,
  is_teaching, is_white, ledger, let_pass, lift, look, move_to, open_page, pick, put_down, slide,
  start_again,
}
import ../settings { Tool }

with test_tabs

test "a stroke that's made while the GPU is lost doesn't turn up on the next sheet" {
  set_time_limit(12m)
  tab = open_page()
  tab.lose_gpu(missing_for: 1s)
  let_pass(tab, 200ms)
  drag(tab, (100, 100), (250, 100))
  let_pass(tab, 2s)
  look(tab)
  expect is_white(color_at(tab, 180, 100))
}

// No time passes, so the taps are all still waiting for a step, as they would be on a slow GPU.
fn tap_quickly(tab: BrowserTab) {
  for x in 100..=500 by 50 {
    move_to(tab, F64(x), 200)
    tab.pointer_down()
    tab.pointer_up()
  }
}

test "a new sheet is dry and bare, whatever was being done to the last one" {
  set_time_limit(12m)
  tab = open_page()
  for tool in ["Brush", "Spatter", "Mask"] {
    for loses_gpu in [false, true] {
      tab.click(tool)
      tap_quickly(tab)
      if loses_gpu {
        tab.lose_gpu(missing_for: 1s)
        let_pass(tab, 2s)
      } else {
        expect start_again(tab)
      }

      let_pass(tab, 1s)
      move_to(tab, 500, 200)
      expect gauges(tab).shares.dry == "100%"
      expect tab.texts(css("#spot")) == ["Under the brush: dry paper"]
    }
  }
}

test "an address that names no known paper or lesson gives a bare full sheet" {
  set_time_limit(12m)
  tab = open_page(width: 1360, height: 800, address: "/?paper=napkin&lesson=tulips")
  expect ledger(tab) == LedgerText { brush: "10.559 mg", total: "10.559 mg" }
    and not is_teaching(tab)
  expect gauges_at_once(tab).shares.dry == "100%"
  expect chosen_in(tab, "New sheet") == ["Full sheet"] and chosen_in(tab, "Lessons").is_empty()
}

// ## Keeping a painting

fn tells_of_loss(tab: BrowserTab) -> Bool {
  tab.has_text(css("body"), "Your painting was lost, because the browser took its GPU away.")
}

test "a lesson replaces a painting only once the person has agreed" {
  set_time_limit(12m)
  tab = open_page()
  drag(tab, (300, 30), (500, 30))
  painted = ledger(tab)
  pick(tab, "Lessons", "Poppies")
  expect is_asking(tab)

  tab.press("escape")
  expect ledger(tab) == painted and not is_asking(tab)
  expect not is_teaching(tab) and chosen_in(tab, "Lessons").is_empty()
  look(tab)
  expect is_blue(color_at(tab, 400, 30))

  pick(tab, "Lessons", "Poppies")
  tab.click("Replace it")
  let_pass(tab, 400ms)
  expect is_teaching(tab) and chosen_in(tab, "Lessons") == ["Poppies"]
  look(tab)
  expect is_white(color_at(tab, 400, 30))
}

test "the controls don't make a sheet the person's own, but a line of masking fluid does" {
  set_time_limit(12m)
  tab = open_page(address: "/?paper=scrap&lesson=timing")
  let_pass(tab, 600ms)
  tab.click("Viridian")
  tab.press_in(css(".tilt svg"), "down")
  pick(tab, "New sheet", "Scrap, under a lens")
  expect not is_asking(tab)

  tab.click("Mask")
  tab.focus(css("#sheet"))
  tab.key_down("space")
  for _ in 0..3 {
    tab.press("right")
    let_pass(tab, 140ms)
  }

  tab.key_up("space")
  pick(tab, "New sheet", "Postcard, from closer")
  expect is_asking(tab)

  tab.press("h")
  tab.click("Keep painting")
  let_pass(tab, 400ms)
  expect tab.attribute("Hair dryer", "aria-pressed") == "false"
  expect chosen_in(tab, "New sheet") == ["Scrap, under a lens"]
  expect tab.texts(css("#spot b")) == ["masking fluid"]
}

test "the browser asks before a painting is reloaded, and not before an untouched sheet is" {
  set_time_limit(12m)
  tab = open_page()
  tab.reload()
  let_pass(tab, 400ms)
  expect tab.browser_messages().is_empty()

  drag(tab, (100, 100), (250, 100))
  tab.reload()
  expect tab.browser_messages() == ["Leave site?"]
}

test "the page says when a lost GPU has taken a painting, and not when it took a lesson" {
  set_time_limit(12m)
  tab = open_page()
  drag(tab, (100, 100), (250, 100))
  tab.lose_gpu(missing_for: 1s)
  let_pass(tab, 200ms)
  expect tells_of_loss(tab)
  let_pass(tab, 10s)
  expect tells_of_loss(tab)

  pick(tab, "New sheet", "Scrap, under a lens")
  expect not is_asking(tab) and not tells_of_loss(tab)

  pick(tab, "Lessons", "Four drops")
  let_pass(tab, 600ms)
  tab.lose_gpu(missing_for: 1s)
  let_pass(tab, 200ms)
  expect not tells_of_loss(tab)
  let_pass(tab, 3s)
  expect is_teaching(tab) and not tells_of_loss(tab)
}

test "the briefest touch of any tool makes a sheet the person's own, even the teacher's" {
  set_time_limit(12m)
  tab = open_page()
  for tool in Tool.all {
    for input in Input.all {
      tab.click(tool.label)
      pick(tab, "Lessons", "Four drops")
      let_pass(tab, 200ms)
      put_down(tab, input)
      lift(tab, input)
      expect (tool, input, start_again(tab)) == (tool, input, true)
      expect not start_again(tab)
    }
  }
}

test "a tool on the board makes the sheet the person's own just when it reaches the paper" {
  set_time_limit(12m)
  tab = open_page()
  drag(tab, (100, 418), (500, 418))
  expect not start_again(tab)

  tab.click("Mop")
  drag(tab, (100, 412), (500, 412))
  expect start_again(tab)

  // The pointer is never on the sheet, but the brush trails it, and cuts the corner.
  tab.click("Round")
  move_to(tab, -25, 200)
  tab.pointer_down()
  move_to(tab, -25, -25)
  move_to(tab, 300, -25)
  tab.pointer_up()
  expect gauges(tab).shares.dry != "100%"
  expect start_again(tab)
}

test "no control makes a sheet the person's own, and nor does moving the tool over it" {
  set_time_limit(12m)
  tab = open_page(address: "/?paper=scrap&lesson=timing")
  let_pass(tab, 600ms)
  for label in ["Peel mask", "Spatter", "Mop", "Viridian", "Dip for each stroke", "Hair dryer"] {
    tab.click(label)
  }

  tab.type("Water", "80")
  for key in ["b", "t", "w", "h", "d", "left"] { tab.press_in(css("#sheet"), key) }
  move_to(tab, 300, 200)
  let_pass(tab, 400ms)
  expect not start_again(tab)
}

test "every item of both menus asks first, and keeping the painting changes nothing" {
  set_time_limit(12m)
  tab = open_page()
  tab.click("Mask")
  drag(tab, (100, 100), (250, 100))
  move_to(tab, 200, 100)
  let_pass(tab, 400ms)
  before = tab.screen()
  expect before.contains("masking fluid")
  for menu in ["New sheet", "Lessons"] {
    tab.click(menu)
    items = tab.texts(css("[role=menuitemradio]"))
    tab.press("escape")
    expect items.size >= 3
    for item in items {
      pick(tab, menu, item)
      tab.click("Keep painting")
      let_pass(tab, 400ms)
      expect (item, tab.screen()) == (item, before)
    }
  }

  expect chosen_in(tab, "New sheet") == ["Scrap, under a lens"]
  expect chosen_in(tab, "Lessons").is_empty()
}

test "while the question is open the sheet dries, and no shortcut reaches it" {
  set_time_limit(12m)
  tab = open_page()
  tab.click("Hair dryer")
  tab.click("Spatter")
  drag(tab, (100, 100), (250, 100))
  pick(tab, "Lessons", "Poppies")
  expect gauges_at_once(tab).shares.dry != "100%"
  controls = tab.texts(css("#recipe, [aria-pressed=true], input:checked"))
  for key in ["b", "t", "w", "h", "d"] {
    tab.press(key)
    expect tab.attribute(css("[aria-label=Spatter]"), "aria-pressed") == "true"
    expect tab.texts(css("#recipe, [aria-pressed=true], input:checked")) == controls
  }

  expect becomes_true(10s, () => gauges_at_once(tab).shares.dry == "100%")
  expect is_asking(tab)
}

test "a tool that's held down as the question opens is lifted, and doesn't stick" {
  set_time_limit(12m)
  tab = open_page()
  tab.click("Spatter")
  for input in Input.all {
    put_down(tab, input)
    let_pass(tab, 200ms)
    tab.press_in("Lessons", "enter")
    tab.press_in("Poppies", "enter")
    painted = ledger(tab)
    slide(tab, input, css("dialog"))
    expect (input, ledger(tab)) == (input, painted)

    lift(tab, input)
    tab.press("escape")
    move_to(tab, 100, 100)
    expect (input, ledger(tab)) == (input, painted)
    drag(tab, (100, 300), (200, 300))
    expect ledger(tab) != painted
  }
}

test "word of a lost painting outlasts all but the next stroke, new sheet or lesson" {
  set_time_limit(12m)
  tab = open_page()
  for input in Input.all {
    // The stroke that was under way goes with its sheet, and one on no sheet is no stroke.
    put_down(tab, input)
    let_pass(tab, 200ms)
    expect not tells_of_loss(tab)
    tab.lose_gpu(missing_for: 1s)
    let_pass(tab, 2500ms)
    slide(tab, input, css("#sheet"))
    let_pass(tab, 200ms)
    lift(tab, input)
    tab.lose_gpu(missing_for: 1s)
    let_pass(tab, 200ms)
    put_down(tab, input)
    lift(tab, input)
    let_pass(tab, 2300ms)
    tab.click("Viridian")
    expect (input, tells_of_loss(tab)) == (input, true)
  }

  pick(tab, "Lessons", "Four drops")
  expect not is_asking(tab) and not tells_of_loss(tab)
}

test "once a painting is replaced or lost, nothing asks about it" {
  set_time_limit(12m)
  tab = open_page()
  drag(tab, (100, 100), (250, 100))
  expect start_again(tab)
  tab.reload()
  let_pass(tab, 400ms)

  drag(tab, (100, 100), (250, 100))
  pick(tab, "Lessons", "Poppies")
  tab.lose_gpu(missing_for: 1s)
  let_pass(tab, 3s)
  expect tells_of_loss(tab) and not is_asking(tab) and not is_teaching(tab)
  tab.reload()
  expect tab.browser_messages().is_empty()
}
