import test_tabs
import ../helpers { LedgerText, drag, gauges_at_once, ledger, let_pass, move_to, open_page }
import ../layout { Paper }

// No page test can see a leak, since the rules never allow one.
test "the ledger owns up to a leak, however small, and to pigment from nowhere" {
  even = Accounts { dipped: 524_288_000, brush: 500_000_000, sheet: 24_000_000, tissue: 288_000 }
  expect balance(even) == "Of 2.000 mg from the pans, none is lost."
  expect balance(Accounts { ..even, sheet: 23_999_998 })
    == "Of 2.000 mg from the pans, 2 units are lost."
  expect balance(Accounts { ..even, tissue: 288_005 })
    == "Of 2.000 mg from the pans, -5 units are lost."
}

// What a figure says, in millionths of a milligram. One that's too small to show counts as nothing.
fn value_of(figure: Str) -> Int {
  if figure.starts_with("<") { return 0 }
  number = figure.replace(" mg", "").to_float() else panic("not a figure: {figure}")
  (number * 1_000_000).round().to_int_clamped()
}

fn adds_up(figures: LedgerText) -> Bool {
  value_of(figures.brush) + value_of(figures.sheet) + value_of(figures.tissue)
    == value_of(figures.total)
}

fn reads_zero(figure: Str) -> Bool { value_of(figure) == 0 and not figure.starts_with("<") }

test "the figures add up to the total after each stroke" with test_tabs {
  set_time_limit(12m)
  tab = open_page()
  untouched = ledger(tab)
  expect reads_zero(untouched.sheet) and reads_zero(untouched.tissue)

  var seen = List<LedgerText>()
  for (from, to, y) in [(200.0, 260.0, 200.0), (100.0, 400.0, 100.0), (100.0, 400.0, 300.0)] {
    drag(tab, (from, y), (to, y))
    seen.push(ledger(tab))
  }

  tab.click("Viridian")
  drag(tab, (100, 250), (300, 250))
  seen.push(ledger(tab))
  expect seen.filter(figures => not adds_up(figures)) == []
  expect value_of(seen[0].sheet) > 0
}

test "a short stroke reads above zero on each paper" with test_tabs {
  set_time_limit(12m)
  tab = open_page(address: "/?paper={each(Paper.all).name}&lesson=none")
  drag(tab, (200, 200), (260, 200))
  figures = ledger(tab)
  expect value_of(figures.sheet) > 0 and adds_up(figures)
}

// The brush, the sheet and the tissue, and then the total.
fn ledger_for(amounts: [Int]) -> List<Text> {
  (brush, sheet, tissue) = (amounts[0], amounts[1], amounts[2])
  shown = Figures.of(Accounts { dipped: amounts.sum(), brush, sheet, tissue })
  [shown.brush, shown.sheet, shown.tissue, shown.total].map(milligrams)
}

// Scaling down by a drawn power of two gives amounts of every size, from a unit to a gram.
type Halvings = Int where 0 <= it <= 38

test "any three amounts are written as figures that are true, and add up" (
  drawn: [(u16, Halvings); 3],
) {
  amounts = drawn.map(((size, halvings)) => (Int(size) * 4_000_037) >> halvings)
  written = ledger_for(amounts)
  expect written[..3].sum(value_of) == value_of(written[3])
  for k, amount in amounts + [amounts.sum()] {
    // A thousandth of a milligram is 262,144 units.
    expect (value_of(written[k]) / 1000 * 262_144 - amount).abs() < 262_144
    expect reads_zero(written[k]) == (amount == 0)
  }

  if amounts.count(amount => 0 < amount < 262_144) == 1 { expect written[..3].has("<0.001 mg") }
}

fn ledger_for_micrograms(amounts: [F64]) -> List<Text> {
  ledger_for(amounts.map(amount => (amount * 262_144).to_int_clamped()))
}

test "a trace counts as nothing, unless two of them are needed to make up the total" {
  expect ledger_for([0, 0, 0]) == ["0.000 mg", "0.000 mg", "0.000 mg", "0.000 mg"]
  expect ledger_for([1, 0, 0]) == ["<0.001 mg", "0.000 mg", "0.000 mg", "<0.001 mg"]
  expect ledger_for_micrograms([0.9, 1421.2, 0])
    == ["<0.001 mg", "1.422 mg", "0.000 mg", "1.422 mg"]
  expect ledger_for_micrograms([0.9, 5.1, 0.8])
    == ["<0.001 mg", "0.006 mg", "<0.001 mg", "0.006 mg"]
  expect ledger_for_micrograms([0.9, 5.7, 0.8]) == ["0.001 mg", "0.006 mg", "<0.001 mg", "0.007 mg"]
}

test "the figures that are nearest to the next microgram are the ones rounded up" {
  expect ledger_for_micrograms([10.4, 20.7, 30.5])
    == ["0.010 mg", "0.021 mg", "0.030 mg", "0.061 mg"]
  expect ledger_for_micrograms([7.75, 7.75, 7.75])
    == ["0.008 mg", "0.008 mg", "0.007 mg", "0.023 mg"]
}

// The round brush takes 704 cells' worth at a strength of 0.6. Its ultramarine went on the tissue.
test "spatter with no water leaves all the rose on the brush" with test_tabs {
  set_time_limit(12m)
  tab = open_page()
  tab.type("Water", "0")
  tab.click("Spatter")
  tab.click("Permanent rose")
  move_to(tab, 300, 200)
  tab.pointer_down()
  let_pass(tab, 5s)
  expect ledger(tab) == LedgerText { brush: "0.422 mg", tissue: "0.422 mg", total: "0.844 mg" }
  expect gauges_at_once(tab).shares.dry == "100%"
}
