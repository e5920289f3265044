// The stages that painters name as paper dries. Timing a stroke means knowing which one it's at.
import ../rules/cell { Cell }
import ./paper { absorbency, setting_dampness }
import ./units { water_units }

pub table Stage | label: Str   | color: u32 | advice: Str {
  flooded       | "Flooded"    | 0x27479e   | "runs if it's tilted"
  wet           | "Wet"        | 0x4a9fd8   | "color melts in"
  moist         | "Moist"      | 0x86d5b8   | "soft edges hold"
  damp          | "Damp"       | 0xf2b544   | "a fresh wash will bloom"
  nearly_dry    | "Nearly dry" | 0xd69c86   | "it may still bloom"
  dry           | "Dry"        | 0xffffff   | "edges are crisp"
}

pub const stage_count = 6

// The most water at each of these stages. They're whole numbers, so that a claim holds on any
// GPU.
const nearly_dry_fibers = water_units(absorbency * setting_dampness)
const moist_film = water_units(0.4)
const wet_film = water_units(1.8)

// Paper with one unit of water isn't dry yet, since the rules let color in until that's gone.
pub fn stage_of(cell: Cell) -> Stage {
  claim (result == :dry) == (cell.film == 0 and cell.soaked == 0)
  claim (result is :damp | :nearly_dry) == (cell.film == 0 and cell.soaked > 0)

  if cell.is_dry() { return :dry }
  if cell.film == 0 {
    return if cell.soaked <= nearly_dry_fibers { :nearly_dry } else { :damp }
  }

  if cell.film <= moist_film { :moist } else if cell.film <= wet_film { :wet } else { :flooded }
}

test "a cell's stage follows its water, down to the last unit" {
  expect stage_of(Cell {}) == :dry and stage_of(Cell { soaked: 1 }) == :nearly_dry
  expect stage_of(Cell { soaked: 5898 }) == :nearly_dry and stage_of(Cell { soaked: 5899 }) == :damp
  expect stage_of(Cell { film: 1 }) == :moist and stage_of(Cell { film: 65_536 }) == :wet
  expect stage_of(Cell { film: 200_000 }) == :flooded
  expect [26_214, 26_215, 117_964, 117_965].map(film => stage_of(Cell { film: i32(film) }))
    == [:moist, :wet, :wet, :flooded]
}
