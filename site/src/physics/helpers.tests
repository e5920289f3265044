import gpu
import shading { Vec2, vec2 }
import ../rules/cell { Cell }
import ../rules/pigment { Pigment }
import ../rules/trade { Trade }
import ./painting { Conditions, Painting, center_of }
import ./units { depth, pigment_units, steps_per_second, strength, water_units }

const side = 48
pub const middle = vec2(24, 24)

// A sheet that is quicker to step than any of the papers.
pub fn small_square() -> Painting { Painting.new(side, side, 1) }

// Lays a perfectly even disk of paint, which no real brush could.
pub fn pour(edit sheet: Painting, radius: F32, deep: F32, pigment: Pigment, strong: F32) {
  var wanted = sheet.studio.kit().tissue, trade = Trade { poured: water_units(deep) }
  wanted.water.held = 1 << 40
  wanted.pigments[pigment.slot()].held = 1 << 40
  trade.painted[pigment.slot()] = pigment_units(strong)
  trades = gpu.Buffer.filled_by(side * side, k => {
    if (center_of(k % side, k / side) - middle).length() < radius { some(trade) } else { none }
  })

  sheet.studio.dip(wanted)
  sheet.studio.touch(:brush, 0, side, trades)
}

pub fn leave(edit sheet: Painting, seconds: Int, conditions: Conditions = Conditions {}) {
  for _ in 0..seconds * steps_per_second { sheet.step(conditions) }
}

// Returns how many seconds it took until every cell was done.
pub fn leave_until(
  edit sheet: Painting,
  is_done: fn(Cell) -> Bool,
  conditions: Conditions = Conditions {},
) -> Int {
  for seconds in 0..120 {
    if sheet.studio.cells.items().all(is_done) { return seconds }
    leave(edit sheet, 1, conditions)
  }

  panic("The sheet never got there.")
}

// The mean of a measure, over the cells whose centers pass the test.
pub fn mean(sheet: Painting, is_in: fn(Vec2) -> Bool, measure: fn(Cell) -> F32) -> F32 {
  var sum: F32 = 0, count: F32 = 0
  for k, cell in sheet.studio.cells.items() {
    if not is_in(center_of(k % sheet.studio.width, k / sheet.studio.width)) { continue }
    sum += measure(cell)
    count += 1
  }

  sum / count
}

pub fn color_in_ring(sheet: Painting, pigment: Pigment, inner: F32, outer: F32) -> F32 {
  mean(
    sheet,
    at => inner <= (at - middle).length() < outer,
    cell => strength(cell.pigment(pigment.slot())),
  )
}

pub fn water_in_ring(sheet: Painting, inner: F32, outer: F32) -> F32 {
  mean(sheet, at => inner <= (at - middle).length() < outer, cell => depth(cell.water()))
}
