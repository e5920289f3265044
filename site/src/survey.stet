// Counts what's on the sheet, for the gauges. The GPU adds up each row, and the page does the rest.
import gpu
import shading { Vec2 }
import ./physics/stage { Stage, stage_count, stage_of }
import ./rules/cell { Cell }
import ./rules/kit { Kit }
import ./rules/pigment { Pigment, pigment_count }
import ./rules/sheet { Side, longest_side }
import ./rules/studio { Studio }

spec fn all_pigment_in(cell: Cell) -> Int {
  cell.deposits.sum(deposit => deposit.floating + deposit.settled)
}

spec fn all_pigment_on(cells: [Cell]) -> Int { cells.sum(all_pigment_in) }

// `stages` counts the cells at each stage, leaving out those under the tape.
data Tally { stages: [i32; stage_count] = [0; stage_count], pigment: Int = 0 }

fn Tally.count(edit self, cell: Cell) {
  claim @pigment == old @pigment + all_pigment_in(cell)

  if cell.cover != :tape { @stages[Int(stage_of(cell))] += 1 }
  for slot in 0..pigment_count { @pigment += cell.pigment(slot) }
}

fn tally_of(row: [Cell]) -> Tally {
  require row.size <= longest_side
  claim never panics
  claim result.pigment == all_pigment_on(row)

  var tally = Tally {}
  for cell in row { tally.count(cell) }

  tally
}

// Its parts are all from one moment, so they agree however long they take to be read back.
pub type Survey { rows: gpu.Buffer<Tally>, spots: gpu.Buffer<Cell>, kits: gpu.Buffer<Kit> }

// `spot` is the place under the hand, in cells.
pub fn Survey.of(studio: Studio, spot: Vec2) -> Survey {
  // Each unit of pigment on the sheet is counted once.
  claim result.rows.items().sum(tally => tally.pigment) == all_pigment_on(studio.cells.items())
  claim identical(result.kits.items(), studio.kits.items())

  rows = gpu.Buffer.filled_by(studio.height, y => {
    tally_of(studio.cells.items()[y * studio.width..(y + 1) * studio.width])
  })

  proof rows_add_up(rows.items(), studio.cells.items(), studio.width, studio.height)

  Survey { rows, spots: sample(studio, spot), kits: studio.kits }
}

// A copy of the one cell at this place, which can be read back at any time.
pub fn sample(studio: Studio, spot: Vec2) -> gpu.Buffer<Cell> {
  (column, row) = (spot.x.to_int_clamped(0, studio.width), spot.y.to_int_clamped(0, studio.height))
  gpu.Buffer.filled_by(1, _ => studio.cell(column, row))
}

proof fn rows_add_up(rows: [Tally], cells: [Cell], width: Side, count: Size) {
  require count <= rows.size and rows.size * width == cells.size
  require every y in 0..rows.size {
    identical(rows[y], tally_of(cells[y * width..(y + 1) * width]))
  }

  claim rows[..count].sum(tally => tally.pigment) == all_pigment_on(cells[..count * width])

  if count > 0 { rows_add_up(rows, cells, width, count - 1) }
}

pub type Reading { rows: List<Tally>, pub readonly spot: Cell, kit: Kit }

pub fn Survey.read_back(self) -> Reading {
  Reading { rows: await @rows.read(), spot: (await @spots.read())[0], kit: (await @kits.read())[0] }
}

fn Reading.cells_at(self, stage: Stage) -> Int { @rows.sum(row => Int(row.stages[Int(stage)])) }

pub fn Reading.has_water(self) -> Bool {
  Stage.all.any(stage => stage != :dry and @cells_at(stage) > 0)
}

pub fn Reading.share_at(self, stage: Stage) -> Text {
  percentage(@cells_at(stage), Stage.all.sum(other => @cells_at(other)))
}

// A painter waits on "0%" and "100%", so neither is ever the result of rounding.
fn percentage(count: Int, total: Int) -> Text {
  if count == 0 { "0%" } else if count * 100 < total { "<1%" } else { "{count * 100 / total}%" }
}

expect [0, 1, 255, 999, 1000].map(count => percentage(count, 1000))
  == ["0%", "<1%", "25%", "99%", "100%"]

// The first four are units of pigment. Each is counted by itself, so a leak would show as
// `missing`.
pub data Accounts {
  dipped: Int = 0,
  brush: Int = 0,
  sheet: Int = 0,
  tissue: Int = 0,
  brush_water_percent: Int = 0,
}

pub fn Accounts.missing(self) -> Int {
  claim @brush + @sheet + @tissue + result == @dipped

  @dipped - @brush - @sheet - @tissue
}

pub fn Reading.accounts(self) -> Accounts {
  claim result.sheet == @rows.sum(tally => tally.pigment)
  claim result.dipped - result.brush - result.tissue
    == range_list(0, pigment_count).sum(slot => @kit.painted(slot))

  Accounts {
    dipped: Pigment.all.sum(pigment => @kit.dipped(pigment.slot())),
    brush: @kit.brush.pigments.sum(tank => tank.held),
    sheet: @rows.sum(row => row.pigment),
    tissue: @kit.tissue.pigments.sum(tank => tank.held),
    brush_water_percent: @kit.brush.water.held * 100 / max(@kit.brush.water.capacity, 1),
  }
}
