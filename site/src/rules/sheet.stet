// One step of the whole sheet, whose cells are kept in rows from the top.
import gpu
import ./cell { Cell, is_settled_if_dry, keeps_cover, keeps_stains }
import ./drying { dried }
import ./flow { Neighbors, Plan, Site, flowed, is_open }
import ./pigment { Slot, pigment_count }

part lemmas/sheet
part lemmas/water

pub const longest_side = 2048

// How many cells a sheet has along one side.
pub type Side = Int where 1 <= it <= longest_side

pub spec fn pigment_on(cells: [Cell], slot: Slot) -> Int { cells.sum(cell => cell.pigment(slot)) }

pub spec fn water_on(cells: [Cell]) -> Int { cells.sum(cell => cell.water()) }

// Whether no water has been made, and no more has gone than the plans asked to evaporate.
pub spec fn only_evaporates(before: [Cell], plans: [Plan], after: [Cell]) -> Bool {
  0 <= water_on(before) - water_on(after) <= plans.sum(plan => plan.rates.evaporating)
}

// A region is any choice of cells, with a Bool for each.
pub spec fn pigment_within(region: [Bool], cells: [Cell], slot: Slot) -> Int {
  range_list(0, cells.size).sum(k => held(region, cells, slot, k))
}

pub spec fn held(region: [Bool], cells: [Cell], slot: Slot, k: Int) -> Int {
  if 0 <= k < cells.size and region.get(k) == true { cells[k].pigment(slot) } else { 0 }
}

// Whether there's dry or masked paper at every point of the region's border.
pub spec fn is_fenced(region: [Bool], cells: [Cell], width: Side) -> Bool {
  region.size == cells.size
    and is_fenced_along(1, region, cells)
    and is_fenced_along(width, region, cells)
}

pub spec fn is_fenced_along(stride: Side, region: [Bool], cells: [Cell]) -> Bool {
  every k in 0..cells.size - stride {
    if is_open(cells[k]) and is_open(cells[k + stride]) { region.get(k) == region.get(k + stride) }
  }
}

// Writes what `before` turns into in `after`. The claims hold whatever the plans are.
pub fn advance(
  before: gpu.Buffer<Cell>,
  plans: gpu.Buffer<Plan>,
  width: Side,
  edit after: gpu.Buffer<Cell>,
) {
  require before.size == plans.size == after.size
  claim after.size == before.size

  // No pigment is made or lost.
  claim every slot in 0..pigment_count {
    pigment_on(after.items(), slot) == pigment_on(before.items(), slot)
  }

  claim only_evaporates(before.items(), plans.items(), after.items())

  // Color never crosses dry or masked paper, in either direction.
  claim every slot in 0..pigment_count {
    every region: List<Bool> {
      if is_fenced(region, before.items(), width) {
        pigment_within(region, after.items(), slot) == pigment_within(region, before.items(), slot)
      }
    }
  }

  claim every k in 0..before.size { keeps_stains(before.items()[k], after.items()[k]) }
  claim every cell in after.items() { is_settled_if_dry(cell) }

  // A white that the painter has saved can't be spoiled, and a dry painting can't fade.
  claim every k in 0..before.size {
    if not is_open(before.items()[k]) {
      every slot in 0..pigment_count {
        after.items()[k].pigment(slot) == before.items()[k].pigment(slot)
      }
    }
  }

  // A mask stays on, and lets no water in.
  claim every k in 0..before.size { keeps_cover(before.items()[k], after.items()[k]) }

  after.each((k, edit cell) => { cell = next_cell(before.items(), plans.items(), width, k) })
  proof step_is_lawful(before.items(), plans.items(), width, after.items())
  proof water_is_kept(before.items(), plans.items(), width, after.items())
}

fn next_cell(cells: [Cell], plans: [Plan], width: Side, k: Size) -> Cell {
  require k < cells.size == plans.size
  claim never panics

  dried(flowed(site_at(cells, plans, k), neighbors(cells, plans, width, k)), plans[k].rates)
}

// The end of one row lies next to the start of another, so a sheet needs tape down its sides.
fn neighbors(cells: [Cell], plans: [Plan], width: Side, k: Size) -> Neighbors {
  Neighbors {
    west: site_at(cells, plans, k - 1),
    east: site_at(cells, plans, k + 1),
    north: site_at(cells, plans, k - width),
    south: site_at(cells, plans, k + width),
  }
}

fn site_at(cells: [Cell], plans: [Plan], k: Int) -> Site {
  if 0 <= k < cells.size and k < plans.size { return Site { cell: cells[k], plan: plans[k] } }
  Site { cell: Cell { cover: :tape }, plan: Plan {} }
}
