// What passes between the sheet and something that touches it, which is the brush or the tissue.
import gpu
import ./amounts { Amount, Share, brim, part }
import ./cell { Cell, Deposit, keeps_stains, wets_if_colored }
import ./load { Load, Tank, pigment_in_all, same_capacity, water_in_all }
import ./pigment { Slot, pigment_count, pigment_in }
import ./sheet { Side, pigment_on, water_on }

part lemmas/trade

// What the physics would like one cell to get and to give. Both are cut down to what's really
// there.
pub data Trade {
  poured: Amount = 0,
  painted: [Amount; pigment_count] = [0; pigment_count],
  drunk_from_film: Share = 0,
  drunk_from_fibers: Share = 0,
  scrubbed_loose: Share = 0,
  picked_up: Share = 0,
}

// Whether a touch may turn the one cell into the other.
pub spec fn is_fair(before: Cell, after: Cell) -> Bool {
  keeps_stains(before, after)
    and after.cover == before.cover
    and if before.is_masked() { identical(after, before) }
}

// Whether only the cells that have a trade were changed. The trades begin at cell `first`.
pub spec fn spares_the_rest(before: [Cell], after: [Cell], first: Int, trades: [Trade?]) -> Bool {
  before.size == after.size and every k in 0..after.size {
    has_trade = first <= k < first + trades.size and trades[k - first] is not none
    has_trade or identical(after[k], before[k])
  }
}

// Whether every cell that gained color gained water too.
pub spec fn wets_all_it_colors(before: [Cell], after: [Cell]) -> Bool {
  before.size == after.size and every k in 0..after.size { wets_if_colored(before[k], after[k]) }
}

fn trade_water(edit cell: Cell, edit tank: Tank, trade: Trade) {
  claim cell.water() + tank.held == old cell.water() + old tank.held

  poured = i32(min(tank.held, min(trade.poured, brim - cell.film)))
  from_film = i32(min(tank.room(), part(cell.film, trade.drunk_from_film)))
  from_fibers = i32(min(tank.room() - from_film, part(cell.soaked, trade.drunk_from_fibers)))
  cell.film += poured - from_film
  cell.soaked -= from_fibers
  tank = tank.plus(from_film + from_fibers - poured)
}

fn trade_pigment(edit deposit: Deposit, edit tank: Tank, slot: Slot, trade: Trade) {
  claim never panics
  claim tank.capacity == old tank.capacity
  claim deposit.total() + tank.held == old deposit.total() + old tank.held
  claim if pigment_in(slot).stains { deposit.settled >= old deposit.settled }

  loosened = deposit.lifted(slot, trade.scrubbed_loose)
  painted = i32(min(tank.held, min(trade.painted[slot], loosened.room())))
  picked_up = i32(min(tank.room(), part(loosened.floating, trade.picked_up)))
  deposit = Deposit { ..loosened, floating: loosened.floating + painted - picked_up }
  tank = tank.plus(picked_up - painted)
}

// Hairs can stir color into the water that's there, but a flick has only its own to carry it.
fn trade_with_cell(edit cell: Cell, edit load: Load, trade: Trade, is_flick: Bool = false) {
  claim never panics
  claim same_capacity(load, old load) and is_fair(old cell, cell)
  claim cell.water() + load.water.held == old cell.water() + old load.water.held
  claim every slot in 0..pigment_count {
    cell.pigment(slot) + load.pigments[slot].held
      == (old cell).pigment(slot) + (old load).pigments[slot].held
  }

  claim if is_flick { wets_if_colored(old cell, cell) }

  if cell.is_masked() { return }
  water_before = cell.water()
  trade_water(edit cell, edit load.water, trade)
  if is_flick and cell.water() <= water_before { return }
  for slot in 0..pigment_count {
    trade_pigment(edit cell.deposits[slot], edit load.pigments[slot], slot, trade)
  }
}

fn trade_with_row(edit row: [Cell], edit load: Load, trades: [Trade?], is_flick: Bool) {
  require trades.size == row.size
  claim same_capacity(load, old load)
  claim every x in 0..row.size { is_fair((old row)[x], row[x]) }
  claim spares_the_rest(old row, row, 0, trades)
  claim if is_flick { wets_all_it_colors(old row, row) }
  claim water_on(row) + load.water.held == water_on(old row) + old load.water.held
  claim every slot in 0..pigment_count {
    pigment_on(row, slot) + load.pigments[slot].held
      == pigment_on(old row, slot) + (old load).pigments[slot].held
  }

  for x in 0..row.size {
    if trades[x] is some(trade) { trade_with_cell(edit row[x], edit load, trade, is_flick) }
  }
}

// Makes a trade with each cell in a band of whole rows. The rows all trade at the same time, so
// each has a portion of the load to itself.
pub fn trade_with_rows(
  edit cells: gpu.Buffer<Cell>,
  width: Side,
  top: Size,
  edit portions: gpu.Buffer<Load>,
  trades: gpu.Buffer<Trade?>,
  is_flick: Bool,
) {
  require trades.size == portions.size * width and top * width + trades.size <= cells.size
  claim is_exchange((old cells).items(), (old portions).items(), cells.items(), portions.items())
  claim spares_the_rest((old cells).items(), cells.items(), top * width, trades.items())
  claim if is_flick { wets_all_it_colors((old cells).items(), cells.items()) }

  first = top * width
  cells.edit_items((edit all) => portions.edit_items((edit loads) => {
    trade_with_band(
      edit all[first..first + trades.size],
      width,
      edit loads,
      trades.items(),
      is_flick,
    )
  }))
}

fn trade_with_band(
  edit band: [Cell],
  width: Side,
  edit portions: [Load],
  trades: [Trade?],
  is_flick: Bool,
) {
  require band.size == trades.size == portions.size * width
  claim is_exchange(old band, old portions, band, portions)
  claim spares_the_rest(old band, band, 0, trades)
  claim if is_flick { wets_all_it_colors(old band, band) }

  gpu.each_index(portions.size, y => {
    // The rows are proved as if they traded one after another, which gives the same result.
    invariant is_exchange(old band, old portions, band, portions)

    spec (band_before, portions_before) = (band, portions)
    edit row = band.chunk(y, width)
    trade_with_row(edit row, edit portions[y], trades[y * width..(y + 1) * width], is_flick)
    proof one_row_balances(
      band_before,
      portions_before,
      band,
      portions,
      y,
      y * width,
      (y + 1) * width,
    )
  })
}

// Whether water and pigment have only changed hands between some cells and some loads.
pub spec fn is_exchange(
  old_cells: [Cell],
  old_loads: [Load],
  cells: [Cell],
  loads: [Load],
) -> Bool {
  cells.size == old_cells.size
    and loads.size == old_loads.size
    and every y in 0..loads.size { same_capacity(loads[y], old_loads[y]) }
    and every k in 0..cells.size { is_fair(old_cells[k], cells[k]) }
    and water_on(cells) + water_in_all(loads) == water_on(old_cells) + water_in_all(old_loads)
    and every slot in 0..pigment_count {
      pigment_on(cells, slot) + pigment_in_all(loads, slot)
        == pigment_on(old_cells, slot) + pigment_in_all(old_loads, slot)
    }
}
