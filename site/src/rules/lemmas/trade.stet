part of trade

// If only the cells in `from..to` and load y have changed, and they balance, then everything does.
proof fn one_row_balances(
  old_cells: [Cell],
  old_loads: [Load],
  cells: [Cell],
  loads: [Load],
  y: Size,
  from: Size,
  to: Size,
) {
  require from <= to <= cells.size == old_cells.size and y < loads.size == old_loads.size
  require identical(cells[..from], old_cells[..from]) and identical(cells[to..], old_cells[to..])
  require every other in 0..loads.size { other == y or identical(loads[other], old_loads[other]) }
  require every slot in 0..pigment_count {
    pigment_on(cells[from..to], slot) + loads[y].pigments[slot].held
      == pigment_on(old_cells[from..to], slot) + old_loads[y].pigments[slot].held
  }

  claim every slot in 0..pigment_count {
    pigment_on(cells, slot) + pigment_in_all(loads, slot)
      == pigment_on(old_cells, slot) + pigment_in_all(old_loads, slot)
  } by {
    splits_in_three(cells, slot, from, to)
    splits_in_three(old_cells, slot, from, to)
    prove identical(loads.without(y), old_loads.without(y))
  }
}

proof fn splits_in_three(cells: [Cell], slot: Slot, from: Size, to: Size) {
  require from <= to <= cells.size
  claim pigment_on(cells, slot)
    == pigment_on(cells[..from], slot)
      + pigment_on(cells[from..to], slot)
      + pigment_on(cells[to..], slot)
}
