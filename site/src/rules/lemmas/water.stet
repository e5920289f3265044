// Why a step loses only the water that evaporates: what runs between cells cancels in pairs, just
// as pigment does, and then each cell dries by itself.
part of sheet

// The net water that runs from cell k to the one on its east.
spec fn runs_east(cells: [Cell], plans: [Plan], k: Int) -> Int {
  if k < 0 or k + 1 >= cells.size or cells.size != plans.size { return 0 }
  flow.spilled(cells[k], cells[k + 1], plans[k].water.east)
    - flow.spilled(cells[k + 1], cells[k], plans[k + 1].water.west)
}

spec fn runs_south(cells: [Cell], plans: [Plan], width: Side, k: Int) -> Int {
  if k < 0 or k + width >= cells.size or cells.size != plans.size { return 0 }
  flow.spilled(cells[k], cells[k + width], plans[k].water.south)
    - flow.spilled(cells[k + width], cells[k], plans[k + width].water.north)
}

spec fn water_at(cells: [Cell], k: Int) -> Int {
  if 0 <= k < cells.size { cells[k].water() } else { 0 }
}

// What cell k would hold if water had only run along the rows.
spec fn water_midway(cells: [Cell], plans: [Plan], k: Int) -> Int {
  water_at(cells, k) + runs_east(cells, plans, k - 1) - runs_east(cells, plans, k)
}

spec fn water_before_drying(cells: [Cell], plans: [Plan], width: Side, k: Int) -> Int {
  water_midway(cells, plans, k)
    + runs_south(cells, plans, width, k - width)
    - runs_south(cells, plans, width, k)
}

proof fn cell_keeps_water(cells: [Cell], plans: [Plan], width: Side, k: Size) {
  require k < cells.size == plans.size
  claim 0
    <= water_before_drying(cells, plans, width, k) - next_cell(cells, plans, width, k).water()
    <= plans[k].rates.evaporating

  prove flowed(site_at(cells, plans, k), neighbors(cells, plans, width, k)).water()
    == water_before_drying(cells, plans, width, k)
}

proof fn losses_add_up(wet: fn(Int) -> Int, plans: [Plan], after: [Cell], count: Size) {
  require count <= plans.size == after.size
  require every k in 0..count { 0 <= wet(k) - after[k].water() <= plans[k].rates.evaporating }
  claim 0
    <= range_list(0, count).sum(wet) - water_on(after[..count])
    <= plans[..count].sum(plan => plan.rates.evaporating)

  if count > 0 { losses_add_up(wet, plans, after, count - 1) }
}

proof fn water_adds_up(cells: [Cell], count: Size) {
  require count <= cells.size
  claim range_list(0, count).sum(k => water_at(cells, k)) == water_on(cells[..count])

  if count > 0 { water_adds_up(cells, count - 1) }
}

proof fn water_is_kept(before: [Cell], plans: [Plan], width: Side, after: [Cell]) {
  require is_step(before, plans, width, after)
  claim only_evaporates(before, plans, after)

  water_adds_up(before, before.size)
  crossings_cancel(
    k => water_at(before, k),
    k => water_midway(before, plans, k),
    k => runs_east(before, plans, k),
    1,
    before.size,
  )
  crossings_cancel(
    k => water_midway(before, plans, k),
    k => water_before_drying(before, plans, width, k),
    k => runs_south(before, plans, width, k),
    width,
    before.size,
  )

  prove every k in 0..before.size {
    0
      <= water_before_drying(before, plans, width, k) - after[k].water()
      <= plans[k].rates.evaporating
  } by {
    cell_keeps_water(before, plans, width, k)
  }

  losses_add_up(k => water_before_drying(before, plans, width, k), plans, after, before.size)
}
