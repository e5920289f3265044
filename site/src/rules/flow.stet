// What passes between a cell and its four neighbors in one step.
import ./amounts { Amount, Share, brim, part, whole }
import ./cell { Cell, Deposit }
import ./drying { Rates }
import ./pigment { Slot, for_each_slot, pigment_count, pigment_in }

// The share of something that leaves a cell by each side.
pub data Outflow { west: Share = 0, east: Share = 0, north: Share = 0, south: Share = 0 }
  where west + east + north + south <= whole

// All that the physics asks of one cell. The rules grant as much of it as they allow.
pub data Plan { water: Outflow = Outflow {}, color: Outflow = Outflow {}, rates: Rates = Rates {} }

pub data Site { cell: Cell, plan: Plan }

pub data Neighbors { west: Site, east: Site, north: Site, south: Site }

// Color can only be passed to or from a cell like this.
pub fn is_open(cell: Cell) -> Bool {
  claim result == (cell.cover == :bare and (cell.film > 0 or cell.soaked > 0))

  not cell.is_masked() and not cell.is_dry()
}

// Water can run onto dry paper, but it arrives clean. Each neighbor may fill a quarter of the room
// in a cell, so that all four together can't make it overflow.
pub fn spilled(from: Cell, to: Cell, share: Share) -> Amount {
  claim result * whole <= from.film * share and result * 4 <= brim - to.film

  if from.is_masked() or to.is_masked() { return 0 }
  min(part(from.film, share), (brim - to.film) / 4)
}

// The giver and the taker each work this out, and get the same answer. Heavy grains lag behind the
// water, which is why a mixture separates as it spreads.
pub fn carried(from: Cell, to: Cell, slot: Slot, share: Share) -> Amount {
  claim result * whole <= from.deposits[slot].floating * share
  claim result * 4 <= to.deposits[slot].room()

  if not is_open(from) or not is_open(to) { return 0 }
  moving = part(from.deposits[slot].floating, share)
  lagging = if pigment_in(slot).is_heavy { moving / 4 } else { 0 }
  min(moving - lagging, to.deposits[slot].room() / 4)
}

fn water_given(here: Site, around: Neighbors) -> i32 {
  claim 0 <= result <= here.cell.film

  spilled(here.cell, around.west.cell, here.plan.water.west)
    + spilled(here.cell, around.east.cell, here.plan.water.east)
    + spilled(here.cell, around.north.cell, here.plan.water.north)
    + spilled(here.cell, around.south.cell, here.plan.water.south)
}

fn water_taken(here: Site, around: Neighbors) -> i32 {
  claim 0 <= result <= brim - here.cell.film

  spilled(around.west.cell, here.cell, around.west.plan.water.east)
    + spilled(around.east.cell, here.cell, around.east.plan.water.west)
    + spilled(around.north.cell, here.cell, around.north.plan.water.south)
    + spilled(around.south.cell, here.cell, around.south.plan.water.north)
}

pub fn color_given(here: Site, around: Neighbors, slot: Slot) -> i32 {
  claim 0 <= result <= here.cell.deposits[slot].floating

  carried(here.cell, around.west.cell, slot, here.plan.color.west)
    + carried(here.cell, around.east.cell, slot, here.plan.color.east)
    + carried(here.cell, around.north.cell, slot, here.plan.color.north)
    + carried(here.cell, around.south.cell, slot, here.plan.color.south)
}

pub fn color_taken(here: Site, around: Neighbors, slot: Slot) -> i32 {
  claim 0 <= result <= here.cell.deposits[slot].room()

  carried(around.west.cell, here.cell, slot, around.west.plan.color.east)
    + carried(around.east.cell, here.cell, slot, around.east.plan.color.west)
    + carried(around.north.cell, here.cell, slot, around.north.plan.color.south)
    + carried(around.south.cell, here.cell, slot, around.south.plan.color.north)
}

pub fn flowed(here: Site, around: Neighbors) -> Cell {
  claim never panics
  claim result.cover == here.cell.cover
  claim result.water() == here.cell.water() - water_given(here, around) + water_taken(here, around)
  claim if here.cell.is_masked() { result.water() == here.cell.water() }
  claim every slot in 0..pigment_count {
    result.deposits[slot].settled == here.cell.deposits[slot].settled
      and result.pigment(slot)
        == here.cell.pigment(slot)
          - color_given(here, around, slot)
          + color_taken(here, around, slot)
  }

  var after = here.cell
  after.film += water_taken(here, around) - water_given(here, around)
  if not is_open(here.cell) { return after }

  after.deposits = for_each_slot(slot => {
    gain = color_taken(here, around, slot) - color_given(here, around, slot)
    before = here.cell.deposits[slot]
    Deposit { ..before, floating: before.floating + gain }
  })

  after
}
