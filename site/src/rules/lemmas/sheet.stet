// Why a step keeps the pigment inside a fence: whatever one cell loses across a side, the cell
// beyond that side gains, so the terms of the sum cancel in pairs.
part of sheet

spec fn is_step(before: [Cell], plans: [Plan], width: Side, after: [Cell]) -> Bool {
  before.size == plans.size == after.size
    and every k in 0..before.size { identical(after[k], next_cell(before, plans, width, k)) }
}

// The net amount that goes from cell k to the one on its east.
spec fn eastward(cells: [Cell], plans: [Plan], slot: Slot, k: Int) -> Int {
  if k < 0 or k + 1 >= cells.size or cells.size != plans.size { return 0 }
  flow.carried(cells[k], cells[k + 1], slot, plans[k].color.east)
    - flow.carried(cells[k + 1], cells[k], slot, plans[k + 1].color.west)
}

spec fn southward(cells: [Cell], plans: [Plan], width: Side, slot: Slot, k: Int) -> Int {
  if k < 0 or k + width >= cells.size or cells.size != plans.size { return 0 }
  flow.carried(cells[k], cells[k + width], slot, plans[k].color.south)
    - flow.carried(cells[k + width], cells[k], slot, plans[k + width].color.north)
}

proof fn cell_balances(cells: [Cell], plans: [Plan], width: Side, slot: Slot, k: Size) {
  require k < cells.size == plans.size
  claim next_cell(cells, plans, width, k).pigment(slot)
    == cells[k].pigment(slot)
      + eastward(cells, plans, slot, k - 1)
      - eastward(cells, plans, slot, k)
      + southward(cells, plans, width, slot, k - width)
      - southward(cells, plans, width, slot, k)
}

// Delaying a sequence that starts from nothing only drops its last terms.
proof fn delayed_sum(f: fn(Int) -> Int, delay: Int, count: Int) {
  require delay >= 0 and every k in -delay..0 { f(k) == 0 }
  claim range_list(0, count).sum(k => f(k - delay)) == range_list(0, count - delay).sum(f)
  decreases count

  if count > 0 { delayed_sum(f, delay, count - 1) }
}

proof fn idle_ending(f: fn(Int) -> Int, from: Int, to: Int) {
  require from <= to and every k in from..to { f(k) == 0 }
  claim range_list(0, to).sum(f) == range_list(0, from).sum(f)
  decreases to - from

  if from < to { idle_ending(f, from, to - 1) }
}

proof fn crossings_cancel(
  before: fn(Int) -> Int,
  after: fn(Int) -> Int,
  crossing: fn(Int) -> Int,
  stride: Int,
  count: Int,
) {
  require stride >= 0
  require every k in -stride..0 { crossing(k) == 0 }
  require every k in count - stride..count { crossing(k) == 0 }
  require every k in 0..count { after(k) == before(k) + crossing(k - stride) - crossing(k) }
  claim range_list(0, count).sum(after) == range_list(0, count).sum(before)

  delayed_sum(crossing, stride, count)
  idle_ending(crossing, count - stride, count)
  sum_splits(before, after, crossing, stride, count)
}

proof fn sum_splits(
  before: fn(Int) -> Int,
  after: fn(Int) -> Int,
  crossing: fn(Int) -> Int,
  stride: Int,
  count: Int,
) {
  require every k in 0..count { after(k) == before(k) + crossing(k - stride) - crossing(k) }
  claim range_list(0, count).sum(after)
    == range_list(0, count).sum(before)
      + range_list(0, count).sum(k => crossing(k - stride))
      - range_list(0, count).sum(crossing)
  decreases count

  if count > 0 { sum_splits(before, after, crossing, stride, count - 1) }
}

spec fn only_in(region: [Bool], k: Int, amount: Int) -> Int {
  if region.get(k) == true { amount } else { 0 }
}

// What a cell of the region would hold if pigment had only moved along the rows.
spec fn midway(region: [Bool], cells: [Cell], plans: [Plan], slot: Slot, k: Int) -> Int {
  held(region, cells, slot, k)
    + only_in(region, k - 1, eastward(cells, plans, slot, k - 1))
    - only_in(region, k, eastward(cells, plans, slot, k))
}

proof fn fence_holds(
  before: [Cell],
  plans: [Plan],
  width: Side,
  after: [Cell],
  slot: Slot,
  region: [Bool],
) {
  require is_step(before, plans, width, after) and is_fenced(region, before, width)
  claim pigment_within(region, after, slot) == pigment_within(region, before, slot)

  prove every k in 0..before.size {
    held(region, after, slot, k)
      == midway(region, before, plans, slot, k)
        + only_in(region, k - width, southward(before, plans, width, slot, k - width))
        - only_in(region, k, southward(before, plans, width, slot, k))
  } by {
    cell_balances(before, plans, width, slot, k)
  }

  crossings_cancel(
    k => held(region, before, slot, k),
    k => midway(region, before, plans, slot, k),
    k => only_in(region, k, eastward(before, plans, slot, k)),
    1,
    before.size,
  )
  crossings_cancel(
    k => midway(region, before, plans, slot, k),
    k => held(region, after, slot, k),
    k => only_in(region, k, southward(before, plans, width, slot, k)),
    width,
    before.size,
  )
}

proof fn total_holds(before: [Cell], plans: [Plan], width: Side, after: [Cell], slot: Slot) {
  require is_step(before, plans, width, after)
  claim pigment_on(after, slot) == pigment_on(before, slot)

  everywhere = before.map(_ => true)
  fence_holds(before, plans, width, after, slot, everywhere)
  all_is_within(everywhere, before, slot, before.size)
  all_is_within(everywhere, after, slot, after.size)
}

proof fn all_is_within(region: [Bool], cells: [Cell], slot: Slot, count: Size) {
  require count <= cells.size == region.size and every is_in in region { is_in }
  claim range_list(0, count).sum(k => held(region, cells, slot, k))
    == pigment_on(cells[..count], slot)

  if count > 0 { all_is_within(region, cells, slot, count - 1) }
}

proof fn step_is_lawful(before: [Cell], plans: [Plan], width: Side, after: [Cell]) {
  require is_step(before, plans, width, after)
  claim every slot in 0..pigment_count { pigment_on(after, slot) == pigment_on(before, slot) } by {
    total_holds(before, plans, width, after, slot)
  }

  claim every slot in 0..pigment_count {
    every region: List<Bool> {
      if is_fenced(region, before, width) {
        pigment_within(region, after, slot) == pigment_within(region, before, slot)
      }
    }
  } by {
    fence_holds(before, plans, width, after, slot, region)
  }
}
