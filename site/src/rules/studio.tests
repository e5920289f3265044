import ./load { Tank }

const small_side = 5
const small_cells = 25

type Act =
  | advance([Plan; small_cells])
  | dip(water: u16, pigments: [u16; pigment_count])
  | touch(Holder, [Trade?; 15])
  | mask([Bool; small_cells])
  | peel

fn perform(edit studio: Studio, act: Act) {
  match act {
    :advance(plans) => studio.advance(gpu.Buffer.of(plans))
    :dip(water, pigments) => studio.dip(load_of(water, pigments))
    :touch(holder, trades) => studio.touch(holder, 1, 3, gpu.Buffer.of(trades))
    :mask(marks) => studio.mask(0, gpu.Buffer.of(marks))
    :peel => studio.peel_masks()
  }
}

fn load_of(water: u16, pigments: [u16; pigment_count]) -> Load {
  var wanted = Load { water: Tank { held: water, capacity: 70_000 } }
  for slot in 0..pigment_count { wanted.pigments[slot] = Tank { held: pigments[slot] } }
  wanted
}

test "after any acts, all that was dipped is on the brush, the sheet or the tissue" (
  acts: List<Act>,
) {
  var studio = Studio.new(small_side, small_side, 1)
  for act in acts { perform(edit studio, act) }

  kit = studio.kit()
  for slot in 0..pigment_count {
    on_sheet = studio.cells.items().sum(cell => Int(cell.pigment(slot)))
    expect kit.brush.pigments[slot].held + on_sheet + kit.tissue.pigments[slot].held
      == kit.dipped(slot)
  }
}

test "a dip tops up the new color, and wipes the old one on the tissue" {
  var studio = Studio.new(small_side, small_side, 1)
  studio.dip(load_of(10, [70, 20, 0, 0, 0, 0]))
  studio.dip(load_of(10, [0, 50, 0, 0, 0, 0]))
  kit = studio.kit()
  expect kit.brush == load_of(10, [0, 50, 0, 0, 0, 0])
  expect kit.tissue.pigments.map(tank => Int(tank.held)) == [70, 0, 0, 0, 0, 0]
  expect (kit.dipped(0), kit.dipped(1)) == (70, 50)
}

test "a brush can be matched to any that it later became, and no pigment is made or lost" (
  earlier: List<Act>,
  later: List<Act>,
) {
  var kept = Studio.new(small_side, small_side, 1)
  for act in earlier { perform(edit kept, act) }

  var left = copy kept, matched = copy kept
  for act in later { perform(edit left, act) }

  matched.dip_to_match(left)
  kit = matched.kit()
  expect kit.brush == left.kit().brush and matched.cells.items() == kept.cells.items()
  for slot in 0..pigment_count {
    on_sheet = matched.cells.items().sum(cell => Int(cell.pigment(slot)))
    expect kit.brush.pigments[slot].held + on_sheet + kit.tissue.pigments[slot].held
      == kit.dipped(slot)
  }
}

test "matching a brush takes what's lacking from the pans, and wipes the rest on the tissue" {
  var studio = Studio.new(small_side, small_side, 1), other = Studio.new(small_side, small_side, 1)
  studio.dip(load_of(10, [70, 20, 9, 0, 0, 0]))
  other.dip(load_of(99, [0, 0, 0, 500, 0, 0]))
  other.dip(load_of(3, [30, 50, 9, 0, 0, 0]))
  studio.dip_to_match(other)
  kit = studio.kit()
  expect kit.brush == load_of(3, [30, 50, 9, 0, 0, 0])
  expect kit.tissue.pigments.map(tank => Int(tank.held)) == [40, 0, 0, 0, 0, 0]
  expect List.filled_by(4, slot => kit.dipped(slot)) == [70, 50, 9, 0]
}

test "masking fluid only takes on dry paper, and peeling it leaves the tape" {
  var studio = Studio.new(small_side, small_side, 1)
  studio.dip(load_of(90, [0; pigment_count]))
  studio.touch(:brush, 1, 1, gpu.Buffer.filled(small_side, some(Trade { poured: 7 })))
  studio.mask(0, gpu.Buffer.filled(15, true))
  expect List.filled_by(5, y => studio.cell(2, y).cover)
    == [:tape, :bare, :masking_fluid, :bare, :tape]

  studio.peel_masks()
  expect List.filled_by(5, y => studio.cell(2, y).cover) == [:tape, :bare, :bare, :bare, :tape]
}
