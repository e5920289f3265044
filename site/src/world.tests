import shading { sin, vec2 }
import ./follower { Follower }
import ./physics/brush { Paint, dripping }
import ./physics/painting { center_of }
import ./physics/stage { Stage, stage_of }
import ./rules/cell { Cell }
import ./rules/pigment { Pigment }
import ./settings { BrushSize, Tool }
import ./tries { Tries }

const rose_mop = Settings { size: :mop, paint: Paint { parts: [:rose], strength: 1, wetness: 3 } }

fn draw(edit world: World, settings: Settings, from: Vec2, to: Vec2, pressure: F32 = 1) {
  for k in 0..=4 {
    world.move_hand(settings, Hand { at: from.mix(to, F32(k) / 4), pressure })
  }

  world.move_hand(settings, none)
}

fn rose_in(cell: Cell) -> Int { cell.pigment(Pigment.rose.slot()) }

fn has_rose(cell: Cell) -> Bool { rose_in(cell) > 0 }

// The middles of the cells that have any rose, in points.
fn rosy_places(world: World) -> List<Vec2> {
  var places = List<Vec2>()
  width = world.paper.width
  for k, cell in world.painting.studio.cells.items() {
    if has_rose(cell) {
      places.push(center_of(k % width, k / width) * F32(600 / width))
    }
  }

  places
}

test "every paper takes paint right up to its ten points of tape" {
  set_time_limit(3m)
  var world = World.new(each(Paper.all))
  for y in 0..=400 by 40 {
    draw(edit world, rose_mop, vec2(0, F32(y)), vec2(600, F32(y)))
  }

  world.pass_time(Conditions {})

  painted = rosy_places(world)
  expect painted.all(at => 10 < at.x < 590 and 10 < at.y < 390)
  expect painted.size * (600 / world.paper.width).pow(2) == 580 * 380
}

test "a stroke is as wide on every paper, and uses as much of the load" {
  set_time_limit(3m)
  var world = World.new(each(Paper.all))
  draw(edit world, rose_mop, vec2(100, 300), vec2(500, 300))
  painted = rosy_places(world)
  expect painted.all(at => 70 < at.x < 530 and 270 < at.y < 330)
  expect painted.any(at => at.y < 278) and painted.any(at => at.y > 322)

  // The stroke covers a little over a quarter of the mop's reach, and the mop began 83% full.
  expect 62 <= world.survey().read_back().accounts().brush_water_percent <= 68
}

test "the rigger's lightest line of masking fluid holds back a flood, at any slant" {
  set_time_limit(3m)
  var world = World.new(:scrap)
  (top, bottom) = (vec2(302.5, 0), vec2(each(302.5, 340, 500, 702.5, 900), 400))
  draw(edit world, Settings { tool: :mask, size: :rigger }, top, bottom, pressure: 0.01)

  // Both sides are wet, so nothing but the mask can stop the rose.
  water_mop = Settings { size: :mop, paint: Paint { wetness: 2 } }
  for y in 0..=400 by 40 {
    draw(edit world, water_mop, vec2(0, F32(y)), vec2(600, F32(y)))
  }

  draw(edit world, rose_mop, top - vec2(60, 0), bottom - vec2(60, 0))
  for _ in 0..60 { world.pass_time(Conditions { tilt: vec2(1, 0) }) }

  past_the_line = rosy_places(world).map(at => (at - top).cross((bottom - top).normalize_or_zero()))
  expect past_the_line.all(distance => distance < 0)
  expect past_the_line.count(distance => distance > -10) > 60
}

// Flicks for some seconds along a path, and expects water wherever a flick leaves color.
fn spatter(edit world: World, settings: Settings, seconds: Int, path: fn(F32) -> Vec2) {
  for step in 0..seconds * steps_per_second {
    before = copy world.painting.studio.cells.items()
    world.move_hand(settings, Hand { at: path(F32(step) / steps_per_second), pressure: 1 })
    for k, cell in world.painting.studio.cells.items() {
      if rose_in(cell) > rose_in(before[k]) { expect cell.water() > before[k].water() }
    }
  }
}

fn rose_spatter(wetness: F32) -> Settings {
  Settings { tool: :spatter, paint: Paint { parts: [:rose], strength: 0.6, wetness } }
}

test "a brush with no water flicks nothing, and keeps its pigment" {
  set_time_limit(3m)
  var world = World.new(:scrap)
  spatter(edit world, rose_spatter(0), 5, _ => vec2(300, 200))
  expect world.painting.studio.cells.items().all(cell => cell.is_dry() and not has_rose(cell))
  accounts = world.survey().read_back().accounts()
  expect accounts.brush == accounts.dipped > 0
}

test "a brush with the usual water spatters, and every cell that it colors is wet" {
  set_time_limit(3m)
  var world = World.new(:scrap)
  spatter(edit world, rose_spatter(Settings {}.paint.wetness), 5, _ => vec2(300, 200))
  expect rosy_places(world).size > 30
  expect world.painting.studio.cells.items().all(cell => has_rose(cell) == not cell.is_dry())
}

test "a rigger with hardly any water spatters all over the postcard, and never leaves color alone" {
  set_time_limit(3m)
  var world = World.new(:postcard)
  settings = Settings { ..rose_spatter(dripping / 100), size: :rigger, dips_each_stroke: false }
  world.dip(settings)
  spatter(edit world, settings, 10, time => vec2(300 + 250 * sin(time * 3), 50 + time * 30))
  expect rosy_places(world).size > 300
}

// Lays three bands with the mop, half a second to each, and then tilts the board toward the bottom
// for ten seconds. Returns the places that were dry as it tilted, and now have color.
fn drips_from_a_wash(wetness: F32, degrees: F32) -> List<Vec2> {
  var world = World.new(:scrap), mop = Settings { size: :mop }
  mop.paint.wetness = wetness
  for y in [100, 140, 180] {
    for step in 0..30 {
      world.move_hand(mop, Hand { at: vec2(180 + 240 * F32(step) / 29, F32(y)), pressure: 1 })
      world.pass_time(Conditions {})
    }

    world.move_hand(mop, none)
  }

  before = copy world.painting.studio.cells.items()
  expect before.count(cell => not cell.is_dry()) > 1000

  // The board's steepest tilt is 40 degrees.
  for _ in 0..10 * steps_per_second { world.pass_time(Conditions { tilt: vec2(0, degrees / 40) }) }

  var drips = List<Vec2>()
  for k, cell in world.painting.studio.cells.items() {
    if before[k].is_dry() and cell.deposits != before[k].deposits {
      expect cell.cover == :bare
      drips.push(center_of(k % 120, k / 120) * 5)
    }
  }

  drips
}

test "an ordinary wash stays inside its edge at a gentle tilt" {
  set_time_limit(3m)
  expect drips_from_a_wash(Settings {}.paint.wetness, 20) == []
}

test "a dripping wash runs down a steep board onto dry paper, and its color follows" {
  set_time_limit(3m)
  expect drips_from_a_wash(dripping, 40).any(at => at.y > 260)
}

// ## Going back

fn hold(edit world: World, settings: Settings, from: Vec2, to: Vec2, steps: Int) {
  for step in 0..steps {
    world.move_hand(settings, Hand { at: from.mix(to, F32(step) / F32(steps - 1)), pressure: 1 })
    world.pass_time(settings.conditions)
  }

  world.lift_hand()
}

fn leave(edit world: World, settings: Settings, steps: Int) {
  for _ in 0..steps {
    world.move_hand(settings, none)
    world.pass_time(settings.conditions)
  }
}

fn is_balanced(world: World) -> Bool { world.survey().read_back().accounts().missing() == 0 }

fn has_same_paint(a: World, b: World) -> Bool {
  a.painting.studio.cells.items() == b.painting.studio.cells.items()
    and a.painting.studio.kit() == b.painting.studio.kit()
}

fn phthalo_round_the_middle(world: World) -> F64 {
  var units = 0
  for k, cell in world.painting.studio.cells.items() {
    if (center_of(k % 120, k / 120) * 5 - vec2(300, 200)).length() <= 12 {
      units += cell.pigment(Pigment.phthalo.slot())
    }
  }

  F64(units)
}

test "the same drop, from one moment, takes most color from the wash when it's damp" {
  set_time_limit(10m)
  var world = World.new(:scrap), chosen = Settings { size: :mop }
  chosen.apply(:pan(:phthalo))
  for y in 120..=280 by 40 {
    hold(edit world, chosen, vec2(180, F32(y)), vec2(420, F32(y)), 30)
  }

  chosen = Settings { paint: Paint { wetness: dripping } }
  world.dip(chosen)
  world.start_clock()

  var tries = Tries.new(world), seen = List<(Int, Stage, Text, Bool)>()
  for seconds in [4, 20, 35] {
    expect world.first_touch is none and world.clock() == 0
    leave(edit world, chosen, seconds * steps_per_second)
    before = phthalo_round_the_middle(world)
    hold(edit world, chosen, vec2(300, 200), vec2(300, 200), 20)
    leave(edit world, chosen, 6 * steps_per_second)

    touch = world.first_touch else panic("It wasn't touched.")
    share_left = (phthalo_round_the_middle(world) / before).to_fixed(1)
    seen.push((touch.tenths, stage_of(touch.read_spot()), share_left, is_balanced(world)))
    world = tries.go_back(world)
  }

  expect seen
    == [(40, :wet, "0.8", true), (200, :damp, "0.3", true), (350, :nearly_dry, "0.9", true)]
}

test "going back restores every cell, whatever has been done since" {
  set_time_limit(10m)
  var world = World.new(:scrap), tilted = rose_mop
  tilted.apply(:tilt(vec2(0, 0.5)))
  hold(edit world, Settings { tool: :mask }, vec2(300, 100), vec2(300, 300), 20)
  hold(edit world, tilted, vec2(200, 200), vec2(400, 200), 30)
  (cells, kit) = (copy world.painting.studio.cells.items(), world.painting.studio.kit())

  var tries = Tries.new(world), phthalo = Settings {}
  phthalo.apply(:pan(:phthalo))
  for tool in [Tool.brush, :spatter, :tissue] {
    hold(edit world, Settings { ..phthalo, tool }, vec2(150, 150), vec2(450, 250), 30)
  }

  world.peel_masks()
  phthalo.apply(:dryer(true))
  while world.survey().read_back().has_water() { leave(edit world, phthalo, steps_per_second) }

  for _ in 0..2 {
    expect world.painting.studio.cells.items() != cells and is_balanced(world)
    world = tries.go_back(world)
    expect world.painting.studio.cells.items() == cells and world.painting.studio.kit() == kit
    hold(edit world, Settings { tool: :tissue }, vec2(220, 200), vec2(260, 200), 20)
  }
}

test "a brush that's taken back paints just as it would have, on the sheet that was kept" {
  set_time_limit(10m)
  var world = World.new(:scrap)
  hold(edit world, rose_mop, vec2(200, 60), vec2(400, 60), 30)
  world.start_clock()
  var tries = Tries.new(world)

  // It's worked down, and picks up some of the rose.
  chosen = Settings { size: each(BrushSize.all), dips_each_stroke: false }
  world.dip(chosen)
  hold(edit world, chosen, vec2(100, 60), vec2(300, 60), 30)
  brush = world.painting.studio.kit().brush
  expect brush.pigments[Pigment.rose.slot()].held > 0

  world = tries.go_back(world)
  var left = copy tries.aside[1]
  world.take_brush_from(left)
  expect world.painting.studio.kit().brush == brush and is_balanced(world)
  expect world.painting.studio.cells.items() == tries.moment.painting.studio.cells.items()
  expect world.clock() == 0 and world.first_touch is none

  // The lower half of both sheets is bare.
  draw(edit world, chosen, vec2(100, 300), vec2(500, 300))
  draw(edit left, chosen, vec2(100, 300), vec2(500, 300))
  lower_half = world.painting.studio.cells.items()[120 * 40..]
  expect lower_half == left.painting.studio.cells.items()[120 * 40..]
  expect lower_half.any(cell => not cell.is_dry())
}

fn running_wash() -> (World, Settings) {
  var world = World.new(:scrap), chosen = Settings { size: :mop }
  chosen.apply(:wetness(dripping))
  hold(edit world, chosen, vec2(180, 100), vec2(420, 100), 30)
  chosen.apply(:tilt(vec2(0, 1)))
  chosen.apply(:tool(:spatter))
  leave(edit world, chosen, 31)
  (world, chosen)
}

fn spatter_in_the_third_second(edit world: World, chosen: Settings) {
  leave(edit world, chosen, 2 * steps_per_second)
  hold(edit world, chosen, vec2(300, 160), vec2(300, 160), steps_per_second)
  leave(edit world, chosen, 5 * steps_per_second)
}

test "the same spatter on a running wash gives the same cells in each try, and with no moment" {
  set_time_limit(10m)
  var (world, chosen) = running_wash()
  world.start_clock()
  var tries = Tries.new(world)
  spatter_in_the_third_second(edit world, chosen)
  expect world.clock() == 80 and not has_same_paint(world, tries.moment)
  world = tries.go_back(world)
  spatter_in_the_third_second(edit world, chosen)
  expect has_same_paint(world, tries.aside[1])

  var (unkept, _) = running_wash()
  spatter_in_the_third_second(edit unkept, chosen)
  expect has_same_paint(unkept, world)
}

test "the first touch is the first that reaches the sheet, by any tool, and no later one" {
  set_time_limit(3m)
  chosen = Settings { tool: each(Tool.all) }
  var world = World.new(:scrap)
  draw(edit world, Settings { tool: :mask }, vec2(300, 200), vec2(300, 200))
  world.start_clock()
  hold(edit world, chosen, vec2(100, 460), vec2(500, 460), 11)
  expect world.first_touch is none

  hold(edit world, chosen, vec2(300, 200), vec2(100, 200), 10)
  hold(edit world, chosen, vec2(100, 100), vec2(200, 100), 10)
  expect world.first_touch?.tenths == 1 and world.first_touch?.read_spot().cover == :masking_fluid
}

// ## Taps

// The pointer is down for `steps`, as it goes from one place to the other, and `total` steps pass.
fn follow(edit world: World, settings: Settings, from: Vec2, to: Vec2, steps: Int, total: Int) {
  var follower = Follower()
  follower.point(Hand { at: from, pressure: 1 })
  for step in 0..total {
    if step <= steps and from != to {
      follower.point(Hand { at: from.mix(to, F32(step) / F32(steps)), pressure: 1 })
    }

    if step == steps { follower.point(Hand { at: to }) }
    world.move_hand(settings, follower.step())
    world.pass_time(Conditions {})
  }
}

fn blue_under_the_drop(world: World) -> F64 {
  var units = 0
  for k, cell in world.painting.studio.cells.items() {
    if (center_of(k % 120, k / 120) * 5 - vec2(300, 200)).length() <= 5 {
      units += cell.pigment(Pigment.ultramarine.slot())
    }
  }

  F64(units)
}

test "the briefest tap clears as much of a damp wash as a press of a tenth of a second" {
  set_time_limit(10m)
  var wash = World.new(:scrap)
  for y in [160, 200, 240] {
    follow(edit wash, Settings { size: :mop }, vec2(220, F32(y)), vec2(380, F32(y)), 30, 40)
  }

  water = Settings { paint: Paint { wetness: dripping } }
  while stage_of(wash.painting.studio.cell(60, 40)) != :damp { leave(edit wash, water, 1) }
  leave(edit wash, water, 4 * steps_per_second)

  percents_cleared = [6, 0].map(steps => {
    var tried = copy wash
    follow(edit tried, water, vec2(300, 200), vec2(300, 200), steps, 150)
    (100 - 100 * blue_under_the_drop(tried) / blue_under_the_drop(wash)).to_fixed(0)
  })

  expect percents_cleared == ["68", "68"]
}
