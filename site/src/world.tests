import shading { sin, vec2 }
import ./follower { Follower }
import ./physics/brush { Paint, dripping }
import ./physics/painting { center_of, steepest_degrees }
import ./physics/stage { Stage, stage_of }
import ./rules/cell { Cell }
import ./rules/pigment { Pigment }
import ./settings { BrushSize, Tool }
import ./tries { Tries }

const rose_mop = Settings { size: :mop, paint: Paint { parts: [:rose], strength: 1, wetness: 3 } }

// ## Moving the hand while the water stands still

fn stroke_in_no_time(
  edit world: World,
  settings: Settings,
  from: Vec2,
  to: Vec2,
  pressure: F32 = 1,
) {
  for k in 0..=4 {
    world.move_hand(settings, Hand { at: from.mix(to, F32(k) / 4), pressure })
  }

  world.move_hand(settings, none)
}

// Makes some seconds' worth of flicks along a path, and expects water wherever one leaves color.
fn spatter_in_no_time(edit world: World, settings: Settings, seconds: Int, path: fn(F32) -> Vec2) {
  for step in 0..seconds * steps_per_second {
    before = copy world.painting.studio.cells.items()
    world.move_hand(settings, Hand { at: path(F32(step) / steps_per_second), pressure: 1 })
    for k, cell in world.painting.studio.cells.items() {
      if rose_in(cell) > rose_in(before[k]) { expect cell.water() > before[k].water() }
    }
  }
}

// ## Moving the hand as time passes

fn pass_a_step(edit world: World, settings: Settings, hand: Hand?) {
  world.move_hand(settings, hand)
  world.pass_time(settings.conditions)
}

fn rest_for(edit world: World, settings: Settings, steps: Int) {
  for _ in 0..steps { pass_a_step(edit world, settings, none) }
}

fn stroke_for(edit world: World, settings: Settings, from: Vec2, to: Vec2, steps: Int) {
  for step in 0..steps {
    at = from.mix(to, F32(step) / F32(steps - 1))
    pass_a_step(edit world, settings, Hand { at, pressure: 1 })
  }

  world.lift_hand()
}

// Lays a band across the middle at each height, in half a second each.
fn lay_bands_over_time(edit world: World, settings: Settings, heights: [F32]) {
  for y in heights {
    stroke_for(edit world, settings, vec2(180, y), vec2(420, y), 30)
  }
}

// The tool follows a pointer, as on the page. That's down for `steps`, and `total` steps pass.
fn drag_for(edit world: World, settings: Settings, from: Vec2, to: Vec2, steps: Int, total: Int) {
  var follower = Follower()
  follower.point(Hand { at: from, pressure: 1 })
  for step in 0..total {
    if step <= steps and from != to {
      follower.point(Hand { at: from.mix(to, F32(step) / F32(steps)), pressure: 1 })
    }

    if step == steps { follower.point(Hand { at: to }) }
    pass_a_step(edit world, settings, follower.step())
  }
}

// ## Looking at the sheet

// The middle of the kth cell, in points. The scale is worked out here, and not by the code.
fn place_of_cell(world: World, k: Int) -> Vec2 {
  width = world.paper.width
  center_of(k % width, k / width) * F32(600 / width)
}

fn rose_in(cell: Cell) -> Int { cell.pigment(Pigment.rose.slot()) }

fn has_rose(cell: Cell) -> Bool { rose_in(cell) > 0 }

fn rosy_places(world: World) -> List<Vec2> {
  var places = List<Vec2>()
  for k, cell in world.painting.studio.cells.items() {
    if has_rose(cell) { places.push(place_of_cell(world, k)) }
  }

  places
}

// How many units of a pigment lie within this many points of the sheet's middle.
fn round_the_middle(world: World, pigment: Pigment, radius: F32) -> F64 {
  var units = 0
  for k, cell in world.painting.studio.cells.items() {
    if (place_of_cell(world, k) - vec2(300, 200)).length() <= radius {
      units += cell.pigment(pigment.slot())
    }
  }

  F64(units)
}

fn is_balanced(world: World) -> Bool { world.survey().read_back().accounts().missing() == 0 }

fn has_same_paint(a: World, b: World) -> Bool {
  a.painting.studio.cells.items() == b.painting.studio.cells.items()
    and a.painting.studio.kit() == b.painting.studio.kit()
}

// ## Strokes, spatter and drips

test "every paper takes paint right up to its ten points of tape" {
  set_time_limit(3m)
  var world = World.new(each(Paper.all))
  for y in 0..=400 by 40 {
    stroke_in_no_time(edit world, rose_mop, vec2(0, F32(y)), vec2(600, F32(y)))
  }

  world.pass_time(Conditions {})

  painted = rosy_places(world)
  expect painted.all(at => 10 < at.x < 590 and 10 < at.y < 390)
  expect painted.size * (600 / world.paper.width).pow(2) == 580 * 380
}

test "a stroke is as wide on every paper, and uses as much of the load" {
  set_time_limit(3m)
  var world = World.new(each(Paper.all))
  stroke_in_no_time(edit world, rose_mop, vec2(100, 300), vec2(500, 300))
  painted = rosy_places(world)
  expect painted.all(at => 70 < at.x < 530 and 270 < at.y < 330)
  expect painted.any(at => at.y < 278) and painted.any(at => at.y > 322)

  // The stroke covers a little over a quarter of the mop's reach, and the mop began 83% full.
  expect 62 <= world.survey().read_back().accounts().brush_water_percent <= 68
}

test "the rigger's lightest line of masking fluid holds back a flood, at any slant" {
  set_time_limit(3m)
  var world = World.new(:scrap)
  (top, bottom) = (vec2(302.5, 0), vec2(each(302.5, 340, 500, 702.5, 900), 400))
  stroke_in_no_time(
    edit world,
    Settings { tool: :mask, size: :rigger },
    top,
    bottom,
    pressure: 0.01,
  )

  // Both sides are wet, so nothing but the mask can stop the rose.
  water_mop = Settings { size: :mop, paint: Paint { wetness: 2 } }
  for y in 0..=400 by 40 {
    stroke_in_no_time(edit world, water_mop, vec2(0, F32(y)), vec2(600, F32(y)))
  }

  stroke_in_no_time(edit world, rose_mop, top - vec2(60, 0), bottom - vec2(60, 0))
  for _ in 0..60 { world.pass_time(Conditions { tilt: vec2(1, 0) }) }

  past_the_line = rosy_places(world).map(at => (at - top).cross((bottom - top).normalize_or_zero()))
  expect past_the_line.all(distance => distance < 0)
  expect past_the_line.count(distance => distance > -10) > 60
}

fn rose_spatter(wetness: F32) -> Settings {
  Settings { tool: :spatter, paint: Paint { parts: [:rose], strength: 0.6, wetness } }
}

test "a brush with no water flicks nothing, and keeps its pigment" {
  set_time_limit(3m)
  var world = World.new(:scrap)
  spatter_in_no_time(edit world, rose_spatter(0), 5, _ => vec2(300, 200))
  expect world.painting.studio.cells.items().all(cell => cell.is_dry() and not has_rose(cell))
  accounts = world.survey().read_back().accounts()
  expect accounts.brush == accounts.dipped > 0
}

test "a brush with the usual water spatters, and every cell that it colors is wet" {
  set_time_limit(3m)
  var world = World.new(:scrap)
  spatter_in_no_time(edit world, rose_spatter(Settings {}.paint.wetness), 5, _ => vec2(300, 200))
  expect rosy_places(world).size > 30
  expect world.painting.studio.cells.items().all(cell => has_rose(cell) == not cell.is_dry())
}

test "a rigger with hardly any water spatters all over the postcard, and never leaves color alone" {
  set_time_limit(3m)
  var world = World.new(:postcard)
  settings = Settings { ..rose_spatter(dripping / 100), size: :rigger, dips_each_stroke: false }
  world.dip(settings)
  spatter_in_no_time(
    edit world,
    settings,
    10,
    time => vec2(300 + 250 * sin(time * 3), 50 + time * 30),
  )
  expect rosy_places(world).size > 300
}

// Lays three bands with the mop, half a second to each, and then tilts the board toward the bottom
// for ten seconds. Returns the places that were dry as it tilted, and now have color.
fn drips_from_a_wash(wetness: F32, degrees: F32) -> List<Vec2> {
  var world = World.new(:scrap), mop = Settings { size: :mop }
  mop.paint.wetness = wetness
  lay_bands_over_time(edit world, mop, [100, 140, 180])
  before = copy world.painting.studio.cells.items()
  expect before.count(cell => not cell.is_dry()) > 1000

  mop.conditions.tilt = vec2(0, degrees / steepest_degrees)
  rest_for(edit world, mop, 10 * steps_per_second)

  var drips = List<Vec2>()
  for k, cell in world.painting.studio.cells.items() {
    if before[k].is_dry() and cell.deposits != before[k].deposits {
      expect cell.cover == :bare
      drips.push(place_of_cell(world, k))
    }
  }

  drips
}

test "an ordinary wash stays inside its edge at a gentle tilt" {
  set_time_limit(3m)
  expect drips_from_a_wash(Settings {}.paint.wetness, 20) == []
}

test "a dripping wash runs down a steep board onto dry paper, and its color follows" {
  set_time_limit(3m)
  expect drips_from_a_wash(dripping, steepest_degrees).any(at => at.y > 260)
}

// ## Going back

test "the same drop, from one moment, takes most color from the wash when it's damp" {
  set_time_limit(10m)
  var world = World.new(:scrap), chosen = Settings { size: :mop }
  chosen.apply(:pan(:phthalo))
  lay_bands_over_time(edit world, chosen, [120, 160, 200, 240, 280])

  chosen = Settings { paint: Paint { wetness: dripping } }
  world.dip(chosen)
  world.start_clock()

  var tries = Tries.new(world), seen = List<(Int, Stage, Text, Bool)>()
  for seconds in [4, 20, 35] {
    expect world.first_touch is none and world.clock() == 0
    rest_for(edit world, chosen, seconds * steps_per_second)
    before = round_the_middle(world, :phthalo, 12)
    stroke_for(edit world, chosen, vec2(300, 200), vec2(300, 200), 20)
    rest_for(edit world, chosen, 6 * steps_per_second)

    touch = world.first_touch else panic("It wasn't touched.")
    share_left = (round_the_middle(world, :phthalo, 12) / before).to_fixed(1)
    seen.push((touch.tenths, stage_of(touch.read_spot()), share_left, is_balanced(world)))
    world = tries.go_back(world)
  }

  expect seen
    == [(40, :wet, "0.8", true), (200, :damp, "0.3", true), (350, :nearly_dry, "0.9", true)]
}

test "going back restores every cell, whatever has been done since" {
  set_time_limit(10m)
  var world = World.new(:scrap), tilted = rose_mop
  tilted.apply(:tilt(vec2(0, 0.5)))
  stroke_for(edit world, Settings { tool: :mask }, vec2(300, 100), vec2(300, 300), 20)
  stroke_for(edit world, tilted, vec2(200, 200), vec2(400, 200), 30)
  (cells, kit) = (copy world.painting.studio.cells.items(), world.painting.studio.kit())

  var tries = Tries.new(world), phthalo = Settings {}
  phthalo.apply(:pan(:phthalo))
  for tool in [Tool.brush, :spatter, :tissue] {
    stroke_for(edit world, Settings { ..phthalo, tool }, vec2(150, 150), vec2(450, 250), 30)
  }

  world.peel_masks()
  phthalo.apply(:dryer(true))
  while world.survey().read_back().has_water() { rest_for(edit world, phthalo, steps_per_second) }

  for _ in 0..2 {
    expect world.painting.studio.cells.items() != cells and is_balanced(world)
    world = tries.go_back(world)
    expect world.painting.studio.cells.items() == cells and world.painting.studio.kit() == kit
    stroke_for(edit world, Settings { tool: :tissue }, vec2(220, 200), vec2(260, 200), 20)
  }
}

test "a brush that's taken back paints just as it would have, on the sheet that was kept" {
  set_time_limit(10m)
  var world = World.new(:scrap)
  stroke_for(edit world, rose_mop, vec2(200, 60), vec2(400, 60), 30)
  world.start_clock()
  var tries = Tries.new(world)

  // It's worked down, and picks up some of the rose.
  chosen = Settings { size: each(BrushSize.all), dips_each_stroke: false }
  world.dip(chosen)
  stroke_for(edit world, chosen, vec2(100, 60), vec2(300, 60), 30)
  brush = world.painting.studio.kit().brush
  expect brush.pigments[Pigment.rose.slot()].held > 0

  world = tries.go_back(world)
  var left = copy tries.aside[1]
  world.take_brush_from(left)
  expect world.painting.studio.kit().brush == brush and is_balanced(world)
  expect world.painting.studio.cells.items() == tries.moment.painting.studio.cells.items()
  expect world.clock() == 0 and world.first_touch is none

  // The lower half of both sheets is bare.
  stroke_in_no_time(edit world, chosen, vec2(100, 300), vec2(500, 300))
  stroke_in_no_time(edit left, chosen, vec2(100, 300), vec2(500, 300))
  halfway = world.painting.studio.cells.size / 2
  lower_half = world.painting.studio.cells.items()[halfway..]
  expect lower_half == left.painting.studio.cells.items()[halfway..]
  expect lower_half.any(cell => not cell.is_dry())
}

fn running_wash() -> (World, Settings) {
  var world = World.new(:scrap), chosen = Settings { size: :mop }
  chosen.apply(:wetness(dripping))
  lay_bands_over_time(edit world, chosen, [100])
  chosen.apply(:tilt(vec2(0, 1)))
  chosen.apply(:tool(:spatter))
  rest_for(edit world, chosen, 31)
  (world, chosen)
}

fn spatter_in_the_third_second(edit world: World, chosen: Settings) {
  rest_for(edit world, chosen, 2 * steps_per_second)
  stroke_for(edit world, chosen, vec2(300, 160), vec2(300, 160), steps_per_second)
  rest_for(edit world, chosen, 5 * steps_per_second)
}

test "the same spatter on a running wash gives the same cells in each try, and with no moment" {
  set_time_limit(10m)
  var (world, chosen) = running_wash()
  world.start_clock()
  var tries = Tries.new(world)
  spatter_in_the_third_second(edit world, chosen)
  expect world.clock() == 80 and not has_same_paint(world, tries.moment)
  world = tries.go_back(world)
  spatter_in_the_third_second(edit world, chosen)
  expect has_same_paint(world, tries.aside[1])

  var (unkept, _) = running_wash()
  spatter_in_the_third_second(edit unkept, chosen)
  expect has_same_paint(unkept, world)
}

test "the first touch is the first that reaches the sheet, by any tool, and no later one" {
  set_time_limit(3m)
  chosen = Settings { tool: each(Tool.all) }
  var world = World.new(:scrap)
  stroke_in_no_time(edit world, Settings { tool: :mask }, vec2(300, 200), vec2(300, 200))
  world.start_clock()
  stroke_for(edit world, chosen, vec2(100, 460), vec2(500, 460), 11)
  expect world.first_touch is none

  stroke_for(edit world, chosen, vec2(300, 200), vec2(100, 200), 10)
  stroke_for(edit world, chosen, vec2(100, 100), vec2(200, 100), 10)
  expect world.first_touch?.tenths == 1 and world.first_touch?.read_spot().cover == :masking_fluid
}

// ## Taps

test "the briefest tap clears as much of a damp wash as a press of a tenth of a second" {
  set_time_limit(10m)
  var wash = World.new(:scrap)
  for y in [160, 200, 240] {
    drag_for(edit wash, Settings { size: :mop }, vec2(220, F32(y)), vec2(380, F32(y)), 30, 40)
  }

  water = Settings { paint: Paint { wetness: dripping } }
  while stage_of(wash.painting.studio.cell(60, 40)) != :damp { rest_for(edit wash, water, 1) }
  rest_for(edit wash, water, 4 * steps_per_second)

  before = round_the_middle(wash, :ultramarine, 5)
  percents_cleared = [6, 0].map(steps => {
    var tried = copy wash
    drag_for(edit tried, water, vec2(300, 200), vec2(300, 200), steps, 150)
    (100 - 100 * round_the_middle(tried, :ultramarine, 5) / before).to_fixed(0)
  })

  expect percents_cleared == ["68", "68"]
}
