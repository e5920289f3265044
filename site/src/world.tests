import shading { vec2 }
import ./physics/brush { Paint }
import ./physics/painting { center_of }
import ./rules/cell { Cell }
import ./rules/pigment { Pigment }

const rose_mop = Settings { size: :mop, paint: Paint { parts: [:rose], strength: 1, wetness: 3 } }

fn draw(edit world: World, settings: Settings, from: Vec2, to: Vec2, pressure: F32 = 1) {
  for k in 0..=4 {
    world.move_hand(settings, Hand { at: from.mix(to, F32(k) / 4), pressure })
  }

  world.move_hand(settings, none)
}

fn has_rose(cell: Cell) -> Bool { cell.pigment(Pigment.rose.slot()) > 0 }

// The middles of the cells that have any rose, in points.
fn rosy_places(world: World) -> List<Vec2> {
  var places = List<Vec2>()
  width = world.paper.width
  for k, cell in world.painting.studio.cells.items() {
    if has_rose(cell) {
      places.push(center_of(k % width, k / width) * F32(600 / width))
    }
  }

  places
}

test "every paper takes paint right up to its ten points of tape" {
  set_time_limit(3m)
  var world = World.new(each(Paper.all))
  for y in 0..=400 by 40 {
    draw(edit world, rose_mop, vec2(0, F32(y)), vec2(600, F32(y)))
  }

  world.pass_time(Conditions {})

  painted = rosy_places(world)
  expect painted.all(at => 10 < at.x < 590 and 10 < at.y < 390)
  expect painted.size * (600 / world.paper.width).pow(2) == 580 * 380
}

test "a stroke is as wide on every paper, and uses as much of the load" {
  set_time_limit(3m)
  var world = World.new(each(Paper.all))
  draw(edit world, rose_mop, vec2(100, 300), vec2(500, 300))
  painted = rosy_places(world)
  expect painted.all(at => 70 < at.x < 530 and 270 < at.y < 330)
  expect painted.any(at => at.y < 278) and painted.any(at => at.y > 322)

  // The stroke covers a little over a quarter of the mop's reach, and the mop began 83% full.
  expect 62 <= world.survey().read_back().accounts().brush_water_percent <= 68
}

test "the rigger's lightest line of masking fluid holds back a flood, at any slant" {
  set_time_limit(3m)
  var world = World.new(:scrap)
  (top, bottom) = (vec2(302.5, 0), vec2(each(302.5, 340, 500, 702.5, 900), 400))
  draw(edit world, Settings { tool: :mask, size: :rigger }, top, bottom, pressure: 0.01)

  // Both sides are wet, so nothing but the mask can stop the rose.
  water_mop = Settings { size: :mop, paint: Paint { wetness: 2 } }
  for y in 0..=400 by 40 {
    draw(edit world, water_mop, vec2(0, F32(y)), vec2(600, F32(y)))
  }

  draw(edit world, rose_mop, top - vec2(60, 0), bottom - vec2(60, 0))
  for _ in 0..60 { world.pass_time(Conditions { tilt: vec2(1, 0) }) }

  past_the_line = rosy_places(world).map(at => (at - top).cross((bottom - top).normalize_or_zero()))
  expect past_the_line.all(distance => distance < 0)
  expect past_the_line.count(distance => distance > -10) > 60
}
