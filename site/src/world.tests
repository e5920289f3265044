import shading { vec2 }
import ./physics/brush { Paint }
import ./physics/painting { center_of }
import ./rules/cell { Cell }
import ./rules/pigment { Pigment }

const rose_mop = Settings { size: :mop, paint: Paint { parts: [:rose], strength: 1, wetness: 3 } }

fn draw(edit world: World, settings: Settings, from: Vec2, to: Vec2, pressure: F32 = 1) {
  for k in 0..=4 {
    world.move_hand(settings, Hand { at: from.mix(to, F32(k) / 4), pressure })
  }

  world.move_hand(settings, none)
}

fn has_rose(cell: Cell) -> Bool { cell.pigment(Pigment.rose.slot()) > 0 }

// The middles of the cells that have any rose, in points.
fn rosy_places(world: World) -> List<Vec2> {
  var places = List<Vec2>()
  width = world.paper.width
  for k, cell in world.painting.studio.cells.items() {
    if has_rose(cell) {
      places.push(center_of(k % width, k / width) * F32(600 / width))
    }
  }

  places
}

test "every paper takes paint right up to its ten points of tape" {
  set_time_limit(3m)
  var world = World.new(each(Paper.all))
  for y in 0..=400 by 40 {
    draw(edit world, rose_mop, vec2(0, F32(y)), vec2(600, F32(y)))
  }

  world.pass_time(Conditions {})

  painted = rosy_places(world)
  expect painted.all(at => 10 < at.x < 590 and 10 < at.y < 390)
  expect painted.size * (600 / world.paper.width).pow(2) == 580 * 380
}

test "a stroke is as wide on every paper, and uses as much of the load" {
  set_time_limit(3m)
  var world = World.new(each(Paper.all))
  draw(edit world, rose_mop, vec2(100, 300), vec2(500, 300))
  painted = rosy_places(world)
  expect painted.all(at => 70 < at.x < 530 and 270 < at.y < 330)
  expect painted.any(at => at.y < 278) and painted.any(at => at.y > 322)

  // The stroke covers a little over a quarter of the mop's reach, and the mop began 83% full.
  expect 62 <= world.survey().read_back().accounts().brush_water_percent <= 68
}
