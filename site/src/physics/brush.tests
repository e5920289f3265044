import shading { vec2 }
import ./helpers { color_in_ring, leave_until, mean, middle, pour, small_square, water_in_ring }
import ./painting { Conditions, Painting }
import ./units { strength }

fn press(edit sheet: Painting, steps: Int) {
  for _ in 0..steps { sheet.stroke(Mark { from: middle, to: middle, radius: 8 }) }
}

fn brush_wetness(sheet: Painting) -> F32 { wetness_of(sheet.studio.kit().brush, sheet.coverage) }

test "the same brush wets dry paper, and drinks from a puddle" {
  var dry = small_square(), puddle = small_square()
  dry.dip(Paint { wetness: 1 }, 2000)
  press(edit dry, 30)
  expect water_in_ring(dry, 0, 5) > 0.7 and brush_wetness(dry) < 0.95

  pour(edit puddle, 20, 3, :rose, 1)
  puddle.dip(Paint { wetness: 1 }, 2000)
  press(edit puddle, 30)
  expect water_in_ring(puddle, 0, 5) < 2 and brush_wetness(puddle) > 1.05
  expect color_in_ring(puddle, :rose, 0, 5) < 0.7
  expect puddle.studio.kit().brush.pigments[Pigment.rose.slot()].held > 0
}

test "a load is shared among its parts, and cut down to what the brush can hold" {
  mixed = Paint { parts: [:rose, :sienna, :rose], strength: 1.5, wetness: 2 }.load(100)
  expect strengths_of(mixed, 100) == [0, 0.5, 0, 0, 1, 0] and wetness_of(mixed, 100) == 2

  heaped = Paint { parts: [:rose, :rose], strength: 50, wetness: 50 }.load(100)
  expect strengths_of(heaped, 100) == [0, 0, 0, 0, 4, 0] and 3.59 < wetness_of(heaped, 100) <= 3.6
}

test "a small brush in a deep, thick puddle fills up, and then takes no more" {
  var sheet = small_square()
  pour(edit sheet, 20, 20, :rose, 30)
  sheet.dip(Paint { wetness: 0 }, 100)
  press(edit sheet, 60)
  expect 3.5 < brush_wetness(sheet) <= 3.6
  expect 3.5 < strengths_of(sheet.studio.kit().brush, 100)[Pigment.rose.slot()] <= 4
}

test "a wet brush scrubs up dry paint, and a dry one can't" {
  set_time_limit(3m)
  var sheet = small_square()
  pour(edit sheet, 20, 0.3, :sienna, 1)
  _ = leave_until(edit sheet, cell => cell.is_dry(), Conditions { has_dryer: true })
  dried = color_in_ring(sheet, :sienna, 0, 5)
  sheet.dip(Paint { wetness: 0 }, 2000)
  press(edit sheet, 60)
  expect color_in_ring(sheet, :sienna, 0, 5) == dried

  sheet.dip(Paint { wetness: 1 }, 2000)
  press(edit sheet, 60)
  expect color_in_ring(sheet, :sienna, 0, 5) < dried * 0.8
}

test "a long stroke fades, and ends up skipping the hollows" {
  var sheet = Painting.new(300, 20, 1)
  sheet.dip(Paint { parts: [:sienna], strength: 1, wetness: 1 }, 1200)
  for x in 0..300 by 4 {
    sheet.stroke(Mark { from: vec2(F32(x), 10), to: vec2(F32(x + 4), 10), radius: 6 })
  }

  expect color_near(sheet, 20) > 0.7 and 0 < color_near(sheet, 280) < 0.2
  expect gaps_near(sheet, 20) == 0 and gaps_near(sheet, 280) > 0.3
}

fn is_near(at: Vec2, x: F32) -> Bool { (at.x - x).abs() < 15 and (at.y - 10).abs() < 3 }

fn color_near(sheet: Painting, x: F32) -> F32 {
  mean(sheet, at => is_near(at, x), cell => strength(cell.pigment(Pigment.sienna.slot())))
}

fn gaps_near(sheet: Painting, x: F32) -> F32 {
  mean(sheet, at => is_near(at, x), cell => if cell.is_dry() { 1 } else { 0 })
}

test "a stroke can run off the sheet, or miss it" (x: i16, y: i16) {
  var sheet = small_square()
  sheet.dip(Paint { wetness: 1 }, 2000)
  sheet.stroke(Mark { from: vec2(F32(y), F32(x)), to: vec2(F32(x), F32(y)), radius: 8 })
  expect sheet.studio.cells.items().all(cell => cell.is_dry() or not cell.is_masked())
}
