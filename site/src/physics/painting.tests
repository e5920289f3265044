import ../rules/pigment { Pigment }
import ./helpers { color_in_ring, leave, leave_until, mean, middle, pour, scrap, water_in_ring }
import ./units { depth, strength }

fn wash(pigment: Pigment, radius: F32 = 20, deep: F32 = 1.2) -> Painting {
  var sheet = scrap()
  pour(edit sheet, radius, deep, pigment, 0.5)
  sheet
}

test "a wash dries with a dark edge, and stays inside it" {
  set_time_limit(3m)
  var sheet = wash(:rose)
  _ = leave_until(edit sheet, cell => cell.is_dry())
  expect color_in_ring(sheet, :rose, 18.5, 20) > color_in_ring(sheet, :rose, 0, 12) * 1.4
  expect color_in_ring(sheet, :rose, 20, 99) == 0
}

test "a hair dryer is several times quicker than waiting" {
  set_time_limit(3m)
  var left = wash(:rose), blown = wash(:rose)
  waiting = leave_until(edit left, cell => cell.is_dry())
  expect 20 <= waiting <= 50
  expect leave_until(edit blown, cell => cell.is_dry(), Conditions { has_dryer: true }) * 4
    < waiting
}

// How much more pigment ends up in the hollows than on the peaks.
fn graininess(pigment: Pigment) -> F32 {
  var sheet = wash(pigment)
  _ = leave_until(edit sheet, cell => cell.is_dry())
  color_at_heights(sheet, pigment, 0, 0.3) / color_at_heights(sheet, pigment, 0.7, 1)
}

fn color_at_heights(sheet: Painting, pigment: Pigment, low: F32, high: F32) -> F32 {
  mean(
    sheet,
    at => (at - middle).length() < 16 and low <= paper.tooth_at(at) <= high,
    cell => strength(cell.pigment(pigment.slot())),
  )
}

test "a heavy pigment settles in the hollows, and a light one dries smooth" {
  set_time_limit(3m)
  expect graininess(:ultramarine) > 1.5
  expect graininess(:phthalo) < 1.25
}

test "water runs downhill, whichever way the board is tilted" {
  set_time_limit(3m)
  downhill = each(vec2(1, 0), vec2(-1, 0), vec2(0, 1), vec2(0, -1))
  var sheet = wash(:rose)
  leave(edit sheet, 2, Conditions { tilt: downhill * 0.5 })
  lower = mean(sheet, at => (at - middle).dot(downhill) > 0, cell => depth(cell.film))
  expect lower > mean(sheet, at => (at - middle).dot(downhill) < 0, cell => depth(cell.film)) * 2
}

test "a puddle holds on a level board, and drips on a steep one" {
  set_time_limit(3m)
  var sheet = wash(:rose, radius: 14, deep: 3.5)
  leave(edit sheet, 1)
  expect water_in_ring(sheet, 14, 99) == 0
  leave(edit sheet, 4, Conditions { tilt: vec2(0, 1) })
  expect mean(sheet, at => at.y > 42, cell => strength(cell.pigment(Pigment.rose.slot()))) > 0.01
}

test "a late drop pushes color out into a bloom, but leaves a dry stain as it is" {
  set_time_limit(3m)
  var sheet = wash(:phthalo, radius: 99)
  _ = leave_until(edit sheet, cell => cell.film == 0)
  var dry = copy sheet
  _ = leave_until(edit dry, cell => cell.is_dry())
  before = color_in_ring(dry, :phthalo, 0, 6)

  pour(edit sheet, 5, 3, :phthalo, 0)
  pour(edit dry, 5, 3, :phthalo, 0)
  leave(edit sheet, 10)
  leave(edit dry, 10)
  expect color_in_ring(dry, :phthalo, 0, 6) == before
  expect color_in_ring(sheet, :phthalo, 0, 6) < before * 0.7
  expect color_in_ring(sheet, :phthalo, 9, 16) > color_in_ring(dry, :phthalo, 9, 16) * 1.1
}
