import ../rules/pigment { Pigment }
import ./helpers {
  color_in_ring, leave, leave_until, mean, middle, pour, small_square, water_in_ring,
}
import ./units { depth, strength }

fn wash(pigment: Pigment, radius: F32 = 20, deep: F32 = 1.2) -> Painting {
  var sheet = small_square()
  pour(edit sheet, radius, deep, pigment, 0.5)
  sheet
}

test "a wash dries with a dark edge, and stays inside it" {
  set_time_limit(3m)
  var sheet = wash(:rose)
  _ = leave_until(edit sheet, cell => cell.is_dry())
  expect color_in_ring(sheet, :rose, 18.5, 20) > color_in_ring(sheet, :rose, 0, 12) * 1.4
  expect color_in_ring(sheet, :rose, 20, 99) == 0
}

test "a hair dryer is several times quicker than waiting" {
  set_time_limit(3m)
  var left = wash(:rose), blown = wash(:rose)
  waiting = leave_until(edit left, cell => cell.is_dry())
  expect 20 <= waiting <= 50
  expect leave_until(edit blown, cell => cell.is_dry(), Conditions { has_dryer: true }) * 4
    < waiting
}

// How much more pigment ends up in the hollows than on the peaks.
fn graininess(pigment: Pigment) -> F32 {
  var sheet = wash(pigment)
  _ = leave_until(edit sheet, cell => cell.is_dry())
  color_at_heights(sheet, pigment, 0, 0.3) / color_at_heights(sheet, pigment, 0.7, 1)
}

fn color_at_heights(sheet: Painting, pigment: Pigment, low: F32, high: F32) -> F32 {
  mean(
    sheet,
    at => (at - middle).length() < 16 and low <= paper.tooth_at(at) <= high,
    cell => strength(cell.pigment(pigment.slot())),
  )
}

test "a heavy pigment settles in the hollows, and a light one dries smooth" {
  set_time_limit(3m)
  expect graininess(:ultramarine) > 1.5
  expect graininess(:phthalo) < 1.25
}

test "water runs downhill, whichever way the board is tilted" {
  set_time_limit(3m)
  downhill = each(vec2(1, 0), vec2(-1, 0), vec2(0, 1), vec2(0, -1))
  var sheet = wash(:rose)
  leave(edit sheet, 2, Conditions { tilt: downhill * 0.5 })
  lower = mean(sheet, at => (at - middle).dot(downhill) > 0, cell => depth(cell.film))
  expect lower > mean(sheet, at => (at - middle).dot(downhill) < 0, cell => depth(cell.film)) * 2
}

test "a puddle holds on a level board, and drips on a steep one" {
  set_time_limit(3m)
  var sheet = wash(:rose, radius: 14, deep: 3.5)
  leave(edit sheet, 1)
  expect water_in_ring(sheet, 14, 99) == 0
  leave(edit sheet, 4, Conditions { tilt: vec2(0, 1) })
  expect mean(sheet, at => at.y > 42, cell => strength(cell.pigment(Pigment.rose.slot()))) > 0.01
}

// The claims let water wet any dry paper, and a thin line between two puddles resists it least.
test "on a level board, one dry cell keeps two dripping washes apart until they've dried" {
  set_time_limit(3m)
  var sheet = small_square()
  sheet.mask(Mark { from: vec2(24.5, 0), to: vec2(each(24.5, 40), 48), radius: 0.55 })
  line = sheet.studio.cells.items().map(cell => cell.cover == :masking_fluid)
  pour(edit sheet, 99, brush.dripping, :rose, 1)
  sheet.studio.peel_masks()
  leave(edit sheet, 3)
  _ = leave_until(edit sheet, cell => cell.is_dry(), Conditions { has_dryer: true })
  expect line.count(is_on => is_on) >= 46
  for k, cell in sheet.studio.cells.items() {
    if cell.cover == :bare { expect (cell.pigment(Pigment.rose.slot()) == 0) == line[k] }
  }
}

test "a late drop pushes color out into a bloom, but leaves a dry stain as it is" {
  set_time_limit(3m)
  var sheet = wash(:phthalo, radius: 99)
  _ = leave_until(edit sheet, cell => cell.film == 0)
  var dry = copy sheet
  _ = leave_until(edit dry, cell => cell.is_dry())
  before = color_in_ring(dry, :phthalo, 0, 6)

  pour(edit sheet, 5, 3, :phthalo, 0)
  pour(edit dry, 5, 3, :phthalo, 0)
  leave(edit sheet, 10)
  leave(edit dry, 10)
  expect color_in_ring(dry, :phthalo, 0, 6) == before
  expect color_in_ring(sheet, :phthalo, 0, 6) < before * 0.7
  expect color_in_ring(sheet, :phthalo, 9, 16) > color_in_ring(dry, :phthalo, 9, 16) * 1.1
}

// The length of a patch's outline, over that of the box around it. Outlines follow the cells'
// sides, so this is 1.0 for a disk or any other shape without bays, and more for a frilly one.
fn raggedness(patch: [Bool], width: Int) -> F32 {
  var outline = 0, rows = Set<Int>(), columns = Set<Int>()
  for k, is_inside in patch {
    if not is_inside { continue }
    outline += [k - 1, k + 1, k - width, k + width].count(beside => not patch[beside])
    _ = rows.add(k / width)
    _ = columns.add(k % width)
  }

  F32(outline) / F32(2 * (rows.size + columns.size))
}

test "a round drop on a damp wash opens into a ragged bloom" {
  set_time_limit(3m)
  var sheet = wash(:phthalo, radius: 99)
  _ = leave_until(edit sheet, cell => cell.film == 0)
  leave(edit sheet, each(0, 4))
  before = copy sheet.studio.cells.items()

  pour(edit sheet, 6, 3, :phthalo, 0)
  expect raggedness(sheet.studio.cells.items().map(cell => cell.film > 0), sheet.studio.width) == 1

  // On paper that resists evenly, this comes to 1.03.
  leave(edit sheet, 3)
  (after, slot) = (sheet.studio.cells.items(), Pigment.phthalo.slot())
  bloom = List.filled_by(after.size, k => after[k].pigment(slot) != before[k].pigment(slot))
  expect raggedness(bloom, sheet.studio.width) > 1.25
}

fn share_shining(sheet: Painting, inner: F32, outer: F32) -> F32 {
  mean(
    sheet,
    at => inner <= (at - middle).length() < outer,
    cell => if cell.film > 0 { 1 } else { 0 },
  )
}

test "a wash soaks into the fibers, and loses its shine at the edge first" {
  set_time_limit(3m)
  var sheet = wash(:rose)
  leave(edit sheet, 3)
  expect 0.28 < mean(sheet, at => (at - middle).length() < 20, cell => depth(cell.soaked)) <= 0.3

  while share_shining(sheet, 0, 20) > 0.5 { sheet.step(Conditions {}) }
  expect share_shining(sheet, 0, 10) > share_shining(sheet, 18, 20) * 2
}

test "water that stands on dry paint loosens it by itself, unless it stains" {
  set_time_limit(3m)
  pigment = each(Pigment.sienna, Pigment.rose)
  var sheet = wash(pigment, deep: 0.3)
  _ = leave_until(edit sheet, cell => cell.is_dry(), Conditions { has_dryer: true })
  pour(edit sheet, 20, 2, pigment, 0)
  leave(edit sheet, 3)
  loose = mean(
    sheet,
    at => (at - middle).length() < 10,
    cell => strength(cell.deposits[pigment.slot()].floating),
  )
  expect if pigment == :rose { loose == 0 } else { 0.01 < loose < 0.1 }
}
