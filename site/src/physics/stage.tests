import ../rules/pigment { Pigment }
import ./helpers { color_in_ring, leave, leave_until, pour, small_square }
import ./painting { Conditions, Painting }

fn wash(pigment: Pigment) -> Painting {
  var sheet = small_square()
  pour(edit sheet, 99, 0.8, pigment, 0.5)
  sheet
}

fn rewetted(pigment: Pigment) -> Painting {
  var sheet = wash(pigment)
  _ = leave_until(edit sheet, cell => cell.is_dry(), conditions: Conditions { has_dryer: true })
  pour(edit sheet, 99, 0.8, pigment, 0)
  sheet
}

// Whether the key's words say that there will be a bloom, or that there won't, if they say either.
fn forecast(sheet: Painting, is_fresh: Bool) -> Bool? {
  words = stage_of(sheet.studio.cell(24, 24)).advice
  is_silent = not words.contains("bloom") or words.contains("may")
  if is_silent or words.contains("fresh") and not is_fresh { return none }
  words.contains("will bloom")
}

fn promises_a_bloom(sheet: Painting) -> Bool { forecast(sheet, true) == true }

// Whether a drop in the middle would push a third of the color out from under it.
fn would_bloom(sheet: Painting, pigment: Pigment) -> Bool {
  var tried = copy sheet
  pour(edit tried, 5, 3, pigment, 0)
  leave(edit tried, 2)
  color_in_ring(tried, pigment, 0, 5) < color_in_ring(sheet, pigment, 0, 5) * 2 / 3
}

test "the map promises no bloom in a wash's last seconds, when a drop just sits" {
  set_time_limit(3m)
  var sheet = wash(:phthalo)
  _ = leave_until(edit sheet, cell => cell.water() < water_units(0.04))
  expect not sheet.studio.cell(24, 24).is_dry() and not would_bloom(sheet, :phthalo)
  expect not promises_a_bloom(sheet)
}

test "a drop blooms for as long as the map says that it will, which is at least eight seconds" {
  set_time_limit(6m)
  pigment = each(Pigment.phthalo, Pigment.sienna)
  var sheet = wash(pigment), seconds_promised = 0
  while not sheet.studio.cell(24, 24).is_dry() {
    if promises_a_bloom(sheet) {
      expect would_bloom(sheet, pigment)
      seconds_promised += 1
    }

    leave(edit sheet, 1)
  }

  expect seconds_promised >= 8
}

fn leave_to(edit sheet: Painting, stage: Stage, conditions: Conditions) {
  while stage_of(sheet.studio.cell(24, 24)) != stage { sheet.step(conditions) }
}

test "the map doesn't call it too late where a drop blooms, straight after the hair dryer" {
  set_time_limit(3m)
  var sheet = wash(:ultramarine)
  leave_to(edit sheet, :nearly_dry, Conditions { has_dryer: true })
  expect would_bloom(sheet, :ultramarine)
  expect Stage.nearly_dry.advice == "it may still bloom"
}

test "the map promises no bloom in rewetted rose, where a drop moves nothing" {
  set_time_limit(3m)
  var sheet = rewetted(:rose)
  leave_to(edit sheet, :damp, Conditions {})
  expect not would_bloom(sheet, :rose)
  expect Stage.damp.advice == "a fresh wash will bloom"
}

test "whatever the key says of a bloom is so, however the paper came to that stage" {
  set_time_limit(10m)
  pigment = each(Pigment.rose, Pigment.ultramarine)
  (is_fresh, has_dryer) = each((true, true), (true, false), (false, false))
  var sheet = if is_fresh { wash(pigment) } else { rewetted(pigment) }
  while not sheet.studio.cell(24, 24).is_dry() {
    if forecast(sheet, is_fresh) is some(blooms) { expect would_bloom(sheet, pigment) == blooms }
    for _ in 0..if has_dryer { 15 } else { 120 } { sheet.step(Conditions { has_dryer }) }
  }
}
