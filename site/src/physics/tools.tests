import ../rules/load { Tank }
import ../rules/pigment { Pigment, pigment_count }
import ./brush { Paint }
import ./helpers {
  color_in_ring, leave, leave_until, mean, middle, pour, small_square, water_in_ring,
}
import ./painting { Conditions, Painting }

const spot = Mark { from: middle, to: middle, radius: 14 }

fn blot(edit sheet: Painting) {
  for _ in 0..40 { sheet.blot(spot) }
}

test "a tissue takes up a fresh wash, even of a stain" {
  var sheet = small_square()
  pour(edit sheet, 20, 1, :rose, 1)
  blot(edit sheet)
  expect color_in_ring(sheet, :rose, 0, 4) < 0.1 and water_in_ring(sheet, 0, 4) < 0.1
  expect color_in_ring(sheet, :rose, 14, 20) == 1
  expect sheet.studio.kit().tissue.water.held > 0
}

test "once it's dry nothing lifts, and rewetting lifts just the pigments that don't stain" {
  set_time_limit(3m)
  pigment = each(Pigment.all)
  var sheet = small_square()
  pour(edit sheet, 20, 0.3, pigment, 1)
  _ = leave_until(edit sheet, cell => cell.is_dry(), Conditions { has_dryer: true })
  dried = color_in_ring(sheet, pigment, 0, 4)
  blot(edit sheet)
  expect color_in_ring(sheet, pigment, 0, 4) == dried > 0.8

  pour(edit sheet, 20, 1.5, pigment, 0)
  leave(edit sheet, 1)
  blot(edit sheet)
  left = color_in_ring(sheet, pigment, 0, 4)
  expect if pigment is :rose | :phthalo { left == dried } else { left < dried * 0.3 }
}

test "a wash goes round masking fluid, and the paper under it stays white" {
  var sheet = small_square()
  sheet.mask(Mark { ..spot, radius: 6 })
  pour(edit sheet, 20, 3, :rose, 1)
  leave(edit sheet, 2, Conditions { tilt: vec2(0, 1) })
  expect color_in_ring(sheet, :rose, 0, 6) == 0 and water_in_ring(sheet, 0, 6) == 0
  expect color_in_ring(sheet, :rose, 6, 8) > 0.2
}

test "spatter lands in scattered drops, which differ from flick to flick" {
  var sheet = small_square(), covered = List<F32>()
  sheet.dip(Paint { parts: [:rose], strength: 1, wetness: 2 }, 2000)
  for flick in 0..12 {
    sheet.spatter(Mark { ..spot, radius: 20 }, u32(flick))
    covered.push(mean(sheet, _ => true, cell => if cell.is_dry() { 0 } else { 1 }))
  }

  expect covered[1] * 2 < covered[11] < 0.2
  expect color_in_ring(sheet, :rose, 0, 20) > 0 and color_in_ring(sheet, :rose, 22, 99) == 0
}

type Dregs = Int where 0 <= it <= 200

// A load this small runs out within a flick, and its water needn't last as long as its color.
test "whatever is left on the brush, spatter colors a cell only if it wets it too" (
  water: Dregs,
  color: Dregs,
  coverage: Dregs,
  flick: u32,
  is_on_a_wash: Bool,
) {
  var sheet = small_square()
  if is_on_a_wash { pour(edit sheet, 99, 1, :sienna, 1) }
  sheet.dip(Paint { wetness: 0 }, coverage / 20 + 1)
  sheet.studio.dip(Load {
    water: Tank { held: water },
    pigments: [Tank { held: color * 1000 }; pigment_count],
  })

  before = copy sheet.studio.cells.items()
  sheet.spatter(Mark { ..spot, radius: 24 }, flick)
  for k, cell in sheet.studio.cells.items() {
    is_wetter = cell.water() > before[k].water()
    expect (cell.deposits != before[k].deposits) == (is_wetter and color > 0)
  }
}
