// Watercolor is transparent, so each pigment only takes light away from the white of the paper.
import shading { Rgb, black, exp, ln, srgb }
import ../rules/pigment { Pigment, pigment_count }

// How white paper looks under a wash of full strength.
pub table full_color(pigment: Pigment) -> u32 {
  :ultramarine => 0x3a5fcd
  :sienna      => 0xbf5f2e
  :viridian    => 0x2a9c82
  :aureolin    => 0xfcd632
  :rose        => 0xe83e78
  :phthalo     => 0x1484be
}

pub const masking_fluid = srgb(0xcdeadb)

const absorptions: [Rgb; pigment_count] = work_out_absorptions()

fn work_out_absorptions() -> [Rgb; pigment_count] {
  var all = [black; pigment_count]
  for pigment in Pigment.all {
    all[pigment.slot()] = srgb(full_color(pigment)).map(light => -ln(light))
  }

  all
}

// How much of each color of light a mixture absorbs. Grains in a thick layer hide one another, so
// each adds a little less than the last.
pub fn density_of(strengths: [F32; pigment_count]) -> Rgb {
  var density = black, total: F32 = 0
  for slot in 0..pigment_count {
    density += absorptions[slot] * strengths[slot]
    total += strengths[slot]
  }

  density * (1.2 / (1 + total * 0.2))
}

pub fn light_through(density: Rgb) -> Rgb { density.map(amount => exp(-amount)) * 0.985 + 0.015 }

test "phthalo blue and aureolin make green" {
  green = light_through(density_of([0, 0, 0, 0.7, 0, 0.4]))
  expect green.g > green.r * 2 and green.g > green.b * 2
}
