// The view of where the sheet is still damp, with a color for each stage of drying.
import shading { Rgb, Rgba, gray, srgb, transparent, white }
import ../physics/paper { dampness }
import ../physics/stage { Stage, stage_count, stage_of }
import ../rules/cell { Cell }

const stage_colors: [Rgb; stage_count] = work_out_colors()

fn work_out_colors() -> [Rgb; stage_count] {
  var all = [white; stage_count]
  for stage in Stage.all { all[Int(stage)] = srgb(stage.color) }
  all
}

// This is premultiplied. Damp paper pales as it dries, but stays plain to see until the very end.
pub fn tint_for(cell: Cell) -> Rgba {
  stage = stage_of(cell)
  if stage == :dry { return transparent }
  stage_colors[Int(stage)].opaque()
    * if cell.film == 0 { 0.65 + dampness(cell) * 0.3 } else { 0.95 }
}

// The painting shows through in pale gray, so that the only colors are those of the stages.
pub fn over_painting(tint: Rgba, painted: Rgb) -> Rgb {
  lightness = (painted.r + painted.g * 2 + painted.b) / 4
  gray(0.5 + lightness * 0.5) * (1 - tint.a) + tint.rgb() * (0.8 + lightness * 0.2)
}
