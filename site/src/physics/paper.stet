// The texture of cold-pressed paper.
import shading { Vec2, noise, saturate, smoothstep, vec2 }
import ../rules/cell { Cell }
import ./units { depth }

// The fibers can hold this depth of water.
pub const absorbency = 0.3

// From 0.0 for dry fibers to 1.0 for sodden ones.
pub fn dampness(cell: Cell) -> F32 { saturate(depth(cell.soaked) / absorbency) }

// Each runs from 0.0 to 1.0. `tooth` goes from a hollow to a peak, `cockle` is the same for the
// sheet's broad buckles, and `sizing` is how well the fibers resist being wetted.
pub data Grain { tooth: F32 = 0, cockle: F32 = 0, sizing: F32 = 0 }

pub fn grain_at(at: Vec2) -> Grain {
  // Patches of several sizes are what make the edge of a bloom frilly.
  patches = noise(at.rotate(vec2(0.07, 0.04))) * 0.34
    + noise(at.rotate(vec2(-0.1, 0.17))) * 0.36
    + noise(at.rotate(vec2(0.42, 0.23))) * 0.3
  Grain {
    tooth: tooth_at(at),
    cockle: noise(at.rotate(vec2(0.017, 0.009))),
    sizing: smoothstep(0.25, 0.75, patches),
  }
}

// Rotating by a short vector also scales, and the rotation hides the noise's grid.
pub fn tooth_at(at: Vec2) -> F32 {
  bumps = noise(at.rotate(vec2(0.31, 0.19))) * 0.5 + noise(at.rotate(vec2(-0.27, 0.58))) * 0.5
  smoothstep(0.12, 0.88, bumps)
}
