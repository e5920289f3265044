// The texture of cold-pressed paper.
import shading { Vec2, noise, saturate, smoothstep, vec2 }
import ../rules/cell { Cell }
import ./units { depth }

// The fibers can hold this depth of water.
pub const absorbency = 0.3

// Below this dampness the paint starts to set, and the paper to hold water back as it does when
// dry.
pub const setting_dampness = 0.3

// From 0.0 for dry fibers to 1.0 for sodden ones.
pub fn dampness(cell: Cell) -> F32 { saturate(depth(cell.soaked) / absorbency) }

// The first three run from 0.0 to 1.0. `tooth` goes from a hollow to a peak, `cockle` is the same
// for the sheet's broad buckles, and `sizing` is how well the fibers resist being wetted. `eddy` is
// a slight push, which keeps a wet wash stirring.
pub data Grain { tooth: F32 = 0, cockle: F32 = 0, sizing: F32 = 0, eddy: Vec2 = Vec2.zero() }

pub fn grain_at(at: Vec2) -> Grain {
  // A bloom is held up along these veins and bulges between them, which makes its edge frilly.
  veins = vein(at.rotate(vec2(0.06, 0.035))) * 0.36
    + vein(at.rotate(vec2(-0.085, 0.14))) * 0.42
    + noise(at.rotate(vec2(0.42, 0.23))) * 0.22
  Grain {
    tooth: tooth_at(at),
    cockle: noise(at.rotate(vec2(0.017, 0.009))),
    sizing: smoothstep(0.35, 0.9, veins),
    eddy: curl(at, vec2(0.03, -0.02)) * 0.9 + curl(at, vec2(0.08, 0.1)) * 0.25,
  }
}

// Rotating by a short vector also scales, and the rotation hides the noise's grid.
pub fn tooth_at(at: Vec2) -> F32 {
  bumps = noise(at.rotate(vec2(0.37, 0.23))) * 0.42 + noise(at.rotate(vec2(-0.36, 0.74))) * 0.58
  smoothstep(0.12, 0.88, bumps)
}

// This points along the contours of some noise, so it goes round in loops and piles up nowhere.
fn curl(at: Vec2, scale: Vec2) -> Vec2 {
  east = noise((at + vec2(1, 0)).rotate(scale))
  south = noise((at + vec2(0, 1)).rotate(scale))
  (vec2(east, south) - noise(at.rotate(scale))).perpendicular()
}

fn vein(at: Vec2) -> F32 { 1 - (noise(at) * 2 - 1).abs() }
