// The tissue, and the drops that are flicked from the brush.
import shading { Vec2, floor, noise, random, smoothstep, vec2 }
import ../rules/cell { Cell }
import ../rules/load { Load }
import ../rules/pigment { for_each_slot }
import ../rules/trade { Trade }
import ./brush { Coverage, strengths_of, wetness_of }
import ./mark { Mark }
import ./units { depth, pigment_units, share, water_units }

// A crumpled tissue presses unevenly. It can only lift color while there's water to carry it.
pub fn blotting(mark: Mark, at: Vec2, cell: Cell) -> Trade {
  on_tissue = at / (mark.radius + 8)
  creases =
    noise(on_tissue.rotate(vec2(2.6, 1.5))) * 0.65 + noise(on_tissue.rotate(vec2(-4, 7))) * 0.35
  firmness = mark.effort(at) * smoothstep(0, 0.62, mark.inwardness(at) - creases * 0.5).powi(2)
  lifting = firmness * smoothstep(0, 0.2, depth(cell.water()))
  Trade {
    drunk_from_film: share(firmness),
    drunk_from_fibers: share(firmness * 0.5),
    scrubbed_loose: share(lifting * 0.7),
    picked_up: share(lifting * 1.2),
  }
}

// Whether a drop lands here. Each square of a lattice may have one, and most drops are small.
pub fn is_spattered(mark: Mark, at: Vec2, flick: u32) -> Bool {
  spacing = max(mark.radius / 4, 5)
  shift = vec2(random(flick), random(flick +% 1))
  square = (at / spacing + shift).map(floor)
  seed =
    u32.wrap((square.x + square.y * 1000).to_int_clamped(0, 1_000_000)) *% 4 +% flick *% 7_919_003
  center = (square - shift + 0.25 + vec2(random(seed), random(seed +% 1)) * 0.5) * spacing
  radius = spacing * (0.06 + 0.19 * random(seed +% 2).powi(3))
  random(seed +% 3) < mark.inwardness(center) * 0.3 and (at - center).length() < radius
}

// A drop can't take anything back, so it lands in full even on a puddle.
pub fn drop_from(load: Load, coverage: Coverage) -> Trade {
  strengths = strengths_of(load, coverage)
  Trade {
    poured: water_units(wetness_of(load, coverage)),
    painted: for_each_slot(slot => pigment_units(strengths[slot])),
  }
}
