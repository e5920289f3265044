// The brush gives water to paper that's drier than itself, and drinks from paper that's wetter.
import shading { Vec2, mix, smoothstep }
import ../rules/cell { Cell }
import ../rules/load { Load, Tank }
import ../rules/pigment { Pigment, for_each_slot, pigment_count }
import ../rules/trade { Trade }
import ./mark { Mark }
import ./paper { Grain, dampness }
import ./units { depth, pigment_units, share, units_per_depth, units_per_strength, water_units }

// A brush's wetness is the depth of water that it would leave on dry paper.
pub const dripping = 3.6

// The strength of each pigment at which the hairs are clogged, and pick up no more of it. It's
// twice the strongest paint that can be mixed.
pub const clogged = 4

// The area that a load could cover at its first wetness. By then a real stroke is getting dry.
pub type Coverage = Int where 1 <= it <= 1_000_000

// Equal parts of some pigments, which may repeat. With none, it's clean water.
pub data Paint { parts: List<Pigment> = [], strength: F32 = 0, wetness: F32 }

pub fn Paint.load(self, coverage: Coverage) -> Load {
  // A brush's room goes by its size alone, whatever it's dipped in.
  claim result.water.capacity == water_units(dripping) * coverage
  claim every slot in 0..pigment_count {
    result.pigments[slot].capacity == clogged * units_per_strength * coverage
  }

  capacity = water_units(dripping) * coverage
  var load = Load {
    water: Tank { held: min(water_units(@wetness) * coverage, capacity), capacity },
    pigments: [Tank { capacity: clogged * units_per_strength * coverage }; pigment_count],
  }

  for pigment in @parts {
    edit tank = load.pigments[pigment.slot()]
    tank = tank.plus(min(pigment_units(@strength / F32(@parts.size)) * coverage, tank.room()))
  }

  load
}

pub fn wetness_of(load: Load, coverage: Coverage) -> F32 {
  F32(load.water.held) / (F32(coverage) * units_per_depth)
}

pub fn strengths_of(load: Load, coverage: Coverage) -> [F32; pigment_count] {
  for_each_slot(slot => F32(load.pigments[slot].held) / (F32(coverage) * units_per_strength))
}

// How firmly the hairs meet a cell. A brush that's running dry only skims the peaks of dry paper.
pub fn contact(mark: Mark, at: Vec2, cell: Cell, grain: Grain, wetness: F32) -> F32 {
  inside = mark.inwardness(at) * mark.radius
  fringe = (grain.sizing * 0.6 + (1 - grain.tooth) * 0.4) * min(mark.radius * 0.3, 2.4)
  reach = (wetness + dampness(cell)) * mix(1, 1.9, smoothstep(0, 0.5, inside / mark.radius))
  if inside <= fringe or reach < 1 - grain.tooth { return 0 }

  // The edge is crisp on dry paper, and soft on wet.
  softened = smoothstep(0, 0.75, inside / mark.radius)
  mark.effort(at) * mix(1, softened, smoothstep(0.1, 0.3, depth(cell.soaked)))
}

pub fn trade(load: Load, coverage: Coverage, cell: Cell, firmness: F32) -> Trade {
  (wetness, film) = (wetness_of(load, coverage), depth(cell.film))
  poured = max(wetness - film, 0) * firmness
  drunk = max(film - wetness, 0) * firmness * 0.5

  // Even where no water changes hands, the hairs stir some of their color into the paper's.
  stirring = firmness * 0.3 * smoothstep(0, 0.2, depth(cell.water()))
  giving = max(poured / max(wetness, 0.01), stirring)
  strengths = strengths_of(load, coverage)
  Trade {
    poured: water_units(poured),
    painted: for_each_slot(slot => pigment_units(strengths[slot] * giving)),
    drunk_from_film: share(drunk / max(film, 0.01)),
    scrubbed_loose: share(stirring * 0.25),
    picked_up: share(max(drunk / max(film, 0.01), stirring * 0.8)),
  }
}
