// Turns the currents and the weather into the Plan that the rules are asked to carry out.
import shading { Vec4, mix, smoothstep, vec4 }
import ../rules/amounts { whole }
import ../rules/cell { Cell }
import ../rules/drying { Rates }
import ../rules/flow { Outflow, Plan }
import ./paper { Grain, absorbency, dampness, setting_dampness }
import ./units { depth, share, steps_per_second, water_units }

// `leaving` and `mingling` are depths of water, for the west, east, north and south sides in turn.
// Water that mingles comes straight back, so it only moves color.
pub fn plan_for(cell: Cell, grain: Grain, leaving: Vec4, mingling: Vec4, evaporation: F32) -> Plan {
  film = max(depth(cell.film), 0.001)
  Plan {
    water: outflow(leaving / film),
    color: outflow((leaving + mingling) / film),
    rates: rates_for(cell, grain, evaporation),
  }
}

// The depth of water that two neighbors swap. Color creeps along the least sized fibers, and that
// feathers a stroke on wet paper.
pub fn mingling(a: Cell, b: Cell, a_grain: Grain, b_grain: Grain) -> F32 {
  shared = depth(min(a.film, b.film))
  openness = (1 - a_grain.sizing) * (1 - b_grain.sizing)
  shared * smoothstep(-0.3, 1.2, shared) * (0.012 + 0.1 * openness * openness)
}

fn outflow(wanted: Vec4) -> Outflow {
  fractions = wanted / max(wanted.dot(vec4(1, 1, 1, 1)), 1)

  // Rounding could take the sum just past a whole, so each side is limited to what's left.
  west = share(fractions.x)
  east = min(share(fractions.y), whole - west)
  north = min(share(fractions.z), whole - west - east)
  Outflow { west, east, north, south: min(share(fractions.w), whole - west - east - north) }
}

fn rates_for(cell: Cell, grain: Grain, evaporation: F32) -> Rates {
  film = depth(cell.film)
  hollowness = 1 - grain.tooth

  // These are fractions in a second. Deep water keeps grains afloat, and as the fibers dry out, the
  // gum in the paint fixes whatever is still loose.
  fixing = 0.5 * smoothstep(setting_dampness, 0, dampness(cell) + film)
  heavy = (0.008 + 0.058 * hollowness * hollowness) * mix(1, 0.4, smoothstep(0.5, 2, film))
  lifting = 0.025 * smoothstep(0.2, 1.2, film) * (0.4 + grain.tooth)
  Rates {
    soaking: water_units((absorbency - depth(cell.soaked)) * 0.02),
    evaporating: water_units(evaporation),
    heavy_sinking: share((heavy + fixing) / steps_per_second),
    light_sinking: share((0.014 + fixing) / steps_per_second),
    lifting: share(lifting / steps_per_second),
  }
}
