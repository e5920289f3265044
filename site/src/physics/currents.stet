// How surface water runs: from deep to shallow and down the board, until dry paper holds it back.
import shading { mix, smoothstep }
import ../rules/cell { Cell }
import ./air { Humidity }
import ./paper { Grain, dampness, setting_dampness }
import ./units { depth }

// The depth of water that crosses a cell's east side, and its south side, in one step.
pub data Current { east: F32 = 0, south: F32 = 0 }

// The water on one cell. To run in, a neighbor's `level` has to be higher by more than
// `resistance`.
pub data Pool { film: F32, level: F32, resistance: F32, sizing: F32 }

pub fn pool_on(cell: Cell, grain: Grain, humidity: Humidity) -> Pool {
  film = depth(cell.film)
  Pool {
    film,
    level: film + grain.tooth * 0.015 + grain.cockle * 0.45,
    resistance: resistance(cell, grain, humidity),
    sizing: grain.sizing,
  }
}

// Dry paper holds back all but a heavy bead. Damp paper gives way wherever its sizing is weakest,
// which is how a late drop gets its ragged edge.
fn resistance(cell: Cell, grain: Grain, humidity: Humidity) -> F32 {
  if cell.is_masked() { return 1000 }

  // Surface tension is strongest where the water sticks out, so a drip has a round head.
  when_dry = mix(10, 4.4, smoothstep(0, 0.6, humidity.near)) + grain.sizing * 0.8
  when_damp = grain.sizing * grain.sizing * 1.1
  mix(when_dry, when_damp, smoothstep(0, setting_dampness, dampness(cell)))
    * smoothstep(0.1, 0.01, depth(cell.film))
}

// The next flow from one pool to its neighbor, which is negative if it runs the other way. `drop`
// is how much lower the tilt of the board puts the neighbor.
pub fn next_flow(flow: F32, from: Pool, to: Pool, drop: F32) -> F32 {
  head = from.level - to.level + drop

  // A bead leans on its lower edge, so a drip runs down in place of spreading out.
  push = max(head - to.resistance * (1 - drop), 0) + min(head + from.resistance * (1 + drop), 0)

  // A thin film clings to the paper, while a deep one keeps its momentum.
  upstream = if head > 0 { from.film } else { to.film }
  freedom = upstream / (upstream + 0.025)
  ease = mix(0.15, 0.04, max(from.sizing, to.sizing))
  (flow * 0.94 * freedom + push * ease * min(upstream, 1.6)).clamp(-to.film * 0.6, from.film * 0.6)
}
