// The air over the sheet, and how fast it dries the paper.
import graphics { Grid }
import shading { mix, smoothstep }
import ../rules/cell { Cell }
import ./units { depth, steps_per_second }

// How much of the paper round about has water standing on it, within a few cells and within a few
// dozen. Water's own vapor shelters it, so the edge of a wash dries long before the middle.
pub data Humidity { near: F32 = 0, far: F32 = 0 }

pub fn next_humidity(air: Grid<Humidity>, x: Int, y: Int, cell: Cell) -> Humidity {
  beside = air.at(x -% 1, y).near
    + air.at(x +% 1, y).near
    + air.at(x, y -% 1).near
    + air.at(x, y +% 1).near
  beyond = air.at(x -% 4, y -% 3).far
    + air.at(x +% 4, y +% 3).far
    + air.at(x +% 3, y -% 4).far
    + air.at(x -% 3, y +% 4).far
  near = mix(beside / 4, smoothstep(0, 0.06, depth(cell.film)), 0.09)
  Humidity { near, far: mix(beyond / 4, near, 0.02) }
}

// The depth of standing water that evaporates in a second: everywhere, near the outside of a wash,
// and at its rim.
const sheltered_rate = 0.036
const exposed_rate = 0.02
const rim_rate = 0.3

// The fibers hold on to their water, so paper stays damp for a good while after the shine has gone.
const fiber_slowdown = 0.3
const hair_dryer_speedup = 9

// The depth that a cell loses in one step.
pub fn evaporation(cell: Cell, humidity: Humidity, has_dryer: Bool) -> F32 {
  still = sheltered_rate + exposed_rate * (1 - humidity.far)
  open = if has_dryer { still * hair_dryer_speedup } else { still }
  rim = rim_rate * (1 - humidity.near) * smoothstep(-0.2, 0.5, depth(cell.film))
  rate = if cell.film > 0 { open + rim } else { open * fiber_slowdown }
  rate / steps_per_second
}
