// A sheet that's being painted. The physics looks at the studio, and proposes what should happen
// next. It works in floats, so it stores each proposal as whole numbers before the rules read it.
import gpu
import graphics { Grid }
import shading { Vec2, Vec4, vec2, vec4 }
import ../rules/flow { Plan }
import ../rules/sheet { Side }
import ../rules/studio { Studio }
import ../rules/cell { Cell, wets_if_colored }
import ./air { Humidity, evaporation, next_humidity }
import ./brush { Coverage, Paint }
import ./mark { Band, Mark }
import ./currents { Current, Pool, next_flow, pool_on }
import ./paper { Grain, grain_at }
import ./planning { mingling, plan_for }
import ./tools

// `tilt` points downhill, and is 1.0 long when the board is at its steepest.
pub data Conditions { tilt: Vec2 = Vec2.zero(), has_dryer: Bool = false }

pub const steepest_degrees = 40

// At the steepest tilt, each cell is lower than the last by this depth of water.
const steepest_drop = 0.22

pub type Painting {
  pub studio: Studio,
  pub readonly grains: Grid<Grain>,
  pub readonly coverage: Coverage = 1,
  air: Grid<Humidity>,
  spare_air: Grid<Humidity>,
  currents: Grid<Current>,
  plans: Grid<Plan>,
}

pub fn Painting.new(width: Side, height: Side, tape_width: Side) -> Painting {
  var grains = Grid.filled(width, height, Grain {})
  grains.update((x, y, edit grain) => { grain = grain_at(center_of(x, y)) })
  Painting {
    studio: Studio.new(width, height, tape_width),
    grains,
    air: Grid.filled(width, height, Humidity {}),
    spare_air: Grid.filled(width, height, Humidity {}),
    currents: Grid.filled(width, height, Current {}),
    plans: Grid.filled(width, height, Plan {}),
  }
}

pub fn center_of(x: Int, y: Int) -> Vec2 { vec2(F32(x), F32(y)) + 0.5 }

// ## Tools

pub fn Painting.dip(edit self, paint: Paint, coverage: Coverage) {
  @coverage = coverage
  @studio.dip(paint.load(coverage))
}

// The same load is wetter on a smaller brush, so its coverage comes with it.
pub fn Painting.take_brush_from(edit self, other: Painting) {
  claim identical(self, Painting { ..old self, studio: @studio, coverage: other.coverage })

  @coverage = other.coverage
  @studio.dip_to_match(other.studio)
}

pub fn Painting.stroke(edit self, mark: Mark) {
  band = mark.band(@studio.height) else return
  trades = @for_each_in(band, (at, cell, grain) => {
    if mark.inwardness(at) <= 0 { return none }
    load = @studio.kit().brush
    firmness = brush.contact(mark, at, cell, grain, brush.wetness_of(load, @coverage))
    some(brush.trade(load, @coverage, cell, firmness))
  })

  @studio.touch(:brush, band.top, band.rows, trades)
}

pub fn Painting.spatter(edit self, mark: Mark, flick: u32) {
  claim every k in 0..@studio.cells.size {
    wets_if_colored((old @studio).cells.items()[k], @studio.cells.items()[k])
  }

  band = mark.band(@studio.height) else return
  trades = @for_each_in(band, (at, _, _) => {
    if not tools.is_spattered(mark, at, flick) { return none }
    some(tools.drop_from(@studio.kit().brush, @coverage))
  })

  @studio.touch(:brush, band.top, band.rows, trades, is_flick: true)
}

pub fn Painting.blot(edit self, mark: Mark) {
  band = mark.band(@studio.height) else return
  trades = @for_each_in(band, (at, cell, _) => {
    if mark.inwardness(at) <= 0 { return none }
    some(tools.blotting(mark, at, cell))
  })

  @studio.touch(:tissue, band.top, band.rows, trades)
}

pub fn Painting.mask(edit self, mark: Mark) {
  band = mark.band(@studio.height) else return
  marks = @for_each_in(band, (at, _, _) => mark.inwardness(at) > 0)
  @studio.mask(band.top, marks)
}

fn Painting.for_each_in<T: Plain>(
  self,
  band: Band,
  propose: pure fn(Vec2, Cell, Grain) -> T,
) -> gpu.Buffer<T> {
  gpu.Buffer.filled_by(band.rows * @studio.width, k => {
    (x, y) = (k % @studio.width, band.top + k / @studio.width)
    propose(center_of(x, y), @studio.cell(x, y), @grains.at(x, y))
  })
}

// ## Time

pub fn Painting.step(edit self, conditions: Conditions) {
  @spare_air.update((x, y, edit humidity) => {
    humidity = next_humidity(@air, x, y, @studio.cell(x, y))
  })

  swap(edit @air, edit @spare_air)
  @steer_currents(conditions.tilt * steepest_drop)
  @make_plans(conditions.has_dryer)
  @studio.advance(@plans.cells)
}

fn Painting.steer_currents(edit self, slope: Vec2) {
  @currents.update((x, y, edit current) => {
    here = pool_at(@studio, @grains, @air, x, y)
    drop = slope + @grains.at(x, y).eddy * min(here.film, 1.5)
    current.east = next_flow(current.east, here, pool_at(@studio, @grains, @air, x +% 1, y), drop.x)
    current.south =
      next_flow(current.south, here, pool_at(@studio, @grains, @air, x, y +% 1), drop.y)
  })
}

fn pool_at(
  studio: Studio,
  grains: Grid<Grain>,
  humidities: Grid<Humidity>,
  x: Int,
  y: Int,
) -> Pool {
  pool_on(studio.cell(x, y), grains.at(x, y), humidities.at(x, y))
}

fn Painting.make_plans(edit self, has_dryer: Bool) {
  @plans.update((x, y, edit plan) => {
    cell = @studio.cell(x, y)
    plan = if cell.is_dry() {
      Plan {}
    } else {
      plan_for(
        cell,
        @grains.at(x, y),
        leaving(@currents, x, y),
        mingling_around(@studio, @grains, x, y),
        evaporation(cell, @air.at(x, y), has_dryer),
      )
    }
  })
}

fn leaving(flows: Grid<Current>, x: Int, y: Int) -> Vec4 {
  here = flows.at(x, y)
  vec4(-flows.at(x -% 1, y).east, here.east, -flows.at(x, y -% 1).south, here.south)
    .max(Vec4.zero())
}

fn mingling_around(studio: Studio, grains: Grid<Grain>, x: Int, y: Int) -> Vec4 {
  (cell, grain) = (studio.cell(x, y), grains.at(x, y))
  vec4(
    mingling(cell, studio.cell(x -% 1, y), grain, grains.at(x -% 1, y)),
    mingling(cell, studio.cell(x +% 1, y), grain, grains.at(x +% 1, y)),
    mingling(cell, studio.cell(x, y -% 1), grain, grains.at(x, y -% 1)),
    mingling(cell, studio.cell(x, y +% 1), grain, grains.at(x, y +% 1)),
  )
}
