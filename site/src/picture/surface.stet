// The sheet as the eye sees it: paper, the paint on it, and the shine of the water.
import graphics { Output, Sampler, Texture, create_texture_by_drawing, redraw_textures }
import shading {
  Rgb, Rgba, Vec2, noise, rgb, rgba, saturate, smoothstep, sqrt, srgb, transparent, vec2,
}
import ../physics/paper { dampness, tooth_at }
import ../physics/units { depth, strength }
import ../rules/cell { Cell }
import ../rules/pigment { for_each_slot }
import ../rules/sheet { Side, longest_side }
import ../rules/studio { Studio }
import ./colors { density_of, light_through, masking_fluid }
import ./damp_map
import ./shapes { toward_light }

const paper_white = srgb(0xfbf8f0)
const smooth = Sampler { repeats: false, mipmaps: false }

// The cells are copied into textures for each frame, since a GPU blends a texture's pixels for
// free. `relief` is the bare paper in finer detail, and never changes.
pub type Surface { relief: Texture, paint: Texture, water: Texture, stages: Texture }

pub fn Surface.new(width: Side, height: Side) -> Surface {
  cells = vec2(F32(width), F32(height))
  relief = create_texture_by_drawing(width * 3, height * 3, transparent, (edit pass) => {
    pass.fill_with_alpha(:replace, pixel => relief_at(pixel.uv * cells))
  }, sampler: smooth)

  Surface {
    relief,
    paint: blank(width, height),
    water: blank(width, height),
    stages: blank(width, height),
  }
}

fn blank(width: Side, height: Side) -> Texture { graphics.create_writable_texture(width, height) }

// The channels are the paper's height, how much it faces the light, and how its fibers wander.
fn relief_at(at: Vec2) -> Rgba {
  facing = tooth_at(at - toward_light * 0.5) - tooth_at(at + toward_light * 0.5)
  wander = vec2(noise(at.rotate(vec2(0.9, 0.6))), noise(at.rotate(vec2(-0.5, 1)) + 31)) - 0.5
  rgba(tooth_at(at), facing + wander.x * 0.2, wander.x, wander.y)
}

pub fn Surface.refresh(self, studio: Studio) {
  redraw_textures(
    [@paint, @water, @stages],
    none,
    (edit pass) => pass.fill_with_output(:replace, pixel => {
      cell = studio.cell(pixel.column(), pixel.row())
      Output {
        color: light_through(density_in(cell)).opaque(),
        second: water_in(cell),
        third: damp_map.tint_for(cell),
      }
    }),
  )
}

// Wet paint looks deeper than it will when it's dry.
fn density_in(cell: Cell) -> Rgb {
  density_of(for_each_slot(slot => strength(cell.pigment(slot)))) * (1 + dampness(cell) * 0.15)
}

// The channels are the film's height, the dampness and the masking fluid. The square root rounds
// the film off like a bead.
fn water_in(cell: Cell) -> Rgba {
  rgba(sqrt(depth(cell.film)), dampness(cell), if cell.cover == :masking_fluid { 1 } else { 0 }, 0)
}

fn Surface.cell_size(self) -> Vec2 { vec2(1 / F32(@paint.width), 1 / F32(@paint.height)) }

// `pixel_size` is how much of the sheet one pixel covers, in the same units as `uv`.
pub fn Surface.map_at(self, uv: Vec2, pixel_size: Vec2) -> Rgb {
  damp_map.over_painting(@tint_under(uv, pixel_size), @paint.sample(uv).rgb())
}

// A pixel that's larger than a cell shows the strongest tint under it, so that it's only drawn dry
// if all of its cells are.
fn Surface.tint_under(self, uv: Vec2, pixel_size: Vec2) -> Rgba {
  if pixel_size.x <= @cell_size().x { return @stages.sample(uv) }

  (from, to) = ((uv - pixel_size / 2) / @cell_size(), (uv + pixel_size / 2) / @cell_size())
  var strongest = transparent
  for y in cell_at(from.y)..=cell_at(to.y) {
    for x in cell_at(from.x)..=cell_at(to.x) {
      tint = @stages.load(x, y)
      if tint.a > strongest.a { strongest = tint }
    }
  }

  strongest
}

fn cell_at(distance: F32) -> Int { distance.to_int_clamped(0, longest_side) }

pub fn Surface.color_at(self, uv: Vec2) -> Rgb {
  relief = @relief.sample(uv)

  // Following the fibers hides the square edges of the cells.
  spot = uv + relief.ba() * @cell_size() * 0.9
  water = @water.sample(spot)
  flooded = smoothstep(0.1, 0.9, water.r)
  paper = paper_white.mix(paper_white * rgb(0.87, 0.88, 0.89), sqrt(saturate(water.g)))
  painted = paper * @paint.sample(spot).rgb() * (1 + relief.g * 0.13 * (1 - flooded * 0.6))
  seen = if water.r == 0 { painted } else { @under_water(painted, uv, water.r, relief) }
  seen.mix(masking_fluid * (0.6 + water.b * 0.4), smoothstep(0.2, 0.6, water.b) * 0.8)
}

// A bead catches the window on one side and is shaded on the other. As a film thins, it drapes over
// the paper's tooth, and its shine breaks up into sparkles.
fn Surface.under_water(self, painted: Rgb, uv: Vec2, height: F32, relief: Rgba) -> Rgb {
  step = toward_light * @cell_size() * 1.3
  (near, far) = (@water.sample(uv + step).r, @water.sample(uv + step * 2.2).r)
  facing = @water.sample(uv - step).r - near

  // A thin line has no room for a glint, which would hide its color.
  bulk = min(height, @water.sample(uv - step * 3).r)
  glint = smoothstep(0.3, 1.1, near - far) * smoothstep(0.5, 1.1, bulk)
  window = smoothstep(0.9, 0.1, (uv - vec2(0.25, 0.15)).length())
  draped = smoothstep(0, 0.25, height) * smoothstep(1, 0.4, height)
  sparkle = smoothstep(0.2, 0.55, relief.g) * draped * (0.05 + window * 0.16)
  sheen = smoothstep(0.55, 0.8, noise(uv * vec2(9, 13) + height * 1.5) + relief.g * 0.16)
  shine = glint * 0.36 + sparkle + sheen * smoothstep(0.4, 1, height) * (0.015 + window * 0.025)
  (painted * (1 - smoothstep(-0.2, -1.6, facing) * 0.3)).mix(rgb(1, 1, 1), shine)
}
