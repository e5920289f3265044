// The tool in the painter's hand. Its colors are premultiplied.
import shading {
  Quad, Rgb, Rgba, Vec2, black, direction, exp, fract, mix, noise, saturate, sin, smoothstep, srgb,
  vec2, white,
}
import ../hand { Hand }
import ../physics/brush { strengths_of, wetness_of }
import ../physics/painting { Painting }
import ../rules/load { Load }
import ../rules/pigment { for_each_slot, pigment_count }
import ../settings { Tool }
import ./colors { density_of, light_through, masking_fluid }
import ./shapes { coverage, over, rounded, toward_light }

const sable = srgb(0xe2cba6)
const steel = srgb(0xb9bcc0)
const lacquer = srgb(0x7c1f1f)

// The way from the tip of the brush to the end of its handle, and the lengths of its parts.
const slant = vec2(0.6, -0.8)
const ferrule_length = 24
const handle_length = 130

// `size` is the radius of the brush, and `reach` is that of the mark that the tool would make.
pub data HeldTool { tool: Tool, size: F32, reach: F32, hand: Hand }

pub fn HeldTool.quad(self) -> Quad { Quad.square(@hand.at + slant * 90, 150) }

pub fn HeldTool.color_at(self, at: Vec2, painting: Painting) -> Rgba {
  offset = at - @hand.at
  lift: F32 = if @tool == :spatter { 22 } else if @hand.is_down() { 0 } else { 7 }
  ring = if lift > 0 { coverage((offset.length() - @reach).abs() - 0.3) * 0.3 } else { 0 }
  body = if @tool == :tissue {
    @tissue_at(offset, lift, painting.studio.kit().tissue)
  } else {
    @brush_at(offset, lift, @hair_color(painting))
  }

  over(body, black.with_alpha(ring))
}

// The hairs show what's really on them, including any color that they've picked up.
fn HeldTool.hair_color(self, painting: Painting) -> Rgb {
  if @tool == :mask { return masking_fluid }
  held = painting.studio.kit().brush
  darkening = mix(1, 0.7, saturate(wetness_of(held, painting.coverage)))
  light_through(density_of(strengths_of(held, painting.coverage)) * 1.8) * sable.mix(white, 0.4)
    * darkening
}

fn HeldTool.hair_length(self) -> F32 { 18 + @size * 1.3 }

fn HeldTool.brush_at(self, offset: Vec2, lift: F32, paint: Rgb) -> Rgba {
  from_tip = offset + vec2(0, lift) + slant * (@size * @hand.pressure * 0.5)
  (along, across) = (from_tip.dot(slant), slant.cross(from_tip))
  width = @width_at(along)
  color = rounded(@material_at(along, across / max(width, 0.1), paint), across / max(width, 0.1))

  // The handle is higher off the paper than the tip, so its shadow is farther away and softer.
  height = max(lift + along * 0.25, 0)
  shadow = smoothstep(1 + height * 0.15, -1 - height * 0.15, (across - height).abs() - width)
  over(
    color.opaque() * coverage(across.abs() - width),
    black.with_alpha(shadow * 0.3 * saturate(1 - along / 190)),
  )
}

// Half of the brush's width, at a distance from its tip. It's negative beyond either end.
fn HeldTool.width_at(self, along: F32) -> F32 {
  (hair, belly) = (@hair_length(), 1.2 + @size * 0.42)
  if along < 0 { return along }
  if along < hair { return belly * sin(along / hair * 2.3) }

  up_handle = (along - hair) / (ferrule_length + handle_length)
  min(mix(belly * 0.75, 1.6, up_handle) + sin(up_handle * 3.1) * 1.6, (1 - up_handle) * 150)
}

fn HeldTool.material_at(self, along: F32, side: F32, paint: Rgb) -> Rgb {
  past_hair = along - @hair_length()
  if past_hair > ferrule_length { return lacquer }
  if past_hair > 0 {
    return steel * (1 - exp(-(past_hair - 19).abs() * 1.5) * 0.7)
  }

  paint.mix(sable * 0.45, smoothstep(-12, 0, past_hair))
    * (0.8 + noise(vec2(side * 5, along * 0.05)) * 0.3)
}

fn HeldTool.tissue_at(self, offset: Vec2, lift: F32, held: Load) -> Rgba {
  on_wad = (offset + vec2(0, lift)) / (@reach + 4)
  facing = folds(on_wad - toward_light * 0.05) - folds(on_wad)
  outside = on_wad.length() - 0.62 - folds(on_wad) * 0.45
  stained = light_through(stain_on(held) * smoothstep(0.3, 1.4, noise(on_wad * 1.6 + 9)))
  color = stained * saturate(0.88 + facing * 2.6 - smoothstep(-0.2, 0, outside) * 0.2)
  shadow = smoothstep(1.15, 0.7, (offset + toward_light * 3).length() / (@reach + 4))
  over(color.opaque() * coverage(outside * @reach), black.with_alpha(shadow * 0.35))
}

// Straight creases at several angles make the flat facets of crumpled paper.
fn folds(at: Vec2) -> F32 {
  var height: F32 = 0
  for k in 0..5 {
    across = at.dot(direction(F32(k) * 2.4)) * (0.6 + F32(k) * 0.15) + F32(k) * 0.37
    height += (fract(across + noise(at * 1.5) * 0.3) - 0.5).abs() * 0.5
  }

  height
}

// The tissue takes the color of all that it has soaked up, but never goes darker than a full wash.
fn stain_on(held: Load) -> Rgb {
  strengths = strengths_of(held, 2000)
  var total: F32 = 1
  for slot in 0..pigment_count { total += strengths[slot] }
  density_of(for_each_slot(slot => strengths[slot] / total))
}
