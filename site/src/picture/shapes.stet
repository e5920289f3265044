// Helpers for cutting shapes out of quads, and lighting them.
import shading { Rgb, Rgba, Vec2, smoothstep, vec2 }

// The way toward the window, which lights everything.
pub const toward_light = vec2(-0.6, -0.8)

// The distance from a rounded rectangle that's centered on the origin. It's negative inside.
pub fn outside_box(at: Vec2, half_size: Vec2, rounding: F32 = 0) -> F32 {
  beyond = at.abs() - half_size + rounding
  beyond.max(Vec2.zero()).length() + min(max(beyond.x, beyond.y), 0) - rounding
}

// How much of a pixel a shape covers, at this distance outside it.
pub fn coverage(outside: F32) -> F32 { smoothstep(0.35, -0.35, outside) }

// Shades a polished rod, where `side` goes from -1.0 on its lit edge to 1.0 on its dark one.
pub fn rounded(color: Rgb, side: F32) -> Rgb {
  color * (1 - smoothstep(-0.3, 1.2, side) * 0.65) + smoothstep(0.3, 0, (side + 0.4).abs()) * 0.16
}

// Lays one premultiplied color over another.
pub fn over(top: Rgba, bottom: Rgba) -> Rgba { top + bottom * (1 - top.a) }
