import shading { Vec2, smoothstep, vec2 }

// The way toward the window, which lights everything.
pub const toward_light = vec2(-0.6, -0.8)

// The distance from a rounded rectangle that's centered on the origin. It's negative inside.
pub fn outside_box(at: Vec2, half_size: Vec2, rounding: F32 = 0) -> F32 {
  beyond = at.abs() - half_size + rounding
  beyond.max(Vec2.zero()).length() + min(max(beyond.x, beyond.y), 0) - rounding
}

// How much of a pixel a shape covers, at this distance outside it.
pub fn coverage(outside: F32) -> F32 { smoothstep(0.35, -0.35, outside) }
