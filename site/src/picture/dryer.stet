// The hair dryer, which waves over the top right corner. Its colors are premultiplied.
import shading {
  Quad, Rgba, Vec2, black, direction, mix, noise, sin, smoothstep, srgb, vec2, white,
}
import ./shapes { coverage, outside_box, over, rounded, toward_light }

const enamel = srgb(0xd9603c)
const rubber = srgb(0x34302e)
const motor = vec2(590, 28)

pub data Dryer { seconds: F32 }

pub fn Dryer.quad(self) -> Quad { Quad.square(motor + vec2(-130, 130), 230) }

pub fn Dryer.color_at(self, at: Vec2) -> Rgba {
  // On the dryer, x runs back from the nozzle and y runs down the handle.
  turn = direction(0.55 + sin(@seconds * 3) * 0.2)
  on_dryer = (at - motor).rotate(turn)
  shadow = smoothstep(10, -10, outside_dryer((at - motor + toward_light * 18).rotate(turn)))
  over(body_at(on_dryer), over(@draft_at(on_dryer), black.with_alpha(shadow * 0.3)))
}

fn barrel_radius(x: F32) -> F32 { mix(13, 23, smoothstep(-70, 0, x)) }

fn outside_barrel(at: Vec2) -> F32 {
  outside_box(at + vec2(28, 0), vec2(52, barrel_radius(at.x)), if at.x > -28 { 19 } else { 2 })
}

fn outside_dryer(at: Vec2) -> F32 {
  min(outside_barrel(at), outside_box(at - vec2(0, 42), vec2(10, 36), 8))
}

fn body_at(at: Vec2) -> Rgba {
  barrel = rounded(if at.x < -64 { rubber } else { enamel }, at.y / barrel_radius(at.x))
  rounded(rubber, at.x / 10).mix(barrel, coverage(outside_barrel(at))).opaque()
    * coverage(outside_dryer(at))
}

fn Dryer.draft_at(self, at: Vec2) -> Rgba {
  blown = max(-at.x - 80, 0)
  spread = at.y / (12 + blown * 0.35)
  wisps = smoothstep(0.5, 0.9, noise(vec2(blown * 0.02 - @seconds * 8, spread * 9)))
  white.opaque() * (
    wisps * smoothstep(1, 0.5, spread.abs()) * smoothstep(0, 10, blown) * smoothstep(240, 0, blown)
      * 0.4
  )
}
