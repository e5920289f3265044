// The desk, the drawing board, and the tape that holds the sheet down.
import shading { Rgb, Rgba, Vec2, noise, sin, smoothstep, srgb, vec2 }
import ../layout { board_margin, sheet_size, tape_points }
import ./shapes { coverage, outside_box, toward_light }

pub const desk = srgb(0x39474a)
const pale_wood = srgb(0xd2ac7c)
const dark_wood = srgb(0xa97c4e)
const tape = srgb(0xe9dcba)

// The raised side of a tilted board casts a longer shadow.
pub fn board_at(at: Vec2, tilt: Vec2) -> Rgb {
  (centered, half_size) = (at - sheet_size / 2, sheet_size / 2 + board_margin)
  outside = outside_box(centered, half_size, 6)
  shadow = smoothstep(12, -6, outside_box(centered + toward_light * 4 + tilt * 14, half_size, 6))
  below = desk * (0.94 + noise(at * vec2(1.3, 0.2)) * 0.06 + noise(at * vec2(0.2, 1.3)) * 0.06)
  (below * (1 - shadow * 0.7)).mix(
    wood_at(at) * (1 - smoothstep(-2.5, 0, outside) * 0.3),
    coverage(outside),
  )
}

fn wood_at(at: Vec2) -> Rgb {
  rings = sin(at.y * 0.55 + noise(at * vec2(0.006, 0.03)) * 22) * 0.5 + 0.5
  pale_wood.mix(dark_wood, rings * rings * 0.45 + noise(at * vec2(0.04, 1.4)) * 0.4)
}

// Half of the tape is on the sheet, and half is on the board.
pub fn tape_at(at: Vec2) -> Rgba {
  beyond = (at - sheet_size / 2).abs() - sheet_size / 2
  across = strip(beyond.y, beyond.x, at)
  down = strip(beyond.x, beyond.y, vec2(at.y, at.x))
  down.rgb().mix(across.rgb(), across.a).with_alpha(1 - (1 - across.a) * (1 - down.a))
}

// A strip of crepe tape with torn ends. `at.x` runs along it.
fn strip(off_center: F32, past_corner: F32, at: Vec2) -> Rgba {
  outside = max(off_center.abs() - tape_points, past_corner - 13 - noise(at * vec2(0.01, 0.5)) * 4)
  crinkle = 0.93 + noise(at * vec2(1.1, 0.16)) * 0.1
  (tape * (crinkle - smoothstep(-1.2, 0, outside) * 0.16)).with_alpha(coverage(outside) * 0.8)
}
