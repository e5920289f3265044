// Draws the main picture, and the small map beside it.
import browser
import graphics { Frame }
import shading { Rgb, Vec2, vec2 }
import ../layout { board_margin, camera_for, sheet_size, tape_points }
import ./board { board_at, desk, tape_at }
import ./shapes { outside_box }
import ./surface { Surface }

pub fn draw(canvas: HTMLCanvasElement, surface: Surface, tilt: Vec2, shows_dampness: Bool) {
  frame = Frame.new(canvas)
  camera = camera_for(vec2(F32(frame.width), F32(frame.height)))
  frame.render_to_screen(desk, (edit pass) => {
    pass.camera = camera
    pass.fill(pixel => color_at(pixel.position_2d(), surface, tilt, shows_dampness))
  })
}

fn color_at(at: Vec2, surface: Surface, tilt: Vec2, shows_dampness: Bool) -> Rgb {
  outside = outside_box(at - sheet_size / 2, sheet_size / 2)
  below = if outside >= 0 {
    board_at(at, tilt)
  } else if shows_dampness {
    surface.map_at(at / sheet_size)
  } else {
    surface.color_at(at / sheet_size)
  }

  if outside < -tape_points - 1 or outside > board_margin { return below }

  tape = tape_at(at)
  below.mix(tape.rgb(), tape.a)
}

pub fn draw_map(canvas: HTMLCanvasElement, surface: Surface) {
  Frame.new(canvas)
    .render_to_screen(desk, (edit pass) => pass.fill(pixel => surface.map_at(pixel.uv)))
}
