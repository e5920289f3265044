// Draws the main picture, the small map beside it, and the tries that are compared.
import browser
import gpu
import graphics { Frame, RenderPass }
import shading { Rgb, Vec2, vec2 }
import ../hand { Hand }
import ../layout { board_margin, camera_for, sheet_size, tape_points }
import ../physics/painting { Painting }
import ../settings { Settings }
import ../world { World }
import ./board { board_at, desk, tape_at }
import ./dryer { Dryer }
import ./held_tool { HeldTool }
import ./shapes { outside_box }
import ./surface { Surface }

pub fn draw(
  canvas: HTMLCanvasElement,
  world: World,
  surface: Surface,
  settings: Settings,
  shows_dampness: Bool,
) {
  tilt = settings.conditions.tilt
  frame = Frame.new(canvas)
  camera = camera_for(size_of(frame))
  pixel_size = camera.size / size_of(frame)
  frame.render_to_screen(desk, (edit pass) => {
    pass.camera = camera
    pass.fill(pixel => color_at(pixel.position_2d(), pixel_size, surface, tilt, shows_dampness))
    if world.hand is some(hand) { draw_tool(edit pass, world.painting, settings, hand) }
    if settings.conditions.has_dryer { draw_dryer(edit pass, Dryer { seconds: world.seconds() }) }
  })
}

fn size_of(frame: Frame) -> Vec2 { vec2(F32(frame.width), F32(frame.height)) }

fn draw_tool(edit pass: RenderPass, painting: Painting, settings: Settings, hand: Hand) {
  held = HeldTool {
    tool: settings.tool,
    size: settings.size.radius,
    reach: settings.radius(),
    hand,
  }

  pass.draw_quads(
    gpu.Buffer.of([held]),
    :premultiplied,
    tool => tool.quad(),
    (pixel, tool) => tool.color_at(pixel.position_2d(), painting),
  )
}

fn draw_dryer(edit pass: RenderPass, blowing: Dryer) {
  pass.draw_quads(
    gpu.Buffer.of([blowing]),
    :premultiplied,
    dryer => dryer.quad(),
    (pixel, dryer) => dryer.color_at(pixel.position_2d()),
  )
}

fn color_at(at: Vec2, pixel_size: Vec2, surface: Surface, tilt: Vec2, shows_dampness: Bool) -> Rgb {
  outside = outside_box(at - sheet_size / 2, sheet_size / 2)
  below = if outside >= 0 {
    board_at(at, tilt)
  } else if shows_dampness {
    surface.map_at(at / sheet_size, pixel_size / sheet_size)
  } else {
    surface.color_at(at / sheet_size)
  }

  if outside < -tape_points - 1 or outside > board_margin { return below }

  tape = tape_at(at)
  below.mix(tape.rgb(), tape.a)
}

pub fn draw_map(canvas: HTMLCanvasElement, surface: Surface) {
  frame = Frame.new(canvas)
  pixel_size = vec2(1, 1) / size_of(frame)
  frame.render_to_screen(desk, (edit pass) => {
    pass.fill(pixel => surface.map_at(pixel.uv, pixel_size))
  })
}

// The sheet and its tape, with no board, tool or map.
pub fn draw_sheet_alone(canvas: HTMLCanvasElement, surface: Surface) {
  Frame.new(canvas).render_to_screen(desk, (edit pass) => {
    pass.fill(pixel => {
      tape = tape_at(pixel.uv * sheet_size)
      surface.color_at(pixel.uv).mix(tape.rgb(), tape.a)
    })
  })
}
