// Where the pointer or the keys are sending the person's tool.
import shading { Vec2, vec2 }
import ../hand { Hand }
import ../layout { place_of, sheet_size }
import ./device
import ./dialogs
import ./easel
import ./teaching

var aim = sheet_size / 2

pub fn point(event: PointerEvent, is_down: Bool) {
  if is_down { teaching.interrupt() }
  @aim = place_of(vec2(F32(event.x), F32(event.y)), vec2(F32(event.width), F32(event.height)))
  pressure = if event.pen { 0.2 + F32(event.pressure) } else { 1 }
  guide(if is_down { pressure } else { 0 })
}

// The keys move the tool on from wherever they or the pointer left it.
pub fn nudge(offset: Vec2, is_down: Bool) {
  teaching.interrupt()
  @aim = (@aim + offset).max(Vec2.zero()).min(sheet_size)
  guide(if is_down { 1 } else { 0 })
}

fn guide(pressure: F32) {
  takes_strokes = device.has_gpu == true and not dialogs.is_open
  if takes_strokes { easel.guide_tool(Hand { at: @aim, pressure }) }
}
