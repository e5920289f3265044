// The loop that keeps the world moving, and draws it.
import browser
import graphics
import ../physics/units { steps_per_second }
import ../picture/scene
import ../picture/surface { Surface }
import ../world { World }
import ./choices
import ./device
import ./easel
import ./gauges
import ./moment
import ./sheets

// A hidden tab gets no frames, and a slow GPU gets few, so there's a limit to catching up.
const most_steps_a_frame = 4

// On most screens a frame is worth a whole step or half of one, give or take a little. Counted from
// zero, the steps that are due would keep landing just on either side of a whole number, and frames
// would stutter between none and two. A quarter of a step keeps them clear of that, so the count
// begins with one, and still has it after the limit has cut in.
const spare_step = 0.25

var screen: HTMLCanvasElement? = none
var map_screen: HTMLCanvasElement? = none
pub var shows_dampness = false

pub fn draw_on(canvas: HTMLCanvasElement) { @screen = canvas }

pub fn draw_map_on(canvas: HTMLCanvasElement) { @map_screen = canvas }

pub fn show_dampness(shows: Bool) { @shows_dampness = shows }

task play {
  run while device.has_gpu == true and @screen is some(canvas) and @map_screen is some(map)
  restart on sheets.times_replaced

  easel.tape_down(sheets.paper)
  surface = Surface.new(sheets.paper.width, sheets.paper.height)
  var last_frame = await Window.next_frame(), steps_due = spare_step
  loop {
    now = await Window.next_frame()
    elapsed_steps = (now - last_frame) / 1000 * steps_per_second
    steps_due = min(steps_due + elapsed_steps, most_steps_a_frame + spare_step)
    last_frame = now
    while steps_due >= 1 {
      sheets.move_on_from_lesson()
      easel.step(moment.is_comparing)
      steps_due -= 1
    }

    // A local that held the world here would make the next step copy all of its Buffers.
    if gauges.are_due(now) and easel.world?.survey() is some(survey) { gauges.update(survey, now) }
    if easel.world is some(present) { draw(present, surface, canvas, map) }
  }
}

fn draw(world: World, surface: Surface, canvas: HTMLCanvasElement, map: HTMLCanvasElement) {
  moment.draw_tries(surface)
  graphics.resize_to_display(canvas)
  graphics.resize_to_display(map)
  surface.refresh(world.painting.studio)
  scene.draw(canvas, world, surface, choices.shown, @shows_dampness)
  scene.draw_map(map, surface)
}
