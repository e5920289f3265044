// The page's state, and the loop that keeps the world moving.
import browser
import gpu
import graphics
import router
import shading { vec2 }
import ./hand { Follower, Hand }
import ./layout { Paper, place_of }
import ./physics/units { steps_per_second }
import ./picture/scene
import ./picture/surface { Surface }
import ./settings { Settings }
import ./world { World }

pub var has_gpu: Bool? = none
pub var chosen = Settings {}
var screen: HTMLCanvasElement? = none
var follower = Follower()
var paper = Paper.from_name(router.query("paper") else "") else Paper.full

pub fn draw_on(canvas: HTMLCanvasElement) { @screen = canvas }

pub fn point(event: PointerEvent, is_down: Bool) {
  at = place_of(vec2(F32(event.x), F32(event.y)), vec2(F32(event.width), F32(event.height)))
  pressure = if event.pen { 0.2 + F32(event.pressure) } else { 1 }
  @follower.point(Hand { at, pressure: if is_down { pressure } else { 0 } })
}

// A browser may take its GPU away, as after a long sleep, and then have none for a while.
task find_gpu {
  loop {
    @has_gpu = await gpu.start()
    if @has_gpu == true {
      await gpu.lost()
      @has_gpu = none
    }

    await sleep(2s)
  }
}

task play {
  run while @has_gpu == true and @screen is some(canvas)

  var world = World.new(@paper)
  surface = Surface.new(@paper.width, @paper.height)
  var last_frame = await Window.next_frame(), steps_due = 0.25
  loop {
    now = await Window.next_frame()

    // A hidden tab gets no frames, and a slow GPU gets few, so there's a limit to catching up.
    steps_due = min(steps_due + (now - last_frame) / 1000 * steps_per_second, 4.25)
    last_frame = now
    while steps_due >= 1 {
      world.step(@chosen, @follower.step())
      steps_due -= 1
    }

    graphics.resize_to_display(canvas)
    surface.refresh(world.painting.studio)
    scene.draw(canvas, surface, @chosen.conditions.tilt)
  }
}
