// The page's state, and the loop that keeps the world moving.
import browser
import gpu
import graphics
import router
import shading { Vec2, vec2 }
import ./hand { Follower, Hand }
import ./layout { Paper, place_of, sheet_size }
import ./lessons/script { Cue }
import ./lessons/teacher { Lesson, Teacher }
import ./physics/units { steps_per_second }
import ./picture/scene
import ./picture/surface { Surface }
import ./settings { Choice, Settings }
import ./survey { Reading, Survey }
import ./world { World }

const survey_gap_ms = 200

pub var has_gpu: Bool? = none
var screen: HTMLCanvasElement? = none
var map_screen: HTMLCanvasElement? = none
pub var shows_dampness = false
pub var reading: Reading? = none
var follower = Follower()
var aim = sheet_size / 2
var chosen = Settings {}
var wants_dip = false
var wants_peel = false

// The address can choose both of these, as in "?paper=scrap&lesson=none".
pub var paper = Paper.from_name(router.query("paper") else "") else Paper.full
pub var lesson = Lesson.from_name(router.query("lesson") else Lesson.all[0].name)
var sheets_used = 0

// What the teacher is doing, while there's a lesson.
pub var cue: Cue? = none
pub live settings = @cue?.settings else @chosen

pub fn new_sheet(next_paper: Paper, next_lesson: Lesson?) {
  (@paper, @lesson, @cue) = (next_paper, next_lesson, none)
  @sheets_used += 1
}

// The teacher steps aside as soon as the person does anything, and leaves them the sheet.
fn take_over() { (@lesson, @cue) = (none, none) }

pub fn choose(choice: Choice) {
  // The controls have been showing the teacher's choices, so those are what this one changes.
  @chosen = @settings
  @chosen.apply(choice)
  if choice.reloads_brush() { @wants_dip = true }
  take_over()
}

pub fn peel_masks() {
  @wants_peel = true
  take_over()
}

pub fn draw_on(canvas: HTMLCanvasElement) { @screen = canvas }

pub fn draw_map_on(canvas: HTMLCanvasElement) { @map_screen = canvas }

pub fn show_dampness(shows: Bool) { @shows_dampness = shows }

pub fn point(event: PointerEvent, is_down: Bool) {
  if is_down { take_over() }
  @aim = place_of(vec2(F32(event.x), F32(event.y)), vec2(F32(event.width), F32(event.height)))
  pressure = if event.pen { 0.2 + F32(event.pressure) } else { 1 }
  @follower.point(Hand { at: @aim, pressure: if is_down { pressure } else { 0 } })
}

// The keys move the tool on from wherever they or the pointer left it.
pub fn nudge(offset: Vec2, is_down: Bool) {
  take_over()
  @aim = (@aim + offset).max(Vec2.zero()).min(sheet_size)
  @follower.point(Hand { at: @aim, pressure: if is_down { 1 } else { 0 } })
}

// A browser may take its GPU away, as after a long sleep, and then have none for a while.
task find_gpu {
  loop {
    @has_gpu = await gpu.start()
    if @has_gpu == true {
      await gpu.lost()
      @has_gpu = none
    }

    await sleep(2s)
  }
}

task play {
  run while @has_gpu == true and @screen is some(canvas) and @map_screen is some(map)
  restart on @sheets_used

  var world = World.new(@paper)
  var teacher = @lesson.map(it => Teacher.begin(it, edit world))
  surface = Surface.new(@paper.width, @paper.height)

  // Whatever is still waiting for a step was meant for the last sheet.
  (@follower, @wants_peel, @wants_dip) = (Follower(), false, teacher is none)

  var last_frame = await Window.next_frame(), steps_due = 0.25, next_survey = 0.0
  loop {
    now = await Window.next_frame()

    // A hidden tab gets no frames, and a slow GPU gets few, so there's a limit to catching up.
    steps_due = min(steps_due + (now - last_frame) / 1000 * steps_per_second, 4.25)
    last_frame = now
    while steps_due >= 1 {
      step(edit world, edit teacher)
      steps_due -= 1
    }

    if now >= next_survey {
      next_survey = now + survey_gap_ms
      update_gauges(world.survey())
    }

    draw(world, surface, canvas, map)
  }
}

action update_gauges(survey: Survey) {
  skip if running

  @reading = await survey.read_back()
}

fn draw(world: World, surface: Surface, canvas: HTMLCanvasElement, map: HTMLCanvasElement) {
  graphics.resize_to_display(canvas)
  graphics.resize_to_display(map)
  surface.refresh(world.painting.studio)
  scene.draw(canvas, world, surface, @settings, @shows_dampness)
  scene.draw_map(map, surface)
}

fn step(edit world: World, edit teacher: Teacher?) {
  // The teacher may have been stopped in mid-stroke. The person mustn't go on from there, or with
  // that paint.
  if @lesson is none and teacher.take() is not none {
    world.move_hand(@chosen, none)
    @wants_dip = true
  }

  if replace(edit @wants_dip, false) { world.dip(@chosen) }
  if replace(edit @wants_peel, false) { world.peel_masks() }

  own_hand = @follower.step()
  if edit teacher is some(present) {
    teach(edit present, edit world)
  } else {
    world.move_hand(@chosen, own_hand)
  }

  world.pass_time(@settings.conditions)
}

fn teach(edit teacher: Teacher, edit world: World) {
  next = teacher.cue() else return new_sheet(@paper, teacher.lesson.following())
  if @cue != next { @cue = next }
  teacher.act(edit world)
}
