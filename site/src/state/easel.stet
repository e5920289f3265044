// The page's state, and the loop that keeps the world moving.
import browser
import gpu
import graphics
import router
import shading { Vec2, vec2 }
import widgets/dialog
import ../hand { Follower, Hand }
import ../layout { Paper, place_of, reaches_sheet, sheet_size }
import ../lessons/teacher { Lesson }
import ./choices
import ./moment
import ./teaching
import ../physics/units { steps_per_second }
import ../picture/scene
import ../picture/surface { Surface }
import ../settings { Settings }
import ../snapshot { Snapshot }
import ../survey { Reading, Survey }
import ../world { World }

const survey_gap_ms = 200

pub var has_gpu: Bool? = none
var screen: HTMLCanvasElement? = none
var map_screen: HTMLCanvasElement? = none
pub var shows_dampness = false
pub var reading: Reading? = none
var follower = Follower()
var aim = sheet_size / 2
var next_survey = 0.0

// The address can choose the paper, as in "?paper=scrap".
pub var paper = Paper.from_name(router.query("paper") else "") else Paper.full
var sheets_used = 0

// There's no world while there's no GPU.
pub var world: World? = none

// The person's own work. There's none until they put a tool down on the sheet, or keep a moment.
pub type Work = unstarted | on_the_sheet | lost | lost_with_tries

pub var work = Work.unstarted
live has_question = new_sheet.running or moment.has_question
pub var is_paused = false
pub var strokes_ended = 0
pub live is_covered = @has_question or moment.is_comparing
pub live takes_strokes = @has_gpu == true and not @is_covered

fn is_own_sheet() -> Bool { @work == :on_the_sheet }

pub action new_sheet(next_paper: Paper, next_lesson: Lesson?) {
  skip if running

  if is_own_sheet() {
    // The question may have come in mid-stroke.
    end_stroke()
    agrees = await dialog.confirm(
      "Replace your painting?",
      detail: "It isn't saved, so you can't get it back."
        + if moment.kept is none { "" } else { " The moment and its tries will go too." },
      accept: "Replace it",
      decline: "Keep painting",
      is_destructive: true,
    )
    if not agrees { return }
  }

  replace_sheet(next_paper, next_lesson)
}

fn replace_sheet(next_paper: Paper, next_lesson: Lesson?) {
  (@paper, @work) = (next_paper, :unstarted)
  teaching.line_up(next_lesson)
  if next_lesson is not none { choices.drop_tilt_and_dryer() }
  @is_paused = false
  @sheets_used += 1
  moment.forget()
}

task ask_before_leaving {
  run while is_own_sheet()

  await router.ask_before_leaving("Leave your painting? It isn't saved.")
}

pub fn toggle_pause() {
  @is_paused = not @is_paused
  if @is_paused { end_stroke() }
}

// This ends the person's stroke. The teacher's is left to go on.
pub fn end_stroke() {
  @follower.lift()
  @strokes_ended += 1
  if not teaching.has_the_brush() and edit @world is some(present) { present.lift_hand() }
}

// A stroke that's under way ends first, and whatever has been chosen takes effect.
pub fn take_snapshot() -> Snapshot {
  end_stroke()
  edit present = @world else panic("There's no sheet.")
  choices.catch_up(edit present)
  Snapshot { world: present, chosen: choices.chosen, is_mixing: choices.is_mixing }
}

pub fn restore(take kept: Snapshot) {
  Snapshot { world: restored, chosen, is_mixing } = take kept
  hand = @world?.hand
  @world = restored
  choices.restore(chosen, is_mixing)

  // The tool stays where the person is holding it.
  if edit @world is some(present) { present.place_hand(choices.chosen, hand) }

  // A reading that's on its way is of the try that was just left.
  update_gauges.stop()
  @next_survey = 0
}

// In a lesson the controls show the teacher's choices, so those are what the person is left with.
pub fn begin_first_try() {
  choices.adopt_shown()
  @work = :on_the_sheet
  if edit @world is some(present) { present.start_clock() }
}

pub fn draw_on(canvas: HTMLCanvasElement) { @screen = canvas }

pub fn draw_map_on(canvas: HTMLCanvasElement) { @map_screen = canvas }

pub fn show_dampness(shows: Bool) { @shows_dampness = shows }

pub fn point(event: PointerEvent, is_down: Bool) {
  if is_down { teaching.interrupt() }
  @aim = place_of(vec2(F32(event.x), F32(event.y)), vec2(F32(event.width), F32(event.height)))
  pressure = if event.pen { 0.2 + F32(event.pressure) } else { 1 }
  guide(Hand { at: @aim, pressure: if is_down { pressure } else { 0 } })
}

// The keys move the tool on from wherever they or the pointer left it.
pub fn nudge(offset: Vec2, is_down: Bool) {
  teaching.interrupt()
  @aim = (@aim + offset).max(Vec2.zero()).min(sheet_size)
  guide(Hand { at: @aim, pressure: if is_down { 1 } else { 0 } })
}

// For a press that the browser has ended, where the person didn't let go.
pub fn cut_tap_short() { @follower.cut_short() }

fn guide(goal: Hand) {
  if not @takes_strokes { return }
  @follower.point(goal)
  notice_touch(none, goal, choices.chosen)
}

// A touch counts as soon as it's made. It's looked for at each step too, since the tool trails the
// pointer, and can cross paper that the pointer went round.
fn notice_touch(before: Hand?, hand: Hand, held: Settings) {
  from = if before is some(last) and last.is_down() { last.at } else { hand.at }
  if hand.is_down() and reaches_sheet(from, hand.at, held.radius() * hand.pressure) {
    (@work, @is_paused) = (:on_the_sheet, false)
  }
}

// A browser may take its GPU away, as after a long sleep, and then have none for a while.
task find_gpu {
  loop {
    @has_gpu = await gpu.start()
    if @has_gpu == true {
      await gpu.lost()
      @has_gpu = none
      lose_sheet()
    }

    await sleep(2s)
  }
}

fn lose_sheet() {
  if is_own_sheet() {
    @work = if moment.kept is none { :lost } else { :lost_with_tries }
  }

  @world = none
  moment.forget()

  // There's no painting left to ask about.
  new_sheet.stop()
}

task play {
  run while @has_gpu == true and @screen is some(canvas) and @map_screen is some(map)
  restart on @sheets_used

  tape_down_sheet()
  surface = Surface.new(@paper.width, @paper.height)
  var last_frame = await Window.next_frame(), steps_due = 0.25
  loop {
    now = await Window.next_frame()

    // A hidden tab gets no frames, and a slow GPU gets few, so there's a limit to catching up.
    steps_due = min(steps_due + (now - last_frame) / 1000 * steps_per_second, 4.25)
    last_frame = now
    while steps_due >= 1 {
      step()
      steps_due -= 1
    }

    // A local that held the world here would make the next step copy all of its Buffers.
    if now >= @next_survey and @world?.survey() is some(survey) {
      @next_survey = now + survey_gap_ms
      update_gauges(survey)
    }

    if @world is some(present) { draw(present, surface, canvas, map) }
  }
}

fn tape_down_sheet() {
  var fresh = World.new(@paper)
  teaching.begin_on(edit fresh)
  @world = fresh
  choices.begin_sheet()

  // Whatever is still waiting for a step was meant for the last sheet.
  @follower = Follower()
  @next_survey = 0
}

action update_gauges(survey: Survey) {
  skip if running

  @reading = await survey.read_back()
}

fn draw(world: World, surface: Surface, canvas: HTMLCanvasElement, map: HTMLCanvasElement) {
  moment.draw_tries(surface)
  graphics.resize_to_display(canvas)
  graphics.resize_to_display(map)
  surface.refresh(world.painting.studio)
  scene.draw(canvas, world, surface, choices.shown, @shows_dampness)
  scene.draw_map(map, surface)
}

fn step() {
  if not @is_paused and teaching.lesson_to_follow() is some(next) { new_sheet(@paper, next) }

  edit present = @world else return
  if teaching.lesson is none {
    step_for_person(edit present)
  } else {
    step_for_teacher(edit present)
  }
}

fn step_for_person(edit world: World) {
  // A choice that's made just after a tap is no part of it.
  is_finishing_a_tap = @follower.owes_a_tap() and world.hand?.is_down() == true
  if not is_finishing_a_tap { choices.catch_up(edit world) }

  hand = @follower.step()
  if hand is some(now) { notice_touch(world.hand, now, choices.in_use) }

  // The tool still follows the pointer. Had it reached the sheet, the pause would have ended.
  if @is_paused or moment.is_comparing {
    world.place_hand(choices.in_use, hand)
  } else {
    world.move_hand(choices.in_use, hand)
    world.pass_time(choices.chosen.conditions)
  }
}

fn step_for_teacher(edit world: World) {
  // The person's tool keeps up with the pointer unseen, to be there when they take over.
  _ = @follower.step()
  if @is_paused { return }
  teaching.act(edit world)
  world.pass_time(choices.shown.conditions)
}
