// The page's state, and the loop that keeps the world moving.
import browser
import gpu
import graphics
import router
import shading { Vec2, vec2 }
import widgets/dialog
import ../hand { Follower, Hand }
import ../layout { Paper, place_of, reaches_sheet, sheet_size }
import ../lessons/script { Cue }
import ../lessons/teacher { Lesson, Teacher }
import ./moment
import ../physics/painting { Conditions }
import ../physics/units { steps_per_second }
import ../picture/scene
import ../picture/surface { Surface }
import ../settings { Choice, Settings }
import ../snapshot { Snapshot }
import ../survey { Reading, Survey }
import ../world { World }

const survey_gap_ms = 200

pub var has_gpu: Bool? = none
var screen: HTMLCanvasElement? = none
var map_screen: HTMLCanvasElement? = none
pub var shows_dampness = false
pub var reading: Reading? = none
var follower = Follower()
var aim = sheet_size / 2
var next_survey = 0.0
var chosen = Settings {}

// What the tool is working with. That's what has been chosen, except while a tap is being finished.
var in_use = Settings {}
pub var is_mixing = false
var wants_dip = false
var wants_peel = false

// The address can choose both of these, as in "?paper=scrap&lesson=none".
pub var paper = Paper.from_name(router.query("paper") else "") else Paper.full
pub var lesson = Lesson.from_name(router.query("lesson") else Lesson.all[0].name)
var sheets_used = 0

// There's no world while there's no GPU.
pub var world: World? = none
var teacher: Teacher? = none

// What the teacher is doing, while there's a lesson.
pub var cue: Cue? = none
pub live settings = @cue?.settings else @chosen

// A lesson hides the person's choices, so no tilt or dryer may wait there to come back unasked.
tested claim @lesson is none or @chosen.conditions == Conditions {}

// The person's own work. There's none until they put a tool down on the sheet, or keep a moment.
pub type Work = unstarted | on_the_sheet | lost | lost_with_tries

pub var work = Work.unstarted
live has_question = new_sheet.running or moment.has_question
pub var is_paused = false
pub var strokes_ended = 0
pub live is_covered = @has_question or moment.is_comparing
pub live takes_strokes = @has_gpu == true and not @is_covered

fn is_own_sheet() -> Bool { @work == :on_the_sheet }

pub action new_sheet(next_paper: Paper, next_lesson: Lesson?) {
  skip if running

  if is_own_sheet() {
    // The question may have come in mid-stroke.
    end_stroke()
    agrees = await dialog.confirm(
      "Replace your painting?",
      detail: "It isn't saved, so you can't get it back."
        + if moment.kept is none { "" } else { " The moment and its tries will go too." },
      accept: "Replace it",
      decline: "Keep painting",
      is_destructive: true,
    )
    if not agrees { return }
  }

  replace_sheet(next_paper, next_lesson)
}

fn replace_sheet(next_paper: Paper, next_lesson: Lesson?) {
  (@paper, @lesson, @cue, @work) = (next_paper, next_lesson, none, :unstarted)
  if next_lesson is not none { @chosen.conditions = Conditions {} }
  @is_paused = false
  @sheets_used += 1
  moment.forget()
}

task ask_before_leaving {
  run while is_own_sheet()

  await router.ask_before_leaving("Leave your painting? It isn't saved.")
}

// The teacher steps aside as soon as the person does anything, and leaves them the sheet.
fn take_over() { (@lesson, @cue) = (none, none) }

pub fn choose(choice: Choice) {
  // The controls have been showing the teacher's choices, so those are what this one changes.
  @chosen = @settings
  @chosen.apply(choice)
  if choice.reloads_brush() { @wants_dip = true }
  take_over()
}

pub fn set_mixing(is_mixing: Bool) { @is_mixing = is_mixing }

pub fn peel_masks() {
  @wants_peel = true
  take_over()
}

pub fn toggle_pause() {
  @is_paused = not @is_paused
  if @is_paused { end_stroke() }
}

// This ends the person's stroke. The teacher's is left to go on.
pub fn end_stroke() {
  @follower.lift()
  @strokes_ended += 1
  if @teacher is none and edit @world is some(present) { present.lift_hand() }
}

// A stroke that's under way ends first, and whatever has been chosen takes effect.
pub fn take_snapshot() -> Snapshot {
  end_stroke()
  catch_up()
  Snapshot { world: @world else panic("There's no sheet."), chosen: @chosen, is_mixing: @is_mixing }
}

pub fn restore(take kept: Snapshot) {
  Snapshot { world: restored, chosen: choices, is_mixing: mixes } = take kept
  hand = @world?.hand
  (@world, @chosen, @is_mixing) = (restored, choices, mixes)

  // The tool stays where the person is holding it.
  if edit @world is some(present) { present.place_hand(@chosen, hand) }

  // A reading that's on its way is of the try that was just left.
  update_gauges.stop()
  @next_survey = 0
}

// In a lesson the controls show the teacher's choices, so those are what the person is left with.
pub fn begin_first_try() {
  (@chosen, @work) = (@settings, :on_the_sheet)
  take_over()
  if edit @world is some(present) { present.start_clock() }
}

pub fn draw_on(canvas: HTMLCanvasElement) { @screen = canvas }

pub fn draw_map_on(canvas: HTMLCanvasElement) { @map_screen = canvas }

pub fn show_dampness(shows: Bool) { @shows_dampness = shows }

pub fn point(event: PointerEvent, is_down: Bool) {
  if is_down { take_over() }
  @aim = place_of(vec2(F32(event.x), F32(event.y)), vec2(F32(event.width), F32(event.height)))
  pressure = if event.pen { 0.2 + F32(event.pressure) } else { 1 }
  guide(Hand { at: @aim, pressure: if is_down { pressure } else { 0 } })
}

// The keys move the tool on from wherever they or the pointer left it.
pub fn nudge(offset: Vec2, is_down: Bool) {
  take_over()
  @aim = (@aim + offset).max(Vec2.zero()).min(sheet_size)
  guide(Hand { at: @aim, pressure: if is_down { 1 } else { 0 } })
}

// For a press that the browser has ended, where the person didn't let go.
pub fn cut_tap_short() { @follower.cut_short() }

fn guide(goal: Hand) {
  if not @takes_strokes { return }
  @follower.point(goal)
  notice_touch(none, goal, @chosen)
}

// A touch counts as soon as it's made. It's looked for at each step too, since the tool trails the
// pointer, and can cross paper that the pointer went round.
fn notice_touch(before: Hand?, hand: Hand, held: Settings) {
  from = if before is some(last) and last.is_down() { last.at } else { hand.at }
  if hand.is_down() and reaches_sheet(from, hand.at, held.radius() * hand.pressure) {
    (@work, @is_paused) = (:on_the_sheet, false)
  }
}

// A browser may take its GPU away, as after a long sleep, and then have none for a while.
task find_gpu {
  loop {
    @has_gpu = await gpu.start()
    if @has_gpu == true {
      await gpu.lost()
      @has_gpu = none
      lose_sheet()
    }

    await sleep(2s)
  }
}

fn lose_sheet() {
  if is_own_sheet() {
    @work = if moment.kept is none { :lost } else { :lost_with_tries }
  }

  @world = none
  moment.forget()

  // There's no painting left to ask about.
  new_sheet.stop()
}

task play {
  run while @has_gpu == true and @screen is some(canvas) and @map_screen is some(map)
  restart on @sheets_used

  tape_down_sheet()
  surface = Surface.new(@paper.width, @paper.height)
  var last_frame = await Window.next_frame(), steps_due = 0.25
  loop {
    now = await Window.next_frame()

    // A hidden tab gets no frames, and a slow GPU gets few, so there's a limit to catching up.
    steps_due = min(steps_due + (now - last_frame) / 1000 * steps_per_second, 4.25)
    last_frame = now
    while steps_due >= 1 {
      step()
      steps_due -= 1
    }

    // A local that held the world here would make the next step copy all of its Buffers.
    if now >= @next_survey and @world?.survey() is some(survey) {
      @next_survey = now + survey_gap_ms
      update_gauges(survey)
    }

    if @world is some(present) { draw(present, surface, canvas, map) }
  }
}

fn tape_down_sheet() {
  var fresh = World.new(@paper)
  @teacher = @lesson.map(it => Teacher.begin(it, edit fresh))
  @world = fresh

  // Whatever is still waiting for a step was meant for the last sheet.
  (@follower, @wants_peel, @wants_dip) = (Follower(), false, @teacher is none)
  @next_survey = 0
  follow_lesson()
}

action update_gauges(survey: Survey) {
  skip if running

  @reading = await survey.read_back()
}

fn draw(world: World, surface: Surface, canvas: HTMLCanvasElement, map: HTMLCanvasElement) {
  moment.draw_tries(surface)
  graphics.resize_to_display(canvas)
  graphics.resize_to_display(map)
  surface.refresh(world.painting.studio)
  scene.draw(canvas, world, surface, @settings, @shows_dampness)
  scene.draw_map(map, surface)
}

// Does what the controls have asked for since the last step.
fn catch_up() {
  edit present = @world else return

  // The teacher may have been stopped in mid-stroke. The person mustn't go on from there, or with
  // that paint.
  if @lesson is none and @teacher.take() is not none {
    present.place_hand(@chosen, none)
    @wants_dip = true
  }

  if replace(edit @wants_dip, false) { present.dip(@chosen) }
  if replace(edit @wants_peel, false) { present.peel_masks() }
}

fn step() {
  // A choice that's made just after a tap is no part of it.
  if not (@follower.owes_a_tap() and @world?.hand?.is_down() == true) {
    catch_up()
    @in_use = @chosen
  }

  if not @is_paused { follow_lesson() }

  edit present = @world else return
  own_hand = @follower.step()
  if @teacher is none and own_hand is some(hand) { notice_touch(present.hand, hand, @in_use) }

  // The person's tool still follows the pointer. Had it reached the sheet, time would have resumed.
  if @is_paused or moment.is_comparing {
    if @teacher is none { present.place_hand(@in_use, own_hand) }
    return
  }

  if edit @teacher is some(teacher) {
    teacher.act(edit present)
  } else {
    present.move_hand(@in_use, own_hand)
  }

  present.pass_time(@settings.conditions)
}

fn follow_lesson() {
  if @teacher is some(teacher) and teacher.cue() is some(next) {
    if @cue != next { @cue = next }
  } else if @teacher?.lesson is some(finished) {
    new_sheet(@paper, finished.following())
  }
}
