// The world that's on the board, the person's tool, and what happens to them in a step.
import ../follower { Follower }
import ../hand { Hand }
import ../layout { Paper, reaches_sheet }
import ../settings { Settings }
import ../snapshot { Snapshot }
import ../world { World }
import ./choices
import ./gauges
import ./ownership
import ./teaching

// There's no world while there's no GPU.
pub var world: World? = none
pub var is_paused = false
var follower = Follower()

// How often the page has ended a stroke, so that whatever holds the tool can tell when to let go.
pub var strokes_ended = 0

pub fn tape_down(paper: Paper) {
  var fresh = World.new(paper)
  teaching.begin_on(edit fresh)
  @world = fresh
  choices.begin_sheet()
  gauges.make_due()

  // Whatever is still waiting for a step was meant for the last sheet.
  @follower = Follower()
}

pub fn clear() { @world = none }

// ## The person's tool

pub fn guide_tool(goal: Hand) {
  @follower.point(goal)
  notice_touch(none, goal, choices.chosen)
}

// For a press that the browser has ended, where the person didn't let go.
pub fn cut_tap_short() { @follower.cut_short() }

// This ends the person's stroke. The teacher's is left to go on.
pub fn end_stroke() {
  @follower.lift()
  @strokes_ended += 1
  if not teaching.has_the_brush() and edit @world is some(present) { present.lift_hand() }
}

// A touch counts as soon as it's made. It's looked for at each step too, since the tool trails the
// pointer, and can cross paper that the pointer went round.
fn notice_touch(before: Hand?, hand: Hand, held: Settings) {
  from = if before is some(last) and last.is_down() { last.at } else { hand.at }
  if hand.is_down() and reaches_sheet(from, hand.at, held.radius() * hand.pressure) {
    ownership.note_work()
    resume()
  }
}

// ## Time

pub fn toggle_pause() {
  @is_paused = not @is_paused
  if @is_paused { end_stroke() }
}

pub fn resume() { @is_paused = false }

// Comparing stops time as a pause does. It takes a moment, so it never happens in a lesson.
pub fn step(is_comparing: Bool) {
  edit present = @world else return
  if teaching.lesson is none {
    step_for_person(edit present, is_comparing)
  } else {
    step_for_teacher(edit present)
  }
}

fn step_for_person(edit world: World, is_comparing: Bool) {
  // A choice that's made just after a tap is no part of it.
  is_finishing_a_tap = @follower.owes_a_tap() and world.hand?.is_down() == true
  if not is_finishing_a_tap { choices.catch_up(edit world) }

  hand = @follower.step()
  if hand is some(now) { notice_touch(world.hand, now, choices.in_use) }

  // The tool still follows the pointer. Had it reached the sheet, the pause would have ended.
  if @is_paused or is_comparing {
    world.place_hand(choices.in_use, hand)
  } else {
    world.move_hand(choices.in_use, hand)
    world.pass_time(choices.chosen.conditions)
  }
}

fn step_for_teacher(edit world: World) {
  // The person's tool keeps up with the pointer unseen, to be there when they take over.
  _ = @follower.step()
  if @is_paused { return }
  teaching.act(edit world)
  world.pass_time(choices.shown.conditions)
}

// ## For the moment and its tries

pub fn begin_first_try() {
  choices.adopt_shown()
  ownership.note_work()
  if edit @world is some(present) { present.start_clock() }
}

// A stroke that's under way ends first, and whatever has been chosen takes effect.
pub fn take_snapshot() -> Snapshot {
  end_stroke()
  edit present = @world else panic("There's no sheet.")
  choices.catch_up(edit present)
  Snapshot { world: present, chosen: choices.chosen, is_mixing: choices.is_mixing }
}

pub fn restore(take kept: Snapshot) {
  Snapshot { world: restored, chosen, is_mixing } = take kept
  hand = @world?.hand
  @world = restored
  choices.restore(chosen, is_mixing)

  // The tool stays where the person is holding it.
  if edit @world is some(present) { present.place_hand(choices.chosen, hand) }

  // A reading that's on its way is of the try that was just left.
  gauges.drop_reading_under_way()
  gauges.make_due()
}
