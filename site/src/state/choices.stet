// What has been chosen in the paint box, and how it reaches the board.
import ../physics/painting { Conditions }
import ../settings { Choice, Settings }
import ../world { World }
import ./teaching

// The person's own choices. `shown` and `in_use` are the same as these, except as each one says.
pub var chosen = Settings {}

// What the controls and the picture show. In a lesson that's the teacher's choices.
pub live shown = teaching.cue?.settings else @chosen

// What the person's tool works with. It misses whatever has been chosen since the last `catch_up`,
// which comes before each of their steps unless a tap is being finished.
pub var in_use = Settings {}

pub var is_mixing = false

// What the controls have asked of the board since the last `catch_up`.
var wants_dip = false
var wants_peel = false

// A lesson hides the person's choices, so no tilt or dryer may wait there to come back unasked.
tested claim teaching.lesson is none or @chosen.conditions == Conditions {}

pub fn drop_tilt_and_dryer() { @chosen.conditions = Conditions {} }

// Ends any lesson, and leaves the person with the choices that the controls have been showing.
pub fn adopt_shown() {
  @chosen = @shown
  teaching.interrupt()
}

pub fn choose(choice: Choice) {
  adopt_shown()
  @chosen.apply(choice)
  if choice.reloads_brush() { @wants_dip = true }
}

pub fn set_mixing(is_mixing: Bool) { @is_mixing = is_mixing }

pub fn peel_masks() {
  @wants_peel = true
  teaching.interrupt()
}

// The brush that goes with these choices is already on the board, so it isn't dipped.
pub fn restore(take chosen: Settings, is_mixing: Bool) {
  (@chosen, @is_mixing) = (chosen, is_mixing)
}

// Whatever was still being asked for was meant for the last sheet, and the new one's brush is
// clean.
pub fn begin_sheet() { (@wants_dip, @wants_peel) = (teaching.lesson is none, false) }

// Brings the board up to date with the controls.
pub fn catch_up(edit world: World) {
  // The teacher may have been stopped in mid-stroke. The person mustn't go on from there, or with
  // that paint.
  if teaching.hand_over() {
    world.place_hand(@chosen, none)
    @wants_dip = true
  }

  if replace(edit @wants_dip, false) { world.dip(@chosen) }
  if replace(edit @wants_peel, false) { world.peel_masks() }
  @in_use = @chosen
}
