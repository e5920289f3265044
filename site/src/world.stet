// Applies the painter's hand to the painting, one step at a time.
import gpu
import shading { Vec2 }
import ./hand { Hand }
import ./layout { Paper, reaches_sheet }
import ./physics/mark { Mark }
import ./physics/painting { Conditions, Painting }
import ./physics/units { steps_per_second }
import ./rules/cell { Cell }
import ./settings { Settings }
import ./survey { Survey }

const steps_per_flick = 5

// When a tool was put down, by the clock, and the one cell that was under its middle just before.
pub type Touch { pub readonly tenths: Int, spots: gpu.Buffer<Cell> }

pub fn Touch.read_spot(self) -> Cell { (await @spots.read())[0] }

// `first_touch` is the first since the clock was started.
pub type World {
  pub readonly paper: Paper,
  pub readonly painting: Painting,
  pub readonly hand: Hand? = none,
  pub readonly first_touch: Touch? = none,
  steps: u32 = 0,
  clock_start: u32 = 0,
}

pub fn World.new(paper: Paper) -> World {
  World { paper, painting: Painting.new(paper.width, paper.height, paper.tape_width) }
}

pub fn World.seconds(self) -> F32 { F32(@steps) / steps_per_second }

pub fn World.start_clock(edit self) { (@clock_start, @first_touch) = (@steps, none) }

// The sheet's time since the clock was started, in whole tenths of a second.
pub fn World.clock(self) -> Int { Int(@steps -% @clock_start) * 10 / steps_per_second }

pub fn World.dip(edit self, settings: Settings) {
  area = settings.size.radius * 2 * settings.size.reach * @paper.cells_per_point().powi(2)
  @painting.dip(settings.paint, area.to_int_clamped(1, 1_000_000))
}

pub fn World.take_brush_from(edit self, other: World) {
  claim identical(self, World { ..old self, painting: @painting })

  @painting.take_brush_from(other.painting)
}

pub fn World.pass_time(edit self, conditions: Conditions) { @painting.step(conditions) }

pub fn World.move_hand(edit self, settings: Settings, hand: Hand?) {
  @place_hand(settings, hand)
  @steps = @steps +% 1
}

// These two take no time. Where spatter falls goes by the count of steps, so a pause mustn't add
// any.
pub fn World.place_hand(edit self, settings: Settings, hand: Hand?) {
  if hand is some(now) and now.is_down() { @use_tool(settings, now) }
  @hand = hand
}

pub fn World.lift_hand(edit self) {
  if edit @hand is some(hand) { hand.pressure = 0 }
}

fn World.use_tool(edit self, settings: Settings, hand: Hand) {
  before = if @hand?.is_down() == true { @hand } else { none }
  if before is none and settings.tool.uses_paint() and settings.dips_each_stroke { @dip(settings) }

  scale = @paper.cells_per_point()
  if @first_touch is none
      and reaches_sheet((before else hand).at, hand.at, settings.radius() * hand.pressure) {
    @first_touch = Touch {
      tenths: @clock(),
      spots: survey.sample(@painting.studio, hand.at * scale),
    }
  }

  radius = max(settings.radius() * hand.pressure * scale, 0.9)
  mark = Mark { from: (before else hand).at * scale, to: hand.at * scale, radius }
  match settings.tool {
    :brush => @painting.stroke(mark)
    :spatter => if before is none or @steps % steps_per_flick == 0 {
      @painting.spatter(mark, @steps)
    }
    :tissue => @painting.blot(mark)
    :mask => @painting.mask(mark)
  }
}

pub fn World.peel_masks(edit self) { @painting.studio.peel_masks() }

pub fn World.survey(self) -> Survey {
  Survey.of(@painting.studio, (@hand?.at else Vec2.zero()) * @paper.cells_per_point())
}
