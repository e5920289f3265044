// Applies the painter's hand to the painting, one step at a time.
import ./hand { Hand }
import ./layout { Paper }
import ./physics/mark { Mark }
import ./physics/painting { Painting }
import ./settings { Settings }

pub type World {
  pub readonly paper: Paper,
  pub readonly painting: Painting,
  pub readonly hand: Hand? = none,
}

pub fn World.new(paper: Paper) -> World {
  World { paper, painting: Painting.new(paper.width, paper.height, paper.tape_width) }
}

pub fn World.dip(edit self, settings: Settings) {
  area = settings.size.radius * 2 * settings.size.reach * @paper.cells_per_point().powi(2)
  @painting.dip(settings.paint, area.to_int_clamped(1, 1_000_000))
}

pub fn World.step(edit self, settings: Settings, hand: Hand?) {
  if hand is some(now) and now.is_down() { @use_tool(settings, now) }
  @hand = hand
  @painting.step(settings.conditions)
}

fn World.use_tool(edit self, settings: Settings, hand: Hand) {
  before = if @hand?.is_down() == true { @hand } else { none }
  if before is none and settings.dips_each_stroke { @dip(settings) }

  scale = @paper.cells_per_point()
  @painting.stroke(Mark {
    from: (before else hand).at * scale,
    to: hand.at * scale,
    radius: max(settings.size.radius * hand.pressure * scale, 0.9),
  })
}
