// A lesson is written as a list of cues for the teacher, who has only the tools that a person has.
import shading { Vec2, mix, smoothstep, vec2 }
import ../hand { Hand }
import ../physics/brush { Paint }
import ../physics/units { steps_per_second }
import ../rules/pigment { Pigment }
import ../settings { BrushSize, Settings, Tool }

// The hand follows `path` for this many steps.
pub data Cue {
  caption: Text,
  settings: Settings,
  path: List<Hand>,
  steps: Int,
  peels_masks: Bool = false,
} where path.size >= 1 and steps >= 1

// The hand's pose once a number of the cue's steps are done.
pub fn Cue.hand_after(self, done: Int) -> Hand {
  along = F32(done) / F32(max(@steps - 1, 1)) * F32(@path.size - 1)
  leg = along.to_int_clamped(0, @path.size - 1)
  t = along - F32(leg)
  at = curve(@pose(leg - 1).at, @pose(leg).at, @pose(leg + 1).at, @pose(leg + 2).at, t)
  Hand { at, pressure: mix(@pose(leg).pressure, @pose(leg + 1).pressure, smoothstep(0, 1, t)) }
}

fn Cue.pose(self, index: Int) -> Hand { @path[index.clamp(0, @path.size - 1)] }

// A Catmull-Rom spline, which goes from b to c.
fn curve(a: Vec2, b: Vec2, c: Vec2, d: Vec2, t: F32) -> Vec2 {
  b + ((c - a) + ((a * 2 - b * 5 + c * 4 - d) + ((b - c) * 3 + d - a) * t) * t) * (t / 2)
}

// An x and a y in points, and a pressure.
pub type Waypoint = (F32, F32, F32)

const resting_place = vec2(606, 330)

pub type Script {
  pub readonly cues: List<Cue> = [],
  pub readonly unseen_cues: Int = 0,
  caption: Text = "",
  settings: Settings = Settings {},
  at: Vec2 = resting_place,
}

pub fn Script.new() -> Script { Script {} }

// All that comes before this is done at once, so that the lesson needn't open on a blank sheet.
pub fn Script.raise_curtain(edit self) { @unseen_cues = @cues.size }

pub fn Script.say(edit self, caption: Str) { @caption = caption }

pub fn Script.pick_up(edit self, tool: Tool, size: BrushSize) {
  (@settings.tool, @settings.size) = (tool, size)
}

pub fn Script.mix(edit self, parts: [Pigment], strength: F32, wetness: F32) {
  @settings.paint = Paint { parts, strength, wetness }
}

pub fn Script.rinse(edit self, wetness: F32) { @mix([], @settings.paint.strength, wetness) }

pub fn Script.tilt(edit self, x: F32, y: F32) { @settings.conditions.tilt = vec2(x, y) }

pub fn Script.stroke(edit self, seconds: F32, waypoints: [Waypoint]) {
  path = waypoints.map(((x, y, pressure)) => Hand { at: vec2(x, y), pressure })
  @glide_to(path[0].at)
  @follow(path, seconds)
}

pub fn Script.dab(edit self, x: F32, y: F32, pressure: F32, seconds: F32 = 0.3) {
  @stroke(seconds, [(x, y, pressure * 0.7), (x, y, pressure), (x + 1, y, pressure)])
}

pub fn Script.wait(edit self, seconds: F32) {
  @glide_to(resting_place)
  @follow([Hand { at: @at }], seconds)
}

pub fn Script.blow_dry(edit self, seconds: F32) {
  @settings.conditions.has_dryer = true
  @wait(seconds)
  @settings.conditions.has_dryer = false
}

pub fn Script.peel_masks(edit self) {
  @follow([Hand { at: @at }], 0)
  @cues[@cues.size - 1].peels_masks = true
}

fn Script.glide_to(edit self, place: Vec2) {
  @follow([Hand { at: @at }, Hand { at: place }], 0.04 + (place - @at).length() / 1400)
}

fn Script.follow(edit self, take path: List<Hand>, seconds: F32) {
  @at = path[path.size - 1].at
  steps = (seconds * steps_per_second).to_int_clamped(1, 100_000)
  @cues.push(Cue { caption: @caption, settings: @settings, path, steps })
}
