// What the painter has chosen.
import shading { Vec2 }
import ./physics/brush { Paint }
import ./physics/painting { Conditions }
import ./rules/pigment { Pigment }

pub table Tool | label: Str | hint: Str {
  brush        | "Brush"    | "gives water to drier paper, and drinks from wetter"
  spatter      | "Spatter"  | "flicks drops from the brush"
  tissue       | "Tissue"   | "blots up water, and any color that's loose"
  mask         | "Mask"     | "keeps dry paper as it is, until you peel it off"
}

// Both are in points. `reach` is about how far one load goes.
pub table BrushSize | label: Str | radius: F32 | reach: F32 {
  rigger            | "Rigger"   | 2.6         | 700
  round             | "Round"    | 11          | 800
  mop               | "Mop"      | 30          | 1600
}

// With `dips_each_stroke` off, the brush keeps whatever the last stroke left in it.
pub data Settings {
  tool: Tool = :brush,
  size: BrushSize = :round,
  paint: Paint = Paint { parts: [:ultramarine], strength: 0.6, wetness: 1.6 },
  dips_each_stroke: Bool = true,
  conditions: Conditions = Conditions {},
}

// How many points the tool reaches on each side at full pressure.
pub fn Settings.radius(self) -> F32 {
  match @tool {
    :brush | :mask => @size.radius
    :spatter => @size.radius + 40
    :tissue => @size.radius + 10
  }
}

// What one use of a control asks for.
pub type Choice =
  | tool(Tool)
  | size(BrushSize)
  | pan(Pigment)
  | mix_in(Pigment)
  | clean_water
  | wetness(F32)
  | strength(F32)
  | dips_each_stroke(Bool)
  | tilt(Vec2)
  | dryer(Bool)

pub fn Choice.reloads_brush(self) -> Bool {
  self is :size(_) | :pan(_) | :mix_in(_) | :clean_water | :wetness(_) | :strength(_)
}

pub fn Settings.apply(edit self, choice: Choice) {
  match choice {
    :tool(tool) => @tool = tool
    :size(size) => @size = size
    :pan(pigment) => @use_paint([pigment])
    :mix_in(pigment) => @use_paint(@paint.parts + [pigment])
    :clean_water => @use_paint([])
    :wetness(wetness) => @paint.wetness = wetness
    :strength(strength) => @paint.strength = strength
    :dips_each_stroke(dips) => @dips_each_stroke = dips
    :tilt(tilt) => @conditions.tilt = steadied(tilt)
    :dryer(is_on) => @conditions.has_dryer = is_on
  }
}

pub fn Tool.uses_paint(self) -> Bool { self is :brush | :spatter }

// Someone who reaches for a pan has finished with the tissue or the mask.
fn Settings.use_paint(edit self, take parts: List<Pigment>) {
  @paint.parts = parts
  if not @tool.uses_paint() { @tool = :brush }
}

// A board that's nearly level drops flat.
fn steadied(tilt: Vec2) -> Vec2 {
  if tilt.length() < 0.15 { Vec2.zero() } else { tilt / max(tilt.length(), 1) }
}
