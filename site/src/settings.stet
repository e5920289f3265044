// What the painter has chosen.
import ./physics/brush { Paint }
import ./physics/painting { Conditions }

pub table Tool | label: Str | hint: Str {
  brush        | "Brush"    | "Gives water to drier paper, and drinks from wetter"
  spatter      | "Spatter"  | "Flicks drops from the brush"
  tissue       | "Tissue"   | "Blots up water, and any color that's loose"
  mask         | "Mask"     | "Keeps dry paper as it is, until you peel it off"
}

// Both are in points. `reach` is about how far one load goes.
pub table BrushSize | label: Str | radius: F32 | reach: F32 {
  rigger            | "Rigger"   | 2.6         | 700
  round             | "Round"    | 11          | 800
  mop               | "Mop"      | 30          | 1600
}

// With `dips_each_stroke` off, the brush keeps whatever the last stroke left in it.
pub data Settings {
  tool: Tool = :brush,
  size: BrushSize = :round,
  paint: Paint = Paint { parts: [:ultramarine], strength: 0.6, wetness: 1.6 },
  dips_each_stroke: Bool = true,
  conditions: Conditions = Conditions {},
}

// How many points the tool reaches on each side at full pressure.
pub fn Settings.radius(self) -> F32 {
  match @tool {
    :brush | :mask => @size.radius
    :spatter => @size.radius + 40
    :tissue => @size.radius + 10
  }
}
