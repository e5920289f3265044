// What the painter has chosen.
import ./physics/brush { Paint }
import ./physics/painting { Conditions }

// Both are in points. `reach` is about how far one load goes.
pub table BrushSize | label: Str | radius: F32 | reach: F32 {
  rigger            | "Rigger"   | 2.6         | 700
  round             | "Round"    | 11          | 800
  mop               | "Mop"      | 30          | 1600
}

// With `dips_each_stroke` off, the brush keeps whatever the last stroke left in it.
pub data Settings {
  size: BrushSize = :round,
  paint: Paint = Paint { parts: [:ultramarine], strength: 0.6, wetness: 1.6 },
  dips_each_stroke: Bool = true,
  conditions: Conditions = Conditions {},
}
