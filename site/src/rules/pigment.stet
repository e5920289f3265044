// The six pigments in the paint box. A heavy one sinks quickly, and mostly in the paper's hollows.
// One that stains can never be lifted once it has settled.
pub table Pigment | label: Str       | is_heavy: Bool | stains: Bool {
  ultramarine     | "Ultramarine"    | true           | false
  sienna          | "Burnt sienna"   | true           | false
  viridian        | "Viridian"       | true           | false
  aureolin        | "Aureolin"       | false          | false
  rose            | "Permanent rose" | false          | true
  phthalo         | "Phthalo blue"   | false          | true
}

pub const pigment_count = 6

// A pigment's place in an array that has an item for each.
pub type Slot = Int where 0 <= it < pigment_count

pub fn Pigment.slot(self) -> Slot { Int(self) }

pub fn pigment_in(slot: Slot) -> Pigment {
  claim result.slot() == slot

  Pigment.all[slot]
}

// This is spelled out because a long loop over the slots would keep a shader's arrays in memory,
// which is several times slower than keeping them in registers.
pub inline fn for_each_slot<T>(item: pure fn(Slot) -> T) -> [T; pigment_count] {
  [item(0), item(1), item(2), item(3), item(4), item(5)]
}
