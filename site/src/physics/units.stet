// The physics thinks in floats and the rules count in whole units. These convert between the two.
// Lengths are in cells, and rates are for one step unless their names say otherwise.
import ../rules/amounts { Amount, Share, brim, whole }

pub const steps_per_second = 60

// A depth of 1.0 is an ordinary wet wash, and a strength of 1.0 is a pigment's full color.
pub const units_per_depth = 65_536
pub const units_per_strength = 262_144

pub fn depth(water: i32) -> F32 { F32(water) / units_per_depth }

pub fn strength(pigment: i32) -> F32 { F32(pigment) / units_per_strength }

pub fn water_units(deep: F32) -> Amount { i32((deep * units_per_depth).to_int_clamped(0, brim)) }

pub fn pigment_units(strong: F32) -> Amount {
  i32((strong * units_per_strength).to_int_clamped(0, brim))
}

pub fn share(fraction: F32) -> Share { i32((fraction * whole).to_int_clamped(0, whole)) }
