// What the brush or the tissue holds.
import ./pigment { Slot, pigment_count }
import ./sheet { Side }

// This is far more pigment than a person could put on one sheet, or wipe off it.
pub const plenty = 1 << 52

// A store of water, or of one pigment. It can't be overdrawn or overfilled.
pub data Tank { held: Size = 0, capacity: Size = plenty } where held <= capacity

pub fn Tank.room(self) -> Size { @capacity - @held }

pub fn Tank.plus(self, gain: Int) -> Tank { Tank { ..self, held: @held + gain } }

// One of `count` equal portions of both what it holds and its room for more.
pub fn Tank.portion(self, count: Side) -> Tank {
  Tank { held: @held / count, capacity: @held / count + @room() / count }
}

pub data Load { water: Tank = Tank {}, pigments: [Tank; pigment_count] = [Tank {}; pigment_count] }

pub fn Load.portion(self, count: Side) -> Load {
  claim never panics
  claim result.water == @water.portion(count)
  claim every slot in 0..pigment_count { result.pigments[slot] == @pigments[slot].portion(count) }

  var portion = Load { water: @water.portion(count) }
  for slot in 0..pigment_count { portion.pigments[slot] = @pigments[slot].portion(count) }
  portion
}

pub spec fn same_capacity(a: Load, b: Load) -> Bool {
  a.water.capacity == b.water.capacity
    and every slot in 0..pigment_count { a.pigments[slot].capacity == b.pigments[slot].capacity }
}

pub spec fn were_dealt_from(load: Load, portions: [Load], count: Side) -> Bool {
  portions.size == count
    and every portion in portions { same_capacity(portion, load.portion(count)) }
}

pub spec fn water_in_all(loads: [Load]) -> Int { loads.sum(load => load.water.held) }

pub spec fn pigment_in_all(loads: [Load], slot: Slot) -> Int {
  loads.sum(load => load.pigments[slot].held)
}

// Whether the portions, with the odd units of `load` that couldn't be dealt out evenly, make
// `total`.
pub spec fn add_up_to(total: Load, load: Load, portions: [Load], count: Side) -> Bool {
  total.water.held == load.water.held % count + water_in_all(portions)
    and every slot in 0..pigment_count {
      total.pigments[slot].held == load.pigments[slot].held % count + pigment_in_all(portions, slot)
    }
}

pub proof fn equal_portions_add_up(load: Load, portions: [Load], count: Side) {
  require portions.size == count
    and every portion in portions { identical(portion, load.portion(count)) }
  claim add_up_to(load, load, portions, count)
}

// Puts this load's portions back together.
pub fn Load.gathered(self, portions: [Load], count: Side) -> Load {
  claim never panics
  claim same_capacity(result, self)
  claim if were_dealt_from(self, portions, count) { add_up_to(result, self, portions, count) }

  var whole = Load { water: @water.gathered(portions, count, portion => portion.water) }
  for slot in 0..pigment_count {
    whole.pigments[slot] =
      @pigments[slot].gathered(portions, count, portion => portion.pigments[slot])
  }

  whole
}

fn Tank.gathered(self, portions: [Load], count: Side, tank_of: pure fn(Load) -> Tank) -> Tank {
  claim result.capacity == @capacity
  claim if portions.size == count
      and every portion in portions { tank_of(portion).capacity == @portion(count).capacity } {
    result.held == @held % count + portions.sum(portion => tank_of(portion).held)
  } by {
    sum_bounds(portions, portion => tank_of(portion).held, 0, @portion(count).capacity)
  }

  var held = @held % count
  for done, portion in portions {
    invariant held
      == min(@held % count + portions[..done].sum(other => tank_of(other).held), @capacity)

    held = min(held + tank_of(portion).held, @capacity)
  }

  Tank { ..self, held }
}
