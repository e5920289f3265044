// What the brush or the tissue holds.
import ./pigment { pigment_count }
import ./sheet { Side }

// This is far more pigment than a person could put on one sheet, or wipe off it.
pub const plenty = 1 << 52

// A store of water, or of one pigment. It can't be overdrawn or overfilled.
pub data Tank { held: Size = 0, capacity: Size = plenty } where held <= capacity

pub fn Tank.room(self) -> Size { @capacity - @held }

pub fn Tank.plus(self, gain: Int) -> Tank { Tank { ..self, held: @held + gain } }

// One of `count` equal portions of both what it holds and its room for more.
pub fn Tank.portion(self, count: Side) -> Tank {
  Tank { held: @held / count, capacity: @held / count + @room() / count }
}

pub data Load { water: Tank = Tank {}, pigments: [Tank; pigment_count] = [Tank {}; pigment_count] }

pub fn Load.portion(self, count: Side) -> Load {
  claim never panics
  claim result.water == @water.portion(count)
  claim every slot in 0..pigment_count { result.pigments[slot] == @pigments[slot].portion(count) }

  var portion = Load { water: @water.portion(count) }
  for slot in 0..pigment_count { portion.pigments[slot] = @pigments[slot].portion(count) }
  portion
}

pub spec fn same_capacity(a: Load, b: Load) -> Bool {
  a.water.capacity == b.water.capacity
    and every slot in 0..pigment_count { a.pigments[slot].capacity == b.pigments[slot].capacity }
}

pub spec fn were_dealt_from(load: Load, portions: [Load], count: Side) -> Bool {
  portions.size == count
    and every portion in portions { same_capacity(portion, load.portion(count)) }
}

// Puts this load's portions back together, with the odd units that couldn't be dealt out evenly.
pub fn Load.gathered(self, portions: [Load], count: Side) -> Load {
  claim never panics
  claim same_capacity(result, self)
  claim if were_dealt_from(self, portions, count) {
    result.water.held == @water.held % count + portions.sum(portion => portion.water.held)
  }

  claim if were_dealt_from(self, portions, count) {
    every slot in 0..pigment_count {
      result.pigments[slot].held
        == @pigments[slot].held % count + portions.sum(portion => portion.pigments[slot].held)
    }
  }

  var whole = Load { water: @water.gathered(portions, count, portion => portion.water) }
  for slot in 0..pigment_count {
    whole.pigments[slot] =
      @pigments[slot].gathered(portions, count, portion => portion.pigments[slot])
  }

  whole
}

fn Tank.gathered(self, portions: [Load], count: Side, tank_of: pure fn(Load) -> Tank) -> Tank {
  claim result.capacity == @capacity
  claim if portions.size == count
      and every portion in portions { tank_of(portion).capacity == @portion(count).capacity } {
    result.held == @held % count + portions.sum(portion => tank_of(portion).held)
  } by {
    sum_bounds(portions, portion => tank_of(portion).held, 0, @portion(count).capacity)
  }

  var held = @held % count
  for done, portion in portions {
    invariant held
      == min(@held % count + portions[..done].sum(other => tank_of(other).held), @capacity)

    held = min(held + tank_of(portion).held, @capacity)
  }

  Tank { ..self, held }
}
