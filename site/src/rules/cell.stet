// One small square of the sheet.
import ./amounts { Amount, Share, brim, part }
import ./pigment { Slot, pigment_count }

// One pigment in one cell. What's floating goes where the water goes, and what's settled stays put.
pub data Deposit { floating: Amount = 0, settled: Amount = 0 } where floating + settled <= brim

pub fn Deposit.total(self) -> Amount { @floating + @settled }

pub fn Deposit.room(self) -> Amount { brim - @total() }

// Sinks a share of what's floating.
pub fn Deposit.sunk(self, share: Share) -> Deposit {
  sinking = part(@floating, share)
  Deposit { floating: @floating - sinking, settled: @settled + sinking }
}

// Floats a share of what's settled, unless the pigment stains.
pub fn Deposit.lifted(self, slot: Slot, share: Share) -> Deposit {
  if pigment.pigment_in(slot).stains { return self }
  rising = part(@settled, share)
  Deposit { floating: @floating + rising, settled: @settled - rising }
}

// Masking fluid can be peeled off. The tape that holds the sheet to the board stays on.
pub type Cover = bare | masking_fluid | tape

// `film` is the water that stands on the surface, and `soaked` is the water in the fibers.
pub data Cell {
  film: Amount = 0,
  soaked: Amount = 0,
  cover: Cover = :bare,
  deposits: [Deposit; pigment_count] = [Deposit {}; pigment_count],
}

pub fn Cell.water(self) -> i32 { @film + @soaked }

pub fn Cell.pigment(self, slot: Slot) -> Amount { @deposits[slot].total() }

pub fn Cell.is_dry(self) -> Bool { @water() == 0 }

pub fn Cell.is_masked(self) -> Bool { @cover != :bare }

// Whether every stain that was in `before` is still in `after`.
pub spec fn keeps_stains(before: Cell, after: Cell) -> Bool {
  every slot in 0..pigment_count {
    if pigment.pigment_in(slot).stains {
      after.deposits[slot].settled >= before.deposits[slot].settled
    }
  }
}

// Whether nothing floats in the cell, if it's dry. A stain that has dried is then fixed in full.
pub spec fn is_settled_if_dry(cell: Cell) -> Bool {
  if cell.water() == 0 {
    every slot in 0..pigment_count { cell.deposits[slot].floating == 0 }
  }
}

// Whether the cell is covered as it was, and no water has got under the cover.
pub spec fn keeps_cover(before: Cell, after: Cell) -> Bool {
  after.cover == before.cover and if before.cover != :bare { after.water() <= before.water() }
}

// Whether the cell has gained water, if it has gained any color.
pub spec fn wets_if_colored(before: Cell, after: Cell) -> Bool {
  after.water() > before.water()
    or every slot in 0..pigment_count { after.pigment(slot) <= before.pigment(slot) }
}
