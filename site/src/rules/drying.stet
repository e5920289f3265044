// What happens inside one cell in one step: water soaks in and evaporates, and pigment settles or
// lifts.
import ./amounts { Amount, Share, brim, whole }
import ./cell { Cell, Deposit, is_settled_if_dry, keeps_stains }
import ./pigment { Slot, for_each_slot, pigment_count, pigment_in }

// How fast the physics would like those things to happen. The claims hold for any rates at all.
pub data Rates {
  soaking: Amount = 0,
  evaporating: Amount = 0,
  heavy_sinking: Share = 0,
  light_sinking: Share = 0,
  lifting: Share = 0,
}

pub fn dried(cell: Cell, rates: Rates) -> Cell {
  claim every slot in 0..pigment_count { result.pigment(slot) == cell.pigment(slot) }
  claim keeps_stains(cell, result)
  claim result.cover == cell.cover
  claim result.water() == max(cell.water() - rates.evaporating, 0)
  claim is_settled_if_dry(result)

  // The surface has to dry before the fibers can.
  from_film = min(rates.evaporating, cell.film)
  from_fibers = min(rates.evaporating - from_film, cell.soaked)
  soaking = min(rates.soaking, min(cell.film - from_film, brim - cell.soaked))

  var after = cell
  after.film -= from_film + soaking
  after.soaked += soaking - from_fibers
  is_dry = after.is_dry()
  after.deposits = for_each_slot(slot => rested(cell.deposits[slot], slot, rates, is_dry))
  after
}

fn rested(deposit: Deposit, slot: Slot, rates: Rates, is_dry: Bool) -> Deposit {
  claim result.total() == deposit.total()
  claim if pigment_in(slot).stains { result.settled >= deposit.settled }
  claim if is_dry { result.floating == 0 }

  if is_dry { return deposit.sunk(whole) }
  sinking = if pigment_in(slot).is_heavy { rates.heavy_sinking } else { rates.light_sinking }
  deposit.sunk(sinking).lifted(slot, rates.lifting)
}
