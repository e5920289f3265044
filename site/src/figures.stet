// Rounds the accounts for the ledger, so that what's shown adds up whenever the counts do.
import ./physics/units { units_per_strength }
import ./survey { Accounts }

// A microgram colors one cell at full strength.
const microgram = units_per_strength

// A trace is some pigment, but too little to show.
pub type Figure = trace | micrograms(Int)

pub data Figures { brush: Figure, sheet: Figure, tissue: Figure, total: Figure }

spec fn counted(figure: Figure) -> Int {
  match figure {
    :trace => 0
    :micrograms(count) => count
  }
}

// It's less than a microgram from the amount, and it reads as zero just when there's none.
spec fn is_true_to(figure: Figure, amount: Int) -> Bool {
  -microgram < counted(figure) * microgram - amount < microgram
    and (figure == :micrograms(0)) == (amount == 0)
}

pub fn Figures.of(accounts: Accounts) -> Figures {
  spec sum = counted(result.brush) + counted(result.sheet) + counted(result.tissue)
  spec lost = accounts.dipped - accounts.brush - accounts.sheet - accounts.tissue
  claim if lost == 0 { sum == counted(result.total) }
  claim if lost >= microgram { sum < counted(result.total) }
  claim is_true_to(result.brush, accounts.brush) and is_true_to(result.sheet, accounts.sheet)
  claim is_true_to(result.tissue, accounts.tissue) and is_true_to(result.total, accounts.dipped)

  // The three are rounded to fit their own sum, and not the total, which would hide a loss.
  amounts = [accounts.brush, accounts.sheet, accounts.tissue]
  Figures {
    brush: share_of(amounts, 0),
    sheet: share_of(amounts, 1),
    tissue: share_of(amounts, 2),
    total: figure_for(accounts.dipped),
  }
}

// Each amount is rounded down, and the micrograms that their remainders make up go to those that
// need them most. A tie goes to the earlier one.
fn share_of(amounts: [Int; 3], place: Int) -> Figure {
  spare = amounts.sum(amount => amount.floor_mod(microgram)) / microgram
  own = need_of(amounts[place])
  ahead = amounts[..place].count(other => need_of(other) >= own)
    + amounts[place + 1..].count(other => need_of(other) > own)
  figure_for(amounts[place], rounds_up: ahead < spare)
}

// A trace comes after any larger amount that has a remainder, so it stays a trace if it can.
fn need_of(amount: Int) -> Int {
  remainder = amount.floor_mod(microgram)
  if amount > microgram and remainder > 0 { microgram + remainder } else { remainder }
}

fn figure_for(amount: Int, rounds_up: Bool = false) -> Figure {
  count = amount.floor_div(microgram) + if rounds_up { 1 } else { 0 }
  if count == 0 and amount != 0 { :trace } else { :micrograms(count) }
}
