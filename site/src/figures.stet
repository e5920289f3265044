// Rounds the accounts for the ledger.
import ./physics/units { units_per_strength }
import ./survey { Accounts }

// A milligram colors a thousand cells at full strength.
pub const units_per_milligram = units_per_strength * 1000

// A figure counts ticks, each of which is one of its last digit.
pub const decimals = 1
pub const units_per_tick = units_per_milligram / 10

// A trace is some pigment, but too little to show.
pub type Figure = trace | ticks(Int)

pub data Figures { brush: Figure, sheet: Figure, tissue: Figure, total: Figure }

spec fn counted(figure: Figure) -> Int {
  match figure {
    :trace => 0
    :ticks(ticks) => ticks
  }
}

// It's less than a tick from the amount, and it reads as zero just when there's none.
spec fn is_true_to(figure: Figure, amount: Int) -> Bool {
  -units_per_tick < counted(figure) * units_per_tick - amount < units_per_tick
    and (figure == :ticks(0)) == (amount == 0)
}

pub fn Figures.of(accounts: Accounts) -> Figures {
  spec sum = counted(result.brush) + counted(result.sheet) + counted(result.tissue)
  spec lost = accounts.dipped - accounts.brush - accounts.sheet - accounts.tissue
  claim if lost == 0 { sum == counted(result.total) }
  claim if lost >= units_per_tick { sum < counted(result.total) }
  claim is_true_to(result.brush, accounts.brush) and is_true_to(result.sheet, accounts.sheet)
  claim is_true_to(result.tissue, accounts.tissue) and is_true_to(result.total, accounts.dipped)

  Figures {
    brush: rounded(accounts.brush),
    sheet: rounded(accounts.sheet),
    tissue: rounded(accounts.tissue),
    total: rounded(accounts.dipped),
  }
}

fn rounded(amount: Int) -> Figure { :ticks((amount + units_per_tick / 2) / units_per_tick) }
