// Water and pigment are counted in whole units, so that moving them loses nothing to rounding.
// They're 32 bits wide, since a GPU is slow at anything wider.

// The most water, or the most of one pigment, that a cell of the sheet can hold.
pub const brim = 16_000_000

pub type Amount = i32 where 0 <= it <= brim

// A fraction of something, where `whole` is all of it.
pub const whole = 32_768

pub type Share = i32 where 0 <= it <= whole

// That share of the amount, rounded down.
pub fn part(amount: Amount, share: Share) -> Amount {
  claim result == amount * share / whole
  claim result <= amount

  // The amount is split so that neither product overflows.
  amount / whole * share + amount % whole * share / whole
}

expect part(1000, whole / 4) == 250 and part(3, whole / 2) == 1
expect part(brim, whole) == brim and part(brim, 0) == 0
