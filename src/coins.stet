// Amounts of coins, to the hundredth.
import ./fraction { Fraction }

// An amount as it's shown and added up. A choice is graded by the exact fractions instead.
pub type Coins = Decimal(2)

pub fn to_coins(worth: Fraction) -> Coins {
  claim worth.rounds_to(result.units, 100)

  Coins.units(worth.share_of(100))
}
