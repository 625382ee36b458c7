// Exact fractions that aren't negative, in lowest terms.
part proofs/fraction

pub type Fraction { pub readonly numerator: Int, pub readonly denominator: Int }
  where numerator >= 0, denominator >= 1

pub fn Fraction.new(numerator: Int, denominator: Int) -> Fraction {
  require numerator >= 0, denominator >= 1
  claim never panics
  claim result.equals(numerator, denominator)
  claim result.numerator <= numerator and result.denominator <= denominator

  common = numerator.gcd(denominator)
  Fraction { numerator: numerator / common, denominator: denominator / common }
}

pub spec fn Fraction.equals(self, numerator: Int, denominator: Int) -> Bool {
  @numerator * denominator == numerator * @denominator
}

pub fn Fraction.times(self, factor: Size) -> Fraction {
  claim result.equals(@numerator * factor, @denominator)

  Fraction(@numerator * factor, @denominator)
}

pub fn Fraction.plus(self, whole: Size) -> Fraction {
  claim result.equals(@numerator + whole * @denominator, @denominator)

  Fraction(@numerator + whole * @denominator, @denominator)
}

pub fn Fraction.is_at_least(self, other: Fraction) -> Bool {
  claim result == (@numerator * other.denominator >= other.numerator * @denominator)

  i128(@numerator) * other.denominator >= i128(other.numerator) * @denominator
}

// Whether `whole` is nearest to this fraction of `scale`. A half goes up.
pub spec fn Fraction.rounds_to(self, whole: Int, scale: Int) -> Bool {
  (2 * whole - 1) * @denominator <= 2 * scale * @numerator < (2 * whole + 1) * @denominator
}

// The nearest whole number to this fraction of `scale`.
pub fn Fraction.share_of(self, scale: Size) -> Int {
  claim @rounds_to(result, scale)

  scale.mul_div(@numerator, @denominator, :half_up) else panic("the game's amounts are small")
}

// A chance as a whole percentage. Only what's impossible is 0%, and only what's certain is 100%.
pub fn Fraction.percent(self) -> Text {
  require @numerator <= @denominator
  claim (result == "0%") == (@numerator == 0)
  claim (result == "100%") == (@numerator == @denominator)

  rounded = @share_of(100)
  if rounded == 0 and @numerator > 0 { return "<1%" }
  if rounded == 100 and @numerator < @denominator { return ">99%" }
  "{rounded}%"
}

pub Fraction is Shown {
  fn text(self) -> Text {
    if @denominator == 1 { "{@numerator}" } else { "{@numerator}/{@denominator}" }
  }
}
