fn written(numerator: Int, denominator: Int) -> (Text, Text) {
  fraction = Fraction(numerator, denominator)
  ("{fraction}", fraction.percent())
}

test written {
  10, 24    => ("5/12", "42%")
  1, 8      => ("1/8", "13%")
  0, 7      => ("0", "0%")
  7, 7      => ("1", "100%")
  1, 1000   => ("1/1000", "<1%")
  999, 1000 => ("999/1000", ">99%")
}

test "fractions too close for a float are still told apart" {
  large = 1_000_000_000_000_000_000
  expect not Fraction(large - 2, large - 1).is_at_least(Fraction(large - 1, large))
}
