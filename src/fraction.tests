type Denominator = u16 where it > 0

test "three thirds make exactly the whole" {
  third = of(1, 3)
  expect third.plus(third).plus(third) == whole()
  expect not third.plus(third).plus(third).exceeds(whole())
}

test "a long product outgrows a machine word and stays exact" {
  var product = whole()
  for _ in 0..50 { product = product.times(of(2, 3)) }
  expect product.exact_text() == "1125899906842624/717897987691852588770249"
  expect product.exceeds(zero())
}

test "equal values compare equal" (top: u16, bottom: Denominator, factor: Denominator) {
  expect of(u64(top) * factor, u64(bottom) * factor) == of(top, bottom)
}

expect of(0, 7) == zero()
expect of(6, 8).exact_text() == "3/4"
expect whole().exact_text() == "1"
