import ./fraction { of }

expect parse("60%") == of(3, 5)
expect parse("12.50 %") == of(1, 8)
expect parse("0%") == fraction.zero()
expect parse("1200 / 3600") == of(1, 3)
expect parse("33.33%") != of(1, 3)

test "a portion that isn't a plain percentage or fraction is refused" {
  written = each(
    "",
    "%",
    "1",
    "0.5",
    "-5%",
    "+5%",
    ".5%",
    "5.%",
    "1.2.3%",
    "1,5%",
    "1e2%",
    "1/0",
    "1/",
    "/2",
    "1/2/3",
    "1/3%",
    "33 1/3",
    "half",
  )
  expect parse(written) is none
}

expect text(of(0, 1)) == "0%"
expect text(of(1, 1)) == "100%"
expect text(of(1, 8)) == "12.5%"
expect text(of(1, 2000)) == "0.05%"
expect text(of(2, 3)) == "≈66.67%"
expect text(of(1, 32)) == "≈3.13%"
expect text(of(50_001, 100_000)) == "≈50.00%"
expect text(of(1, 1_000_000)) == "<0.01%"
expect text(of(999_999, 1_000_000)) == ">99.99%"
expect text(of(1_000_001, 1_000_000)) == ">100%"
expect exact_text(of(11, 10)) == "110%"
expect exact_text(of(2, 3)) == "2/3"

test "a percentage without a mark reads back as the same value" (top: u16) {
  value = of(top, each(3, 800, 10_000, 65_535))
  shown = text(value)
  is_exact = value.times(of(10_000, 1)).denominator == Nat.from_u64(1)
  expect parse(shown) == if is_exact { some(value) } else { none }
}

test "a marked percentage has the nearest two decimals" (top: u16) {
  bottom = each(7, 32, 999, 65_521, 3_000_000_019)
  (below, left_over) = (Int(top) * 10_000 / bottom, Int(top) * 10_000 % bottom)
  nearest = if 2 * left_over >= bottom { below + 1 } else { below }
  if left_over == 0 { return }
  expect text(of(top, u64(bottom))) == match nearest {
    0 => "<0.01%"
    10_000 => if top < bottom { ">99.99%" } else { ">100%" }
    else => "≈{nearest / 100}.{(nearest % 100).zero_pad(2)}%"
  }
}
