import ./helpers { number }

type Divisor = u16 where it > 0

fn ratio(top: Int, bottom: Int) -> Fraction { Fraction.whole(top).over(Fraction.whole(bottom)) }

test "numbers are read exactly, in lowest terms" {
  expect number(each("0.25", ".250", "1/4", "3/12", "0.5/2")) == ratio(1, 4)
  expect number("-1.5") == ratio(3, -2)
  expect number(each("0", "-0", "0/7")) == Fraction.whole(0)
}

test "only a decimal or a fraction is read as a number" {
  expect Fraction.read(each("", ".", "-", "--1", "1/0", "1/-2", "1/2/3", "1.2.3")) is none
  expect Fraction.read(each("1,000", "1e3", " 1", "1 1/2", "/2", "1/")) is none
}

test "arithmetic agrees with whole numbers" (a: i16, b: Divisor, c: i16, d: Divisor) {
  (x, y) = (ratio(a, b), ratio(c, d))
  expect x.plus(y) == ratio(Int(a) * d + Int(c) * b, Int(b) * d)
  expect x.minus(y) == ratio(Int(a) * d - Int(c) * b, Int(b) * d)
  expect x.times(y) == ratio(Int(a) * c, Int(b) * d)
  expect x.is_above(y) == (Int(a) * d > Int(c) * b)
}

test "what's written exactly reads back" (top: Int, bottom: Divisor) {
  expect number(ratio(top, bottom).exact()) == ratio(top, bottom)
}

expect number("1/3").exact() == "1/3"
expect number("-1/1024").exact() == "-0.0009765625"
expect number("1200").exact() == "1200"

test "display rounds a half away from zero" {
  expect number("0.125").fixed(2) == "0.13" and number("-0.125").fixed(2) == "-0.13"
  expect number("-0.001").fixed(2) == "0.00"
  expect number("99.5").decimal(0) == "100" and number("99.999").decimal(2) == "100"
}

test "significant digits are counted from the first that isn't zero" {
  expect number("2/3").significant(3) == "0.667"
  expect number("-1/3000").significant(3) == "-0.000333"
  expect number("40/3").significant(3) == "13.3"
  expect number("12345.6").significant(3) == "12346"
  expect number("0").significant(3) == "0"
}
