// Exact fractions of any size.
import big { Integer }
import system
import ./exact { Ratio }

// A fraction is kept in lowest terms, so `==` compares values. That rests on a greatest common
// divisor that's only tested, so claims use `equals`.
pub type Fraction { pub readonly numerator: Integer, pub readonly denominator: Integer }
  claim @denominator.value() > 0

pub spec fn Fraction.top(self) -> Int { @numerator.value() }
pub spec fn Fraction.bottom(self) -> Int { @denominator.value() }
pub spec fn Fraction.value(self) -> Ratio { Ratio { top: @top(), bottom: @bottom() } }

// Whether this is the same number as `top / bottom`.
pub spec fn Fraction.is_ratio(self, top: Int, bottom: Int) -> Bool {
  @top() * bottom == top * @bottom()
}

pub spec fn Fraction.equals(self, other: Fraction) -> Bool {
  @is_ratio(other.top(), other.bottom())
}

pub fn Fraction.whole(number: Int) -> Fraction {
  claim result.top() == number and result.bottom() == 1

  Fraction { numerator: Integer.from_int(number), denominator: Integer.from_int(1) }
}

fn exact_quotient(dividend: Integer, divisor: Integer) -> Integer {
  claim result.value() * divisor.value() == dividend.value()

  division = dividend.div_rem_truncated(divisor) else panic("a common divisor isn't 0")
  if not division.remainder.is_zero() { panic("a common divisor leaves no remainder") }
  division.quotient
}

fn reduced(numerator: Integer, denominator: Integer) -> Fraction {
  proved require denominator.value() != 0
  claim result.is_ratio(numerator.value(), denominator.value())
  claim (result.top() == 0) == (numerator.value() == 0)

  // The divisor has the denominator's sign, which leaves the new denominator positive.
  common = numerator.magnitude.gcd(denominator.magnitude).to_integer()
  divisor = if denominator.negative { common.neg() } else { common }
  Fraction {
    numerator: exact_quotient(numerator, divisor),
    denominator: exact_quotient(denominator, divisor),
  }
}

pub fn Fraction.is_zero(self) -> Bool {
  claim result == (@top() == 0)

  @numerator.is_zero()
}

pub fn Fraction.is_one(self) -> Bool { @numerator.compare(@denominator) == 0 }

pub fn Fraction.is_positive(self) -> Bool {
  claim result == (@top() > 0)

  @numerator.compare(Integer.from_int(0)) > 0
}

pub fn Fraction.is_above(self, other: Fraction) -> Bool {
  @numerator.mul(other.denominator).compare(other.numerator.mul(@denominator)) > 0
}

pub fn Fraction.abs(self) -> Fraction {
  Fraction { numerator: @numerator.abs(), denominator: @denominator }
}

pub fn Fraction.plus(self, other: Fraction) -> Fraction {
  sum = @numerator.mul(other.denominator).add(other.numerator.mul(@denominator))
  reduced(sum, @denominator.mul(other.denominator))
}

pub fn Fraction.minus(self, other: Fraction) -> Fraction {
  @plus(Fraction { numerator: other.numerator.neg(), denominator: other.denominator })
}

pub fn Fraction.times(self, other: Fraction) -> Fraction {
  claim result.is_ratio(@top() * other.top(), @bottom() * other.bottom())
  claim (result.top() == 0) == (@top() == 0 or other.top() == 0)

  reduced(@numerator.mul(other.numerator), @denominator.mul(other.denominator))
}

pub fn Fraction.over(self, divisor: Fraction) -> Fraction {
  require not divisor.is_zero()
  claim result.is_ratio(@top() * divisor.bottom(), @bottom() * divisor.top())
  claim (result.top() == 0) == (@top() == 0)

  reduced(@numerator.mul(divisor.denominator), @denominator.mul(divisor.numerator))
}

// Returns `self * a / b`.
pub fn Fraction.times_ratio(self, a: Fraction, b: Fraction) -> Fraction {
  require not b.is_zero()
  claim result.is_scaled(self, a, b)

  reduced(
    @numerator.mul(a.numerator.mul(b.denominator)),
    @denominator.mul(a.denominator.mul(b.numerator)),
  )
}

// Whether this is the same number as `start * a / b`.
pub spec fn Fraction.is_scaled(self, start: Fraction, a: Fraction, b: Fraction) -> Bool {
  @is_ratio(start.top() * (a.top() * b.bottom()), start.bottom() * (a.bottom() * b.top()))
}

pub fn Fraction.power(self, exponent: Size) -> Fraction {
  claim result.value() == @value().power(exponent)
  claim if @top() != 0 { result.top() != 0 }

  Fraction { numerator: @numerator.pow(exponent), denominator: @denominator.pow(exponent) }
}

// How many bits the longer of its two parts takes.
pub fn Fraction.bit_length(self) -> Int {
  max(@numerator.magnitude.bit_length(), @denominator.magnitude.bit_length())
}

fn read_decimal(text: Str) -> Fraction? {
  (whole, after_point) = text.cut('.')
  decimals = after_point else ""
  digits = try big.Nat.parse_decimal("{whole}{decimals}", system.no_limit)
  reduced(digits.to_integer(), power_of_ten(decimals.size))
}

fn power_of_ten(exponent: Size) -> Integer {
  claim result.value() > 0

  Integer.from_int(10).pow(exponent)
}

// The number in units of the last decimal place. A half is rounded away from zero.
fn Fraction.scaled(self, places: Size) -> Integer {
  @numerator.mul(power_of_ten(places)).div_rounded(@denominator, :half_up)
    else panic("a denominator isn't 0")
}

pub fn Fraction.rounded(self, places: Size) -> Fraction {
  reduced(@scaled(places), power_of_ten(places))
}

// Writes the number with exactly this many decimal places.
pub fn Fraction.fixed(self, places: Size) -> Text {
  scaled = @scaled(places)
  digits = scaled.magnitude.decimal().pad_start(places + 1, '0')
  sign = if scaled.negative { "-" } else { "" }
  point = digits.size - places
  if places == 0 { "{sign}{digits}" } else { "{sign}{digits[..point]}.{digits[point..]}" }
}

// Writes the number with at most this many decimal places.
pub fn Fraction.decimal(self, places: Size) -> Text {
  var text = @fixed(places)
  if places > 0 {
    while text.ends_with("0") { _ = text.pop() }
  }

  text.trim_suffix(".")
}

// Writes this many significant digits, or all of those before the point if there are more.
pub fn Fraction.significant(self, digits: Size) -> Text {
  // The first digit is worth 10^(order - 1).
  var order = @numerator.magnitude.decimal().size - @denominator.decimal().size
  size = @numerator.abs().mul(power_of_ten(max(-order, 0)))
  if size.compare(@denominator.mul(power_of_ten(max(order, 0)))) >= 0 { order += 1 }
  @decimal(max(digits - order, 0))
}

// Writes the number with nothing lost: as a decimal if that ends, and otherwise as in 1/3.
pub fn Fraction.exact(self) -> Text {
  // A decimal that ends has no more places than its denominator has bits.
  places = @denominator.magnitude.bit_length()
  if @rounded(places) == self { @decimal(places) } else { "{@numerator}/{@denominator}" }
}

pub Fraction is Shown {
  fn text(self) -> Text { @exact() }
}

pub Fraction is FromText {
  misfit = "must be a number, such as 12, 0.25 or 1/3"

  // Reads a number such as 12, -0.25, .5 or 1/3.
  fn read(text: Str) -> Fraction? {
    unsigned = text.trim_prefix("-")
    (above, below) = unsigned.cut('/')
    var number = try read_decimal(above)
    if below is some(digits) {
      divisor = try read_decimal(digits)
      if divisor.is_zero() { return none }
      number = number.over(divisor)
    }

    if text.starts_with("-") { Fraction.whole(0).minus(number) } else { number }
  }
}
