// How far an old number is from the right one.
import ./fraction { Fraction }

// Worst first. The reports count them in this order, and a pair goes by the first that it has.
pub type Verdict = wrong | rounding | exact

// As a percentage of the right number. It's positive if the old number is too large.
pub data Drift { percent: Fraction }

pub fn Drift.between(found: Fraction, right: Fraction) -> Drift {
  require not right.is_zero()

  Drift { percent: found.minus(right).times_ratio(Fraction.whole(100), right) }
}

// A drift of up to `tolerance` percent is put down to rounding.
pub fn Drift.verdict(self, tolerance: Fraction) -> Verdict {
  if @percent.is_zero() {
    :exact
  } else if @percent.abs().is_above(tolerance) {
    :wrong
  } else {
    :rounding
  }
}

pub fn Drift.text(self) -> Text {
  sign = if @percent.is_positive() { "+" } else { "" }
  "{sign}{@percent.significant(3)}%"
}

test "the tolerance is the largest drift that counts as rounding" {
  (right, tolerance) = (Fraction.whole(200), Fraction.whole(1))
  expect Drift.between(right, right).verdict(tolerance) == :exact
  expect Drift.between(Fraction.whole(each(198, 202)), right).verdict(tolerance) == :rounding
  expect Drift.between(Fraction.whole(each(197, 203)), right).verdict(tolerance) == :wrong
  expect Drift.between(Fraction.whole(203), right).text() == "+1.5%"
}
