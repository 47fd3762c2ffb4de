// The arithmetic that claims are written in. It has no limits and no reducing, and it's never run.
import big

pub spec data Ratio { top: Int = 1, bottom: Int = 1 }

pub spec fn Ratio.is_nonzero(self) -> Bool { @top != 0 and @bottom != 0 }

pub spec fn Ratio.equals(self, other: Ratio) -> Bool { @top * other.bottom == other.top * @bottom }

pub spec fn Ratio.times(self, other: Ratio) -> Ratio {
  Ratio { top: @top * other.top, bottom: @bottom * other.bottom }
}

pub spec fn Ratio.power(self, exponent: Int) -> Ratio {
  claim if @is_nonzero() { result.is_nonzero() }

  proof power_is_nonzero(@top, exponent.abs())
  proof power_is_nonzero(@bottom, exponent.abs())

  (top, bottom) = (big.power(@top, exponent.abs()), big.power(@bottom, exponent.abs()))
  if exponent >= 0 { Ratio { top, bottom } } else { Ratio { top: bottom, bottom: top } }
}

// The powers of the kilogram, the metre, the each and the second.
pub spec data Powers { weight: Int = 0, length: Int = 0, count: Int = 0, time: Int = 0 }

// Returns `self * other^exponent`.
pub spec fn Powers.times(self, other: Powers, exponent: Int) -> Powers {
  Powers {
    weight: @weight + other.weight * exponent,
    length: @length + other.length * exponent,
    count: @count + other.count * exponent,
    time: @time + other.time * exponent,
  }
}

// Whether they'd be the same if pieces weren't counted, and a weight were as good as a volume.
pub spec fn Powers.is_alike_in_bulk(self, other: Powers) -> Bool {
  @length + 3 * @weight == other.length + 3 * other.weight and @time == other.time
}

// An amount in base units.
pub spec data Exact { size: Ratio = Ratio {}, powers: Powers = Powers {} }

// Returns `self * other^exponent`.
pub spec fn Exact.times(self, other: Exact, exponent: Int) -> Exact {
  Exact {
    size: @size.times(other.size.power(exponent)),
    powers: @powers.times(other.powers, exponent),
  }
}

pub spec fn Exact.equals(self, other: Exact) -> Bool {
  @size.equals(other.size) and @powers == other.powers
}

pub spec fn Exact.scaled(self, number: Ratio) -> Exact {
  Exact { ..self, size: @size.times(number) }
}

// In a product that's equal to `whole`, one factor can be replaced by an equal one.
pub proof fn replace_factor(whole: Ratio, was: Ratio, now: Ratio, rest: Ratio) {
  require was.bottom != 0, was.equals(now), whole.equals(was.times(rest))
  claim whole.equals(now.times(rest))

  // Start from the equation for `whole`.
  multiply_both_sides(
    whole.top * (was.bottom * rest.bottom),
    was.top * rest.top * whole.bottom,
    now.bottom,
  )

  // This makes the two right sides equal.
  multiply_both_sides(was.top * now.bottom, now.top * was.bottom, rest.top * whole.bottom)

  // What's left has the old denominator on both sides.
  cancel(whole.top * (now.bottom * rest.bottom), now.top * rest.top * whole.bottom, was.bottom)
}

// The same, on both sides of `a * x = b * y`.
pub proof fn replace_factors(a: Ratio, new_a: Ratio, x: Ratio, b: Ratio, new_b: Ratio, y: Ratio) {
  require a.bottom != 0, b.bottom != 0, a.equals(new_a), b.equals(new_b)
  require a.times(x).equals(b.times(y))
  claim new_a.times(x).equals(new_b.times(y))

  // The right side goes first, and then the left.
  replace_factor(a.times(x), b, new_b, y)
  replace_factor(new_b.times(y), a, new_a, x)
}

// If `factor * a` and `factor * b` both equal `whole`, then a and b are equal.
pub proof fn cancel_ratio(whole: Ratio, factor: Ratio, a: Ratio, b: Ratio) {
  require whole.bottom != 0,
    factor.is_nonzero(),
    whole.equals(factor.times(a)),
    whole.equals(factor.times(b))
  claim a.equals(b)

  // Give a's equation the denominator of b.
  multiply_both_sides(
    whole.top * (factor.bottom * a.bottom),
    factor.top * a.top * whole.bottom,
    b.bottom,
  )

  // Give b's equation the denominator of a.
  multiply_both_sides(
    whole.top * (factor.bottom * b.bottom),
    factor.top * b.top * whole.bottom,
    a.bottom,
  )

  // The two left sides are the same, so the right sides are equal.
  cancel(a.top * b.bottom, b.top * a.bottom, factor.top * whole.bottom)
}

proof fn power_is_nonzero(base: Int, exponent: Int) {
  claim base == 0 or big.power(base, exponent) != 0

  if exponent > 0 { power_is_nonzero(base, exponent - 1) }
}

pub proof fn cancel(a: Int, b: Int, factor: Int) {
  require factor != 0, a * factor == b * factor
  claim a == b
}
