// How large a unit is in base units, and the rule for converting between two of them.
import ./exact { Exact, Powers, Ratio }
import ./fraction { Fraction }

// Powers of powers grow so fast that a few lines of definitions could fill the memory. These bounds
// are far beyond any real unit.
const max_power = 1000
const max_bits = 65_536

pub type Power = Int where -max_power <= it <= max_power

pub data TooLarge {}

// Returns the power that a unit has after `factor` is multiplied in `count` times.
pub fn add_powers(power: Power, factor: Power, count: Power) -> Power {
  claim if succeeds { result == power + factor * count }

  Power.of(power + factor * count) else fail TooLarge {}
}

// Returns `number * factor^power`.
pub fn scale(number: Fraction, factor: Fraction, power: Power) -> Fraction {
  claim if succeeds {
    result.value().equals(number.value().times(factor.value().power(power)))
  }

  claim if succeeds and number.top() != 0 and factor.top() != 0 { result.top() != 0 }

  if power == 0 { return number }
  if number.bit_length() > max_bits or factor.bit_length() > max_bits / power.abs() {
    fail TooLarge {}
  }

  if power > 0 { number.times(factor.power(power)) } else { number.over(factor.power(-power)) }
}

// The powers of the kilogram, the metre, the each and the second.
pub data Dimension { weight: Power = 0, length: Power = 0, count: Power = 0, time: Power = 0 }

pub spec fn Dimension.powers(self) -> Powers {
  Powers { weight: @weight, length: @length, count: @count, time: @time }
}

pub fn Dimension.times(self, other: Dimension, power: Power) -> Dimension {
  claim if succeeds { result.powers() == @powers().times(other.powers(), power) }

  Dimension {
    weight: add_powers(@weight, other.weight, power),
    length: add_powers(@length, other.length, power),
    count: add_powers(@count, other.count, power),
    time: add_powers(@time, other.time, power),
  }
}

pub fn Dimension.is_density(self) -> Bool { self == Dimension { weight: 1, length: -3 } }

// One piece against something that it could be. It can't be a bare number, or any other power of a
// density, which would link weight to volume.
pub fn Dimension.is_piece_size(self) -> Bool {
  (@count == 1 or @count == -1) and (@length + 3 * @weight != 0 or @time != 0)
}

// Whether the only difference is that one has a weight where the other has a volume.
pub fn Dimension.differs_by_density(self, other: Dimension) -> Bool {
  @weight != other.weight
    and @length + 3 * @weight == other.length + 3 * other.weight
    and @count == other.count
    and @time == other.time
}

pub type Measure { pub readonly size: Fraction, pub readonly dimension: Dimension }
  claim @size.top() != 0

pub fn Measure.of(size: Fraction, dimension: Dimension = Dimension {}) -> Measure {
  require not size.is_zero()

  Measure { size, dimension }
}

pub spec fn Measure.value(self) -> Exact {
  Exact { size: @size.value(), powers: @dimension.powers() }
}

// Returns `self * other^power`.
pub fn Measure.times(self, other: Measure, power: Power) -> Measure {
  claim if succeeds { result.value().equals(@value().times(other.value(), power)) }

  Measure {
    size: scale(@size, other.size, power),
    dimension: @dimension.times(other.dimension, power),
  }
}

// What links different kinds of unit for one product. Each is a ratio of two equal amounts of the
// product, such as 57 g / 1 each, so multiplying by it changes the unit and not the amount.
pub data Bridges { piece: Piece? = none, density: Density? = none }

pub type Piece = Measure where it.dimension.is_piece_size()
pub type Density = Measure where it.dimension.is_density()

// A measure with its pieces and its weight traded away, and the power of each bridge that did that.
pub data Bridged { measure: Measure, piece_power: Power = 0, density_power: Power = 0 }

// What's left of these powers once pieces are traded for what a piece is.
pub spec fn Bridges.without_pieces(self, powers: Powers) -> Powers {
  piece = @piece else return powers
  powers.times(piece.dimension.powers(), -powers.count * piece.dimension.count)
}

// Two units measure the same kind of thing, for this product, if they have the same result here.
pub spec fn Bridges.kind(self, powers: Powers) -> Powers {
  rest = @without_pieces(powers)
  if @density is none { return rest }
  Powers { ..rest, weight: 0, length: rest.length + 3 * rest.weight }
}

// What a size is multiplied by as its powers are traded for their `kind`.
pub spec fn Bridges.rate(self, powers: Powers) -> Ratio {
  claim result.is_nonzero()

  @piece_rate(powers).times(@density_rate(powers))
}

pub spec fn Bridges.piece_rate(self, powers: Powers) -> Ratio {
  claim result.is_nonzero()

  piece = @piece else return Ratio {}
  piece.size.value().power(-powers.count * piece.dimension.count)
}

pub spec fn Bridges.density_rate(self, powers: Powers) -> Ratio {
  claim result.is_nonzero()

  density = @density else return Ratio {}
  density.size.value().power(-@without_pieces(powers).weight)
}

// Whether these are the same amount of the product, with nothing rounded.
pub spec fn Bridges.is_same_amount(self, a: Exact, b: Exact) -> Bool {
  @kind(a.powers) == @kind(b.powers)
    and a.size.times(@rate(a.powers)).equals(b.size.times(@rate(b.powers)))
}

pub proof fn Bridges.equal_is_same_amount(self, a: Exact, b: Exact) {
  require a.equals(b)
  claim @is_same_amount(a, b)

  rate = @rate(a.powers)
  multiply_both_sides(
    a.size.top * b.size.bottom,
    b.size.top * a.size.bottom,
    rate.top * rate.bottom,
  )
}

// Trading pieces changes the bulk or the time, so powers that are alike traded as many of them.
pub proof fn Bridges.counts_agree(self, a: Powers, b: Powers) {
  claim if @without_pieces(a) == @without_pieces(b) and a.is_alike_in_bulk(b) { a == b }

  if @piece is some(piece) and @without_pieces(a) == @without_pieces(b) and a.is_alike_in_bulk(b) {
    Dimension { weight, length, count, time } = piece.dimension
    exact.cancel(
      a.count * count,
      b.count * count,
      if time != 0 { time } else { length + 3 * weight },
    )
  }
}

// If x and y of a unit are both the same amount as `whole`, then they're equal.
pub proof fn Bridges.cancel_unit(self, whole: Exact, unit: Exact, x: Ratio, y: Ratio) {
  require whole.size.bottom != 0, unit.size.is_nonzero()
  require @is_same_amount(whole, unit.scaled(x)), @is_same_amount(whole, unit.scaled(y))
  claim x.equals(y)

  exact.cancel_ratio(
    whole.size.times(@rate(whole.powers)),
    unit.size.times(@rate(unit.powers)),
    x,
    y,
  )
}

// If x of `a` is y of `b`, that's also true of units that are equal to those.
pub proof fn Bridges.replace_units(
  self,
  a: Exact,
  new_a: Exact,
  x: Ratio,
  b: Exact,
  new_b: Exact,
  y: Ratio,
) {
  require a.size.bottom != 0, b.size.bottom != 0, a.equals(new_a), b.equals(new_b)
  require @is_same_amount(a.scaled(x), b.scaled(y))
  claim @is_same_amount(new_a.scaled(x), new_b.scaled(y))

  exact.replace_factors(
    a.size,
    new_a.size,
    x.times(@rate(a.powers)),
    b.size,
    new_b.size,
    y.times(@rate(b.powers)),
  )
}

pub fn Bridges.cross(self, measure: Measure) -> Bridged {
  spec powers = measure.dimension.powers()
  claim if succeeds { result.measure.dimension.powers() == @kind(powers) }
  claim if succeeds {
    result.measure.size.value().equals(measure.size.value().times(@rate(powers)))
  }

  var bridged = Bridged { measure }
  if @piece is some(piece) {
    bridged.piece_power = -measure.dimension.count * piece.dimension.count
    bridged.measure = measure.times(piece, bridged.piece_power)
  }

  spec halfway = bridged.measure.size.value()
  if @density is some(density) {
    bridged.density_power = -bridged.measure.dimension.weight
    bridged.measure = bridged.measure.times(density, bridged.density_power)
  }

  proof exact.replace_factor(
    bridged.measure.size.value(),
    halfway,
    measure.size.value().times(@piece_rate(powers)),
    @density_rate(powers),
  )
  bridged
}

pub type Mismatch = needs_density | different_kinds

// Every answer comes from here. That it converts back is claimed by `converts_back` in rules.stet.
pub fn Bridges.convert(self, quantity: Fraction, source: Measure, target: Measure) -> Fraction {
  // The result is exactly the same amount, and units of one kind are only refused for their size.
  claim if succeeds {
    @is_same_amount(source.value().scaled(quantity.value()), target.value().scaled(result.value()))
  }

  claim if @cross(source) succeeds and @cross(target) succeeds {
    succeeds or fails Mismatch(_)
  } else {
    fails
  }

  claim if fails Mismatch(_) {
    @kind(source.dimension.powers()) != @kind(target.dimension.powers())
  }

  // Without a density, weight and volume are never converted, whatever a piece is said to be. That
  // covers kg to l, kg/h to l/h, and l*each to kg. Nor does a piece come and go for nothing.
  claim if succeeds
      and @density is none
      and source.dimension.powers().is_alike_in_bulk(target.dimension.powers()) {
    source.dimension == target.dimension
  }

  // Nor does any other power change without a density, between units that count pieces alike.
  claim if succeeds and @density is none and source.dimension.count == target.dimension.count {
    source.dimension == target.dimension
  }

  // Where nothing is known about a product, like units always convert, by the ratio of their sizes.
  claim if @piece is none and @density is none and source.dimension == target.dimension {
    succeeds and result.is_scaled(quantity, source.size, target.size)
  }

  (from, to) = (@cross(source).measure, @cross(target).measure)
  if from.dimension.differs_by_density(to.dimension) { fail Mismatch.needs_density }
  if from.dimension != to.dimension { fail Mismatch.different_kinds }
  proof @counts_agree(source.dimension.powers(), target.dimension.powers())
  converted = quantity.times_ratio(from.size, to.size)
  proof exact.replace_factors(
    from.size.value(),
    source.size.value().times(@rate(source.dimension.powers())),
    quantity.value(),
    to.size.value(),
    target.size.value().times(@rate(target.dimension.powers())),
    converted.value(),
  )
  converted
}
