// Looks units up, measures them, and converts between them.
part of scope

pub data UnknownUnit { name: Text }

pub fn Scope.convert(self, quantity: Fraction, source: Unit, target: Unit) -> Fraction {
  claim if succeeds { @is_same_amount(quantity, source, result, target) }

  // Whether it converts doesn't depend on the direction, or on the quantity.
  claim succeeds
    == (@can_convert(source)
      and @can_convert(target)
      and @kind_of_unit(source) == @kind_of_unit(target))

  // Known units of one kind are only refused for their size.
  claim if @kind_of_unit(source) is not none and @kind_of_unit(source) == @kind_of_unit(target) {
    succeeds or fails measure.TooLarge(_)
  }

  (from, to) = (@measure(source), @measure(target))
  converted = @bridges.convert(quantity, from, to)
  proof @bridges.replace_units(
    from.value(),
    @value_of(source) else Exact {},
    quantity.value(),
    to.value(),
    @value_of(target) else Exact {},
    converted.value(),
  )
  converted
}

fn Scope.find(self, name: Str) -> read Derived? { @derived.get(name) else @inherited.get(name) }

pub fn Scope.knows(self, name: Str) -> Bool {
  Base.from_name(name) is not none or @find(name) is not none
}

pub fn Scope.knows_units_of(self, definition: Definition) -> Bool {
  claim result or @lacks_unit_of(definition)

  @first_unknown(definition.left.unit) is none and @first_unknown(definition.right.unit) is none
}

fn Scope.first_unknown(self, unit: Unit) -> Text? {
  for name, _ in unit.powers {
    if not @knows(name) { return name }
  }

  none
}

fn Scope.measure_name(self, name: Str) -> Measure {
  claim if succeeds { @value_of_name(name) == result.value() } else { @value_of_name(name) is none }

  if Base.from_name(name) is some(base) { return Measure.of(Fraction.whole(1), base.dimension) }
  derived = @find(name) else fail UnknownUnit { name }
  derived.measure
}

fn Scope.measure(self, unit: Unit) -> Measure {
  claim if succeeds {
    @value_of(unit) is some(value) and result.value().equals(value)
  }

  claim if fails UnknownUnit(_) { @value_of(unit) is none }

  var product = Measure.of(Fraction.whole(1))
  spec factors = unit.powers.entry_list()
  for at in 0..unit.powers.size {
    invariant @value_of_factors(factors[..at]) is some(value) and product.value().equals(value)

    spec done = @value_of_factors(factors[..at]) else Exact {}
    spec before = product.size.value()
    (factor, power) = (@measure_name(unit.powers.key_at(at)), unit.powers.value_at(at))
    product = product.times(factor, power)
    proof exact.replace_factor(
      product.size.value(),
      before,
      done.size,
      factor.size.value().power(power),
    )
  }

  product
}

// Measures an amount whose units are all known.
fn Scope.measure_known(self, amount: Amount) -> Measure {
  unit = @measure(amount.unit) catch UnknownUnit(_) { panic("its units are known") }
  unit.times(Measure.of(amount.number), 1)
}
