// The terms that claims about a scope are written in.
part of scope

// What one name stands for, in base units.
pub spec fn Scope.value_of_name(self, name: Str) -> Exact? {
  if Base.from_name(name) is some(base) { return Exact { powers: base.dimension.powers() } }
  @find(name)?.measure.value()
}

pub spec fn Scope.value_of_factors(self, factors: [MapEntry<Text, measure.Power>]) -> Exact? {
  claim if result is some(value) { value.size.is_nonzero() }
  claim result is none or every factor in factors { @value_of_name(factor.key) is not none }

  last = factors.last() else return Exact {}
  others = try @value_of_factors(factors[..factors.size - 1])
  others.times(try @value_of_name(last.key), last.value)
}

// What a unit stands for, in base units. It's none if the unit has a name that nothing defines.
pub spec fn Scope.value_of(self, unit: Unit) -> Exact? {
  @value_of_factors(unit.powers.entry_list())
}

pub spec fn Scope.kind_of_unit(self, unit: Unit) -> Powers? {
  @bridges.kind((try @value_of(unit)).powers)
}

// Whether the unit is known, and isn't too large to work with.
pub spec fn Scope.can_convert(self, unit: Unit) -> Bool {
  @measure(unit) returns found and @bridges.cross(found) succeeds
}

// Whether `quantity` of `source` is exactly `converted` of `target`.
pub spec fn Scope.is_same_amount(
  self,
  quantity: Fraction,
  source: Unit,
  converted: Fraction,
  target: Unit,
) -> Bool {
  @value_of(source) is some(from)
    and @value_of(target) is some(to)
    and @bridges.is_same_amount(from.scaled(quantity.value()), to.scaled(converted.value()))
}

// Whether it knows nothing about any product.
pub spec fn Scope.is_general(self) -> Bool {
  @derived.is_empty() and @bridges.density is none and @bridges.piece is none
}

// Whether every name of the other scope's stands for the same here.
pub spec fn Scope.extends(self, other: Scope) -> Bool {
  every name: Text {
    other.value_of_name(name) is none or @value_of_name(name) == other.value_of_name(name)
  }
}

// Whether the definition's two sides are exactly the same amount.
pub spec fn Scope.holds(self, definition: Definition) -> Bool {
  @is_same_amount(
    definition.left.number, definition.left.unit, definition.right.number, definition.right.unit,
  )
}

// Whether the definition names a unit that's unknown here.
pub spec fn Scope.lacks_unit_of(self, definition: Definition) -> Bool {
  @value_of(definition.left.unit) is none or @value_of(definition.right.unit) is none
}

// Whether each old unit that's defined converts to its own kind, as the gallon does to a volume.
pub spec fn Scope.keeps_kinds(self) -> Bool {
  every name: Text { @keeps_kind(name) }
}

pub spec fn Scope.keeps_kind(self, name: Str) -> Bool {
  kind = kind_of(name) else return true
  value = @value_of_name(name) else return true
  @bridges.kind(value.powers) == @bridges.kind(kind.dimension.powers())
}
