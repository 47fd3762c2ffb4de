// Facts about the terms in scope_terms.stet, for other proofs to use.
part of scope

pub proof fn Scope.kind_of_named(self, unit: Unit, name: Str) {
  require @keeps_kinds(), unit.is_named(name), @kind_of_unit(unit) is not none
  claim if kind_of(name) is some(kind) {
    @kind_of_unit(unit) == @bridges.kind(kind.dimension.powers())
  }
}

// What holds with no density or piece size still holds with more units, and with any of those.
pub proof fn still_holds(general: Scope, scope: Scope, definition: Definition) {
  require general.bridges.density is none, general.bridges.piece is none
  require scope.extends(general), general.holds(definition)
  claim scope.holds(definition)

  // The left side keeps its value.
  keeps_value(general, scope, definition.left.unit.powers.entry_list())

  // So does the right.
  keeps_value(general, scope, definition.right.unit.powers.entry_list())
  left =
    (general.value_of(definition.left.unit) else Exact {}).scaled(definition.left.number.value())
  right =
    (general.value_of(definition.right.unit) else Exact {}).scaled(definition.right.number.value())
  scope.bridges.equal_is_same_amount(left, right)
}

proof fn keeps_value(general: Scope, scope: Scope, factors: [MapEntry<Text, measure.Power>]) {
  require scope.extends(general), general.value_of_factors(factors) is not none
  claim scope.value_of_factors(factors) == general.value_of_factors(factors)

  if not factors.is_empty() { keeps_value(general, scope, factors[..factors.size - 1]) }
}

// An amount is only the same as one number of a unit.
pub proof fn Scope.has_one_answer(
  self,
  quantity: Fraction,
  source: Unit,
  a: Fraction,
  b: Fraction,
  target: Unit,
) {
  require @is_same_amount(quantity, source, a, target), @is_same_amount(quantity, source, b, target)
  claim a.equals(b)

  (from, to) = (@value_of(source) else Exact {}, @value_of(target) else Exact {})
  @bridges.cancel_unit(from.scaled(quantity.value()), to, a.value(), b.value())
}
