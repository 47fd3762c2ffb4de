// The rules of NOTES.md, from a file's definitions to a conversion's answer. Nothing calls these
// functions, which are here for their claims.
part of catalog

// Whatever converts can be converted back, and that gives exactly the original quantity.
pub fn converts_back(
  catalog: Catalog,
  quantity: Fraction,
  source: Unit,
  target: Unit,
  product: Str,
) -> ProofOnly<Bool> {
  claim succeeds and result

  there = catalog.convert_units(quantity, source, target, product) catch _ {
    return proof_only(true)
  }

  back = catalog.convert_units(there, target, source, product)
  proof catalog.scope_for(product).has_one_answer(there, target, back, quantity, source)
  proof_only(back.equals(quantity))
}

// A definition's left side never converts to anything but its right side.
pub fn converts_as_defined(
  definitions: Definitions,
  definition: Definition,
  product: Str,
) -> ProofOnly<Bool> {
  claim succeeds and result

  catalog = Catalog.of(definitions) catch _ { return proof_only(true) }
  name = units.plain_name(product)
  Definition { left, right, .. } = definition
  spec applies =
    (definitions.general + definitions.own(name)).any(each => identical(each, definition))
  converted = catalog.convert_units(left.number, left.unit, right.unit, product) catch e {
    return proof_only(not applies or e is measure.TooLarge(_))
  }

  prove if applies { converted.equals(right.number) } by {
    catalog.scope_named(name)
      .has_one_answer(left.number, left.unit, converted, right.number, right.unit)
  }

  proof_only(not applies or converted.equals(right.number))
}
