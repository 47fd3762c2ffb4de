// The rules of NOTES.md, from a file's definitions to a conversion's answer. Nothing calls these
// functions, which are here for their claims.
part of catalog

// Whatever converts can be converted back, and that gives exactly the original quantity.
pub fn converts_back(
  catalog: Catalog,
  quantity: Fraction,
  source: Unit,
  target: Unit,
  product: Str,
  day: Day?,
) -> ProofOnly<Bool> {
  claim succeeds and result

  there = catalog.convert_units(quantity, source, target, product, day) catch _ {
    return proof_only(true)
  }

  back = catalog.convert_units(there, target, source, product, day)
  proof catalog.scope_for(product, day).has_one_answer(there, target, back, quantity, source)
  proof_only(back.equals(quantity))
}

// While a definition is in force, its left side never converts to anything but its right side. It's
// only refused for its size, or because it's a dated product's and has a unit that's unknown then.
// That goes for each product that shares it too.
pub fn converts_as_defined(
  definitions: Definitions,
  definition: Definition,
  product: Str,
  day: Day?,
) -> ProofOnly<Bool> {
  claim succeeds and result

  catalog = Catalog.of(definitions) catch _ { return proof_only(true) }
  name = units.plain_name(product)
  Definition { left, right, .. } = definition
  spec is_general = definitions.general.any(each => identical(each, definition))
  spec applies = is_general or has_line(definitions, name, definition, day)
  proof sharing.has_just_its_lines(definitions, name, definition, day)
  spec is_idle = not is_general
    and has_dates(lines_of(definitions, name))
    and catalog.scope_named(name, day).lacks_unit_of(definition)
  converted = catalog.convert_units(left.number, left.unit, right.unit, product, day) catch e {
    return proof_only(not applies or is_idle or e is measure.TooLarge(_))
  }

  prove if applies { converted.equals(right.number) } by {
    catalog.scope_named(name, day)
      .has_one_answer(left.number, left.unit, converted, right.number, right.unit)
  }

  proof_only(not applies or converted.equals(right.number))
}

// Whatever the file says, the old module's weights and volumes never convert to each other for a
// product with no density line of its own in force.
pub fn keeps_weight_from_volume(
  definitions: Definitions,
  quantity: Fraction,
  source: Str,
  target: Str,
  product: Str,
  day: Day?,
) -> ProofOnly<Bool> {
  claim succeeds and result

  catalog = Catalog.of(definitions) catch _ { return proof_only(true) }
  (from, to) = (Unit.named(source), Unit.named(target))
  _ = catalog.convert_units(quantity, from, to, product, day) catch _ { return proof_only(true) }
  name = units.plain_name(product)
  spec own = catalog.scope_named(name, day)
  proof own.kind_of_named(from, source)
  proof own.kind_of_named(to, target)
  crosses = (kind_of(source), kind_of(target)) is (some(:weight), some(:volume))
    | (some(:volume), some(:weight))
  proof_only(not crosses or has_density_line(definitions.own(name), day))
}

// Nor do any other units, even inside compound ones, as from kg/h to l/h. With no density line, two
// units that count pieces alike only convert if they have the same powers of the base units. So do
// two that are alike but for pieces, weight and volume, such as l*each and kg.
pub fn keeps_dimensions(
  definitions: Definitions,
  quantity: Fraction,
  source: Unit,
  target: Unit,
  product: Str,
  day: Day?,
) -> ProofOnly<Bool> {
  claim succeeds and result

  catalog = Catalog.of(definitions) catch _ { return proof_only(true) }
  _ = catalog.convert_units(quantity, source, target, product, day) catch _ {
    return proof_only(true)
  }

  name = units.plain_name(product)
  spec own = catalog.scope_named(name, day)

  // This covers the units that count pieces differently.
  proof own.bridges.counts_agree(
    own.value_of(source)?.powers else Powers {},
    own.value_of(target)?.powers else Powers {},
  )
  proof_only(
    own.value_of(source) is some(from)
      and own.value_of(target) is some(to)
      and (has_density_line(definitions.own(name), day)
        or (from.powers.count != to.powers.count and not from.powers.is_alike_in_bulk(to.powers))
        or from.powers == to.powers)
  )
}

// Two accepted files that differ only in one product's `packs as` lines give the same answers for
// any other product.
pub fn leaves_others_alone(
  before: Definitions,
  sharer: Str,
  shares: List<definitions.Share>,
  quantity: Fraction,
  source: Unit,
  target: Unit,
  product: Str,
  day: Day?,
) -> ProofOnly<Bool> {
  claim succeeds and result

  name = units.plain_name(product)
  if name == sharer { return proof_only(true) }
  var after = copy before
  if edit after.products.get(sharer) is some(changed) { changed.shares = shares }
  (first, second) = (Catalog.of(before), Catalog.of(after)) catch _ { return proof_only(true) }
  prove every other: Text { identical(before.own(other), after.own(other)) }
  prove identical(lines_of(before, name), lines_of(after, name))
  prove identical(first.scope_named(name, day), second.scope_named(name, day))
  was: Fraction? = first.convert_units(quantity, source, target, product, day) catch _ { none }
  now: Fraction? = second.convert_units(quantity, source, target, product, day) catch _ { none }
  proof_only(was == now)
}
