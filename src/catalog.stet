// All the units of a file whose definitions agree.
import ./definitions { Definition, Definitions }
import ./exact { Powers }
import ./fraction { Fraction }
import ./kinds { kind_of }
import ./measure
import ./scope { Scope }
import ./units { Unit }

part rules

pub type Catalog { general: Scope, products: Map<Text, Scope> }
  // There's no density but a product's own.
  claim @general.bridges.density is none

pub fn Catalog.of(definitions: Definitions) -> Catalog {
  // Every definition holds: a general one for every product, and a product's for that product.
  claim if succeeds {
    every name: Text {
      (every definition in definitions.general { result.scope_named(name).holds(definition) })
        and every definition in definitions.own(name) { result.scope_named(name).holds(definition) }
    }
  }

  // Every old unit keeps its kind.
  claim if succeeds {
    every name: Text { result.scope_named(name).keeps_kinds() }
  }

  // A product only has a density if its own section has a density line.
  claim if succeeds {
    every name: Text {
      result.scope_named(name).bridges.density is none
        or definitions.own(name).any(definition => definition.subject is :density)
    }
  }

  general = Scope.general(definitions.general)
  var products = Map<Text, Scope>()
  for name, own in definitions.products {
    for_product = Scope.for_product(general, own)
    prove every definition in definitions.general { for_product.holds(definition) } by {
      scope.still_holds(general, for_product, definition)
    }

    products[name] = for_product
  }

  Catalog { general, products }
}

pub spec fn Catalog.scope_named(self, name: Str) -> Scope { @products.get(name) else @general }

// A product that has no definitions of its own gets the general ones.
fn Catalog.scope_for(self, product: Str) -> read Scope {
  claim identical(result, @scope_named(units.plain_name(product)))

  @products.get(units.plain_name(product)) else @general
}

pub type Obstacle =
  | not_a_unit(Text)
  | unknown_unit(Text)
  | needs_density
  | different_kinds
  | too_large

pub fn Obstacle.text(self) -> Text {
  match self {
    :not_a_unit(text) => "\"{text}\" isn't a unit"
    :unknown_unit(name) => "nothing defines \"{name}\""
    :needs_density => "needs the product's density"
    :different_kinds => "different kinds of unit"
    :too_large => "too large to work with"
  }
}

// The units are as people write them. An empty product stands for no product.
pub fn Catalog.convert(self, quantity: Fraction, source: Str, target: Str, product: Str) -> Fraction
    fails Obstacle {
  // Reading a unit asks Python, which no proof can see into. Whatever it says, the answer or the
  // refusal is that of `convert_units`, for the units that were read.
  claim before Catalog.convert_units(catalog, amount, from, to, named) {
    identical(catalog, self)
      and amount == quantity
      and named == product
      and (any Unit.read(text) returned unit { text == source and identical(unit, from) })
      and (any Unit.read(text) returned unit { text == target and identical(unit, to) })
  }

  claim if succeeds {
    last Catalog.convert_units returned converted and converted == result
  }

  claim if fails { Unit.read failed _ or Catalog.convert_units failed _ }

  @convert_units(quantity, Unit.read(source), Unit.read(target), product) catch e {
    fail match e {
      units.NotAUnit(bad) => Obstacle.not_a_unit(bad.text)
      scope.UnknownUnit(unknown) => Obstacle.unknown_unit(unknown.name)
      measure.Mismatch(:needs_density) => Obstacle.needs_density
      measure.Mismatch(:different_kinds) => Obstacle.different_kinds
      measure.TooLarge(_) => Obstacle.too_large
    }
  }
}

fn Catalog.convert_units(
  self,
  quantity: Fraction,
  source: Unit,
  target: Unit,
  product: Str,
) -> Fraction {
  // The result is exactly the same amount, by the named product's units, density and piece size.
  spec own = @scope_named(units.plain_name(product))
  claim if succeeds { own.is_same_amount(quantity, source, result, target) }

  // Units of one kind always convert, unless they're too large, and no others do.
  claim succeeds
    == (own.can_convert(source)
      and own.can_convert(target)
      and own.kind_of_unit(source) == own.kind_of_unit(target))

  claim if own.kind_of_unit(source) is not none
      and own.kind_of_unit(source) == own.kind_of_unit(target) {
    succeeds or fails measure.TooLarge(_)
  }

  @scope_for(product).convert(quantity, source, target)
}
