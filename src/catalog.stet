// All the units of a file whose definitions agree.
import ./days { Day, Span }
import ./definitions { Definition, Definitions }
import ./exact { Powers }
import ./fraction { Fraction }
import ./history { History, has_dates, has_density_line, obeys, uses_only }
import ./kinds { kind_of }
import ./measure
import ./scope { Scope }
import ./sharing { has_line, lines_of }
import ./units { Unit }

part rules

pub type Catalog { general: Scope, products: Map<Text, History>, dated: Set<Text> }
  // There's no density but a product's own.
  claim @general.bridges.density is none

pub fn Catalog.of(definitions: Definitions) -> Catalog {
  // A general definition holds for every product, on every day.
  claim if succeeds {
    every name: Text, day: Day? {
      every definition in definitions.general { result.scope_named(name, day).holds(definition) }
    }
  }

  // A product's own or shared line holds for that product while it's in force, unless it's idle.
  claim if succeeds {
    every name: Text, day: Day? {
      obeys(result.scope_named(name, day), lines_of(definitions, name), day)
    }
  }

  // No line is used outside its dates, or for another product that doesn't share it.
  claim if succeeds {
    every name: Text, day: Day? {
      uses_only(result.scope_named(name, day), lines_of(definitions, name), day)
    }
  }

  // Every old unit keeps its kind.
  claim if succeeds {
    every name: Text, day: Day? { result.scope_named(name, day).keeps_kinds() }
  }

  // A product only has a density while a density line of its own is in force.
  claim if succeeds {
    every name: Text, day: Day? {
      result.scope_named(name, day).bridges.density is none
        or has_density_line(definitions.own(name), day)
    }
  }

  // A product's units are worked out from the general lines and its lines, and from nothing else.
  claim if succeeds {
    (Scope.general(definitions.general) returns made and identical(made, result.general))
      and (every name: Text { result.products.has(name) == definitions.products.has(name) })
      and every name, own in result.products {
        is_history_of(own, result.general, definitions, name)
      }
  }

  general = Scope.general(definitions.general)
  sharing.require_sources(definitions)
  names = sharing.sharers_last(definitions)
  var products = Map<Text, History>(), dated = Set<Text>()
  for at, name in names {
    invariant every each: Text { products.has(each) == names[..at].has(each) }
    invariant every done, own in products { is_history_of(own, general, definitions, done) }
    invariant every done, own in products {
      every day: Day? {
        history.suits(own.on(day), general, lines_of(definitions, done), day)
      }
    }

    own_history = History.of(general, sharing.all_lines(definitions, name))
    prove every day: Day? {
      every definition in definitions.general { own_history.on(day).holds(definition) }
    } by {
      scope.still_holds(general, own_history.on(day), definition)
    }

    products[name] = own_history
    if sharing.is_dated(definitions, name) { dated.add(name) }
  }

  prove every name: Text, day: Day? {
    not has_density_line(lines_of(definitions, name), day)
      or has_density_line(definitions.own(name), day)
  } by {
    sharing.shares_no_density(definitions, name, day)
  }

  Catalog { general, products, dated }
}

pub spec fn is_history_of(
  own: History,
  general: Scope,
  definitions: Definitions,
  name: Str,
) -> Bool {
  general.is_general()
    and general.keeps_kinds()
    and sharing.all_lines(definitions, name) returns _
    and History.of(general, sharing.all_lines(definitions, name)) returns made
    and identical(made, own)
}

pub spec fn Catalog.scope_named(self, name: Str, day: Day?) -> Scope {
  own = @products.get(name) else return @general
  own.on(day)
}

// A product that has no definitions of its own gets the general ones.
fn Catalog.scope_for(self, product: Str, day: Day?) -> read Scope {
  claim identical(result, @scope_named(units.plain_name(product), day))

  own = @products.get(units.plain_name(product)) else return @general
  own.on(day)
}

// Every day, in order, in spans over which none of the product's conversions changes.
pub fn Catalog.spans(self, product: Str) -> List<Span> {
  @products.get(units.plain_name(product))?.spans() else [Span {}]
}

pub type Obstacle =
  | not_a_unit(Text)
  | unknown_unit(Text)
  | needs_density
  | different_kinds
  | too_large

pub fn Obstacle.text(self) -> Text {
  match self {
    :not_a_unit(text) => "\"{text}\" isn't a unit"
    :unknown_unit(name) => "nothing defines \"{name}\""
    :needs_density => "needs the product's density"
    :different_kinds => "different kinds of unit"
    :too_large => "too large to work with"
  }
}

// Why a conversion was refused. Another day may do better, if the product has dated sections.
pub fn Catalog.reason(self, obstacle: Obstacle, product: Str, day: Day?) -> Text {
  note = if @dated.has(units.plain_name(product)) { days.note(day) } else { "" }
  "{obstacle.text()}{note}"
}

// The units are as people write them. An empty product stands for no product.
pub fn Catalog.convert(
  self,
  quantity: Fraction,
  source: Str,
  target: Str,
  product: Str,
  day: Day? = none,
) -> Fraction fails Obstacle {
  // Reading a unit asks Python, which no proof can see into. Whatever it says, the answer or the
  // refusal is that of `convert_units`, for the units that were read.
  claim before Catalog.convert_units(catalog, amount, from, to, named, on) {
    identical(catalog, self)
      and amount == quantity
      and named == product
      and on == day
      and (any Unit.read(text) returned unit { text == source and identical(unit, from) })
      and (any Unit.read(text) returned unit { text == target and identical(unit, to) })
  }

  claim if succeeds {
    last Catalog.convert_units returned converted and converted == result
  }

  claim if fails { Unit.read failed _ or Catalog.convert_units failed _ }

  @convert_units(quantity, Unit.read(source), Unit.read(target), product, day) catch e {
    fail match e {
      units.NotAUnit(bad) => Obstacle.not_a_unit(bad.text)
      scope.UnknownUnit(unknown) => Obstacle.unknown_unit(unknown.name)
      measure.Mismatch(:needs_density) => Obstacle.needs_density
      measure.Mismatch(:different_kinds) => Obstacle.different_kinds
      measure.TooLarge(_) => Obstacle.too_large
    }
  }
}

fn Catalog.convert_units(
  self,
  quantity: Fraction,
  source: Unit,
  target: Unit,
  product: Str,
  day: Day?,
) -> Fraction {
  // The result is exactly the same amount, by the product's units, density and piece size that day.
  spec own = @scope_named(units.plain_name(product), day)
  claim if succeeds { own.is_same_amount(quantity, source, result, target) }

  // Units of one kind always convert, unless they're too large, and no others do.
  claim succeeds
    == (own.can_convert(source)
      and own.can_convert(target)
      and own.kind_of_unit(source) == own.kind_of_unit(target))

  claim if own.kind_of_unit(source) is not none
      and own.kind_of_unit(source) == own.kind_of_unit(target) {
    succeeds or fails measure.TooLarge(_)
  }

  @scope_for(product, day).convert(quantity, source, target)
}
