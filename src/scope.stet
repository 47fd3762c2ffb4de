// Works out the general units or one product's, and refuses definitions that don't agree.
//
// The first usable definition of a unit gives its size. Then every definition is checked against
// those sizes, so a unit may be defined any number of times, in any order. Only a product's
// definitions can give a unit sizes of different kinds, so they're taken in an order of our own.
import ./chain { Chain, Contradiction, Link }
import ./definitions { Definition }
import ./exact { Exact, Powers }
import ./fraction { Fraction }
import ./kinds { kind_of }
import ./measure { Bridged, Bridges, Density, Dimension, Measure, Piece }
import ./refusal { Reason, Refusal }
import ./units { Amount, Unit }

part scope_sizes, scope_bridges, scope_conversions, scope_refusals, scope_terms, scope_lemmas

// The units that apply to one product, or else to all of them.
pub type Scope {
  inherited: Frozen<Map<Text, Derived>> = Frozen.of(Map()),
  derived: Map<Text, Derived> = Map(),
  pub readonly bridges: Bridges = Bridges {},

  // The lines whose ratios multiply to each bridge.
  piece_links: List<Frozen<Link>> = [],
  density_links: List<Frozen<Link>> = [],

  // The product's lines that it was worked out from. It depends on no others.
  pub readonly made_from: ProofOnly<List<Definition>> = proof_only([]),
}
  // A product never gives a general unit another size.
  claim every name, _ in @derived { not @inherited.has(name) }

pub fn Scope.general(definitions: [Definition]) -> Scope {
  claim if succeeds { result.made_from.is_empty() }
  claim if succeeds { result.is_general() and result.keeps_kinds() }
  claim if succeeds {
    every definition in definitions { result.holds(definition) }
  }

  var scope = Scope {}
  all = [litre()] + definitions
  scope.derive(all.map(definition => definition))
  scope.require_all_known(all)

  // Any line could have been the first, so each is held to the same limits.
  for definition in all { _ = scope.size_by(definition) }
  for definition in all { scope.verify(definition) }
  scope.verify_kinds()
  spec verified = scope
  general = Scope { inherited: Frozen.of(scope.derived) }
  prove every definition in definitions { general.holds(definition) } by {
    still_holds(verified, general, definition)
  }

  general
}

// Adds one product's definitions to the general ones, which they have to agree with.
pub fn Scope.for_product(general: Scope, definitions: [Definition]) -> Scope {
  proved require general.is_general()
  claim if succeeds {
    result.extends(general) and identical(result.made_from, definitions)
  }

  claim if succeeds and general.keeps_kinds() { result.keeps_kinds() }
  claim if succeeds {
    every definition in definitions { result.holds(definition) }
  }

  // A density is never inferred, as from a drum's weight and its volume.
  claim if succeeds and result.bridges.density is not none {
    definitions.any(definition => definition.subject is :density)
  }

  // The verdict and the sizes come from the lines in the order of their text, so their places in
  // the file can't matter. A fault is explained in the file's order, which is easier to follow.
  as_written: List<read Definition> = definitions.map(definition => definition)
  by_text = as_written.sorted_by(definition => definition.text[..])
  Scope.in_order(general, definitions, by_text) catch e {
    _ = Scope.in_order(general, definitions, as_written)
    fail e
  }
}

// `ordered` borrows the same definitions, in the order in which they may give a size or a bridge.
fn Scope.in_order(general: Scope, definitions: [Definition], ordered: [read Definition]) -> Scope {
  var scope = Scope { inherited: general.inherited, made_from: proof_only(definitions) }
  scope.derive(ordered)
  scope.require_all_known(definitions)
  scope.take_bridges_from(ordered)
  for definition in definitions { scope.verify(definition) }
  scope.verify_kinds()
  scope
}

fn Scope.verify(self, definition: Definition) {
  claim if succeeds { @holds(definition) }

  is_true = @converts_as(definition) catch _ { fail refusal_of(definition, :too_large) }
  if not is_true {
    fail @objection_to(definition) catch _ { refusal_of(definition, :too_large) }
  }
}

// Going in the order of derivation blames the unit that's at fault, and not one that rests on it.
fn Scope.verify_kinds(self) {
  claim if succeeds {
    every name, _ in @derived { @keeps_kind(name) }
  }

  one = Fraction.whole(1)
  for name, derived in @derived {
    kind = kind_of(name) else continue
    _ = @bridges.convert(one, derived.measure, Measure.of(one, kind.dimension)) catch e {
      reason: Reason = if e is measure.TooLarge(_) { :too_large } else { :wrong_kind(name, kind) }
      fail refusal_of(derived.source, reason)
    }
  }
}

// Converts the left side as a command would, and says whether that gives the right side.
fn Scope.converts_as(self, definition: Definition) -> Bool {
  claim if succeeds and result { @holds(definition) }

  Definition { left, right, .. } = definition
  converted = @convert(left.number, left.unit, right.unit) catch e {
    match e {
      measure.Mismatch(_) => return false
      measure.TooLarge(too_large) => fail too_large
      UnknownUnit(_) => panic("its units are known")
    }
  }

  converted == right.number
}
