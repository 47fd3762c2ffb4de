// Derives the size of each unit from the base units, and refuses definitions that don't agree.
//
// The first usable definition of a unit gives its size. Then every definition is checked against
// those sizes, so a unit may be defined any number of times, in any order. Only a product's
// definitions can give a unit sizes of different kinds, so they're taken in an order of our own.
import ./chain { Chain, Contradiction, Link }
import ./definitions { Definition }
import ./exact { Exact, Powers }
import ./fraction { Fraction }
import ./kinds { kind_of }
import ./measure { Bridged, Bridges, Density, Dimension, Measure, Piece }
import ./refusal { Reason, Refusal }
import ./units { Amount, Unit }

part scope_readings, scope_terms, scope_lemmas

table Base | dimension: Dimension {
  kilogram | Dimension { weight: 1 }
  metre    | Dimension { length: 1 }
  each     | Dimension { count: 1 }
  second   | Dimension { time: 1 }
}

fn in_base_units(dimension: Dimension) -> Unit {
  Unit.named(Base.kilogram.name, dimension.weight)
    .times(Unit.named(Base.metre.name), dimension.length)
    .times(Unit.named(Base.each.name), dimension.count)
    .times(Unit.named(Base.second.name), dimension.time)
}

fn litre() -> Definition {
  Definition {
    line: none,
    text: "1000 litre = metre^3",
    subject: :unit("litre"),
    left: Amount { number: Fraction.whole(1000), unit: Unit.named("litre") },
    right: Amount.one(Unit.named(Base.metre.name, 3)),
  }
}

// A unit's `source` only names base units, and units of a lower rank. Its `others` are the rest of
// the lines that define it.
data Derived { measure: Measure, source: Definition, rank: Int, others: List<Definition> = [] }

// The units that apply to one product, or else to all of them.
pub type Scope {
  inherited: Frozen<Map<Text, Derived>> = Frozen.of(Map()),
  derived: Map<Text, Derived> = Map(),
  pub readonly bridges: Bridges = Bridges {},

  // The lines whose ratios multiply to each bridge.
  piece_links: List<Frozen<Link>> = [],
  density_links: List<Frozen<Link>> = [],

  // The product's lines that it was worked out from. It depends on no others.
  pub readonly made_from: ProofOnly<List<Definition>> = proof_only([]),
}
  // A product never gives a general unit another size.
  claim every name, _ in @derived { not @inherited.has(name) }

pub data UnknownUnit { name: Text }

pub fn Scope.general(definitions: [Definition]) -> Scope {
  claim if succeeds { result.made_from.is_empty() }
  claim if succeeds { result.is_general() and result.keeps_kinds() }
  claim if succeeds {
    every definition in definitions { result.holds(definition) }
  }

  var scope = Scope {}
  all = [litre()] + definitions
  scope.derive(all, as_written(all))
  scope.require_all_known(all)

  // Any line could have been the first, so each is held to the same limits.
  for definition in all { _ = scope.size_by(definition) }
  for definition in all { scope.verify(definition) }
  scope.verify_kinds()
  spec verified = scope
  general = Scope { inherited: Frozen.of(scope.derived) }
  prove every definition in definitions { general.holds(definition) } by {
    still_holds(verified, general, definition)
  }

  general
}

// Adds one product's definitions to the general ones, which they have to agree with.
pub fn Scope.for_product(general: Scope, definitions: [Definition]) -> Scope {
  proved require general.is_general()
  claim if succeeds {
    result.extends(general) and identical(result.made_from, definitions)
  }

  claim if succeeds and general.keeps_kinds() { result.keeps_kinds() }
  claim if succeeds {
    every definition in definitions { result.holds(definition) }
  }

  // A density is never inferred, as from a drum's weight and its volume.
  claim if succeeds and result.bridges.density is not none {
    definitions.any(definition => definition.subject is :density)
  }

  // The verdict and the sizes come from the lines in the order of their text, so their places in
  // the file can't matter. A fault is explained in the file's order, which is easier to follow.
  written = as_written(definitions)
  Scope.in_order(general, definitions, written.sorted_by(at => definitions[at].text[..])) catch e {
    _ = Scope.in_order(general, definitions, written)
    fail e
  }
}

fn as_written(definitions: [Definition]) -> List<Int> { List.filled_by(definitions.size, at => at) }

// `order` has the position of each definition.
fn Scope.in_order(general: Scope, definitions: [Definition], order: [Int]) -> Scope {
  proved require general.is_general()
  claim if succeeds {
    result.extends(general) and identical(result.made_from, definitions)
  }

  claim if succeeds and general.keeps_kinds() { result.keeps_kinds() }
  claim if succeeds {
    every definition in definitions { result.holds(definition) }
  }

  claim if succeeds and result.bridges.density is not none {
    definitions.any(definition => definition.subject is :density)
  }

  var scope = Scope { inherited: general.inherited, made_from: proof_only(definitions) }
  scope.derive(definitions, order)
  scope.require_all_known(definitions)
  scope.take_bridges_from(definitions, order)
  for definition in definitions { scope.verify(definition) }
  scope.verify_kinds()
  scope
}

// The first density line gives the density. The first definition that has a count on just one side,
// as in "dozen = 684 g", gives the size of a piece.
fn Scope.take_bridges_from(edit self, definitions: [Definition], order: [Int]) {
  claim @bridges.density == old @bridges.density
    or definitions.any(definition => definition.subject is :density)

  var counted = List<Reading>()
  for at in order {
    definition = definitions[at]
    plain = @plain_reading(definition)
    if definition.subject is :density {
      reading = @find_reading(plain, dimension => dimension.is_density())
        else fail refusal_of(definition, :not_a_density)
      if @bridges.density is none {
        @bridges.density = Density.of(reading.measure)
        @density_links = reading.links
      }
    } else if plain.measure.dimension.count != 0 {
      counted.push(plain)
    }
  }

  if @find_piece(counted) is some(reading) {
    @bridges.piece = Piece.of(reading.measure)
    @piece_links = reading.links
  }
}

fn Scope.find_piece(self, counted: [Reading]) -> Reading? {
  if counted.first_where(each => each.measure.dimension.is_piece_size()) is some(plain) {
    return plain
  }

  for plain in counted {
    if @find_reading(plain, dimension => dimension.is_piece_size()) is some(found) { return found }
  }

  none
}

pub fn Scope.convert(self, quantity: Fraction, source: Unit, target: Unit) -> Fraction {
  claim if succeeds { @is_same_amount(quantity, source, result, target) }

  // Whether it converts doesn't depend on the direction, or on the quantity.
  claim succeeds
    == (@can_convert(source)
      and @can_convert(target)
      and @kind_of_unit(source) == @kind_of_unit(target))

  // Known units of one kind are only refused for their size.
  claim if @kind_of_unit(source) is not none and @kind_of_unit(source) == @kind_of_unit(target) {
    succeeds or fails measure.TooLarge(_)
  }

  (from, to) = (@measure(source), @measure(target))
  converted = @bridges.convert(quantity, from, to)
  proof @bridges.replace_units(
    from.value(),
    @value_of(source) else Exact {},
    quantity.value(),
    to.value(),
    @value_of(target) else Exact {},
    converted.value(),
  )
  converted
}

fn Scope.find(self, name: Str) -> read Derived? { @derived.get(name) else @inherited.get(name) }

pub fn Scope.knows(self, name: Str) -> Bool {
  Base.from_name(name) is not none or @find(name) is not none
}

pub fn Scope.knows_units_of(self, definition: Definition) -> Bool {
  claim result or @lacks_unit_of(definition)

  @first_unknown(definition.left.unit) is none and @first_unknown(definition.right.unit) is none
}

fn Scope.first_unknown(self, unit: Unit) -> Text? {
  for name, _ in unit.powers {
    if not @knows(name) { return name }
  }

  none
}

fn Scope.measure_name(self, name: Str) -> Measure {
  claim if succeeds { @value_of_name(name) == result.value() } else { @value_of_name(name) is none }

  if Base.from_name(name) is some(base) { return Measure.of(Fraction.whole(1), base.dimension) }
  derived = @find(name) else fail UnknownUnit { name }
  derived.measure
}

fn Scope.measure(self, unit: Unit) -> Measure {
  claim if succeeds {
    @value_of(unit) is some(value) and result.value().equals(value)
  }

  claim if fails UnknownUnit(_) { @value_of(unit) is none }

  var product = Measure.of(Fraction.whole(1))
  spec factors = unit.powers.entry_list()
  for at in 0..unit.powers.size {
    invariant @value_of_factors(factors[..at]) is some(value) and product.value().equals(value)

    spec done = @value_of_factors(factors[..at]) else Exact {}
    spec before = product.size.value()
    (factor, power) = (@measure_name(unit.powers.key_at(at)), unit.powers.value_at(at))
    product = product.times(factor, power)
    proof exact.replace_factor(
      product.size.value(),
      before,
      done.size,
      factor.size.value().power(power),
    )
  }

  product
}

// Measures an amount whose units are all known.
fn Scope.measure_known(self, amount: Amount) -> Measure {
  unit = @measure(amount.unit) catch UnknownUnit(_) { panic("its units are known") }
  unit.times(Measure.of(amount.number), 1)
}

fn refusal_of(definition: Definition, reason: Reason) -> Refusal { Refusal { definition, reason } }

// Gives a size to each unit that can be reached from the base units.
fn Scope.derive(edit self, definitions: [Definition], order: [Int]) {
  var due = Deque<Int>(), waiting_for = Map<Text, List<Int>>()
  for index in order { due.push_back(index) }
  while due.pop_front() is some(index) {
    source = definitions[index]
    :unit(name) = source.subject else continue
    if @knows(name) {
      if edit @derived.get(name) is some(derived) { derived.others.push(source) }
      continue
    }

    if @first_unknown(source.right.unit) is some(missing) {
      waiting_for.get_or_insert(missing, []).push(index)
      continue
    }

    measure = @size_by(source)
    @derived[name] = Derived { measure, source, rank: @inherited.size + @derived.size }
    for waiting in waiting_for.swap_remove(name) else [] { due.push_back(waiting) }
  }
}

// The size that a definition gives the unit on its left.
fn Scope.size_by(self, definition: Definition) -> Measure {
  @measure_known(definition.right).times(Measure.of(definition.left.number), -1) catch _ {
    fail refusal_of(definition, :too_large)
  }
}

// A unit that's still unknown has no definition, or else rests on a circle of them.
fn Scope.require_all_known(self, definitions: [Definition]) {
  var stuck = Map<Text, Stuck>()
  for definition in definitions {
    if definition.subject is :unit(name) and not @knows(name) and not stuck.has(name) {
      needs = @first_unknown(definition.right.unit) else panic("it would have been derived")
      stuck[name] = Stuck { definition, needs }
    }
  }

  for definition in definitions {
    for name in definition.right.unit.powers.keys() + definition.left.unit.powers.keys() {
      if not @knows(name) and not stuck.has(name) { fail refusal_of(definition, :undefined(name)) }
    }
  }

  if not stuck.is_empty() { fail circle_in(stuck) }
}

// A unit's first definition, and an unknown unit that it needs.
data Stuck { definition: Definition, needs: Text }

// Each unit here needs another, so following them has to go round a circle.
fn circle_in(stuck: Map<Text, Stuck>) -> Refusal {
  var path = Map<Text, Stuck>(), name = stuck.keys()[0]
  while not path.has(name) {
    next = stuck.get(name) else panic("every unknown unit has a definition")
    path[name] = next
    name = next.needs
  }

  start = path.keys().find(name) else panic("it came up again")
  circle = path.values().split_off(start)
  closing = circle[circle.size - 1].definition
  refusal_of(closing, follow_circle(name, circle) catch _ { :too_large })
}

fn follow_circle(start: Str, circle: [Stuck]) -> Reason {
  var links = List<Link>(), power: measure.Power = 1
  for stuck in circle {
    links.push(Link { definition: stuck.definition, power })
    power = measure.add_powers(0, stuck.definition.right.unit.power_of(stuck.needs), power)
  }

  chain = Chain.through(Unit.named(start), links)
  if Contradiction.of(chain) is some(contradiction) {
    :contradiction(contradiction)
  } else {
    :circular(chain)
  }
}

fn Scope.verify(self, definition: Definition) {
  claim if succeeds { @holds(definition) }

  is_true = @converts_as(definition) catch _ { fail refusal_of(definition, :too_large) }
  if not is_true {
    fail @objection_to(definition) catch _ { refusal_of(definition, :too_large) }
  }
}

// Going in the order of derivation blames the unit that's at fault, and not one that rests on it.
fn Scope.verify_kinds(self) {
  claim if succeeds {
    every name, _ in @derived { @keeps_kind(name) }
  }

  one = Fraction.whole(1)
  for name, derived in @derived {
    kind = kind_of(name) else continue
    _ = @bridges.convert(one, derived.measure, Measure.of(one, kind.dimension)) catch e {
      reason: Reason = if e is measure.TooLarge(_) { :too_large } else { :wrong_kind(name, kind) }
      fail refusal_of(derived.source, reason)
    }
  }
}

// Converts the left side as a command would, and says whether that gives the right side.
fn Scope.converts_as(self, definition: Definition) -> Bool {
  claim if succeeds and result { @holds(definition) }

  Definition { left, right, .. } = definition
  converted = @convert(left.number, left.unit, right.unit) catch e {
    match e {
      measure.Mismatch(_) => return false
      measure.TooLarge(too_large) => fail too_large
      UnknownUnit(_) => panic("its units are known")
    }
  }

  converted == right.number
}

// Says what's wrong, given a definition whose two sides aren't equal.
fn Scope.objection_to(self, definition: Definition) -> Refusal {
  bridged = @bridges.cross(@measure_known(definition.ratio()))
  gap = bridged.measure
  links = merged(@links_to_base_units([Link { definition, power: 1 }] + @links_across(bridged)))

  // A definition that a bridge was read by may cancel out, and then the fault is in the rest.
  blamed = links[0].definition
  if gap.dimension == Dimension {} {
    contradiction = Contradiction.of(Chain.through(blamed.left.unit, links))
      else panic("the links multiply to the gap")
    return refusal_of(blamed, :contradiction(contradiction))
  }

  left = @bridges.cross(@measure_known(blamed.left)).measure
  chain = Chain.through(in_base_units(left.dimension), links)
  if gap.dimension.differs_by_density(Dimension {}) {
    refusal_of(blamed, :needs_density(chain))
  } else {
    refusal_of(blamed, :different_kinds(chain))
  }
}

// The definitions of the bridges that were crossed.
fn Scope.links_across(self, bridged: Bridged) -> List<Link> {
  raised(@piece_links, bridged.piece_power) + raised(@density_links, bridged.density_power)
}

fn raised(links: [Frozen<Link>], power: measure.Power) -> List<Link> {
  links.map(link => Link {
    definition: link.definition,
    power: measure.add_powers(0, link.power, power),
  })
}

// Leaves one link for each line, and none for a line that cancels out.
fn merged(links: [Link]) -> List<Link> {
  var by_line = Map<Int?, Link>()
  for link in links {
    edit total = by_line.get_or_insert(link.definition.line, Link { ..link, power: 0 })
    total.power = measure.add_powers(total.power, link.power, 1)
  }

  by_line.values().filter(link => link.power != 0)
}

// Adds the definitions that cancel each derived unit of these links. Taking the highest rank first
// lets the two sides meet as early as they can, so the chain has no definition that it doesn't
// need.
fn Scope.links_to_base_units(self, take links: List<Link>) -> List<Link> {
  var rest = Unit.one()
  for link in links { rest = rest.times(link.definition.ratio().unit, link.power) }
  while @link_for_highest_rank(rest) is some(link) {
    rest = rest.times(link.definition.ratio().unit, link.power)
    links.push(link)
  }

  links
}

fn Scope.link_for_highest_rank(self, unit: Unit) -> Link? {
  var link: Link? = none, highest = -1
  for name, power in unit.powers {
    if @find(name) is some(derived) and derived.rank > highest {
      highest = derived.rank
      link = Link { definition: derived.source, power }
    }
  }

  link
}
