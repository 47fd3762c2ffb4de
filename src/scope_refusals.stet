// Explains why definitions are refused, with the chain of lines that shows it.
part of scope

fn refusal_of(definition: Definition, reason: Reason) -> Refusal { Refusal { definition, reason } }

// ## Units that have no size

// A unit that's still unknown has no definition, or else rests on a circle of them.
fn Scope.require_all_known(self, definitions: [Definition]) {
  var stuck = Map<Text, Stuck>()
  for definition in definitions {
    if definition.subject is :unit(name) and not @knows(name) and not stuck.has(name) {
      needs = @first_unknown(definition.right.unit) else panic("it would have been derived")
      stuck[name] = Stuck { definition, needs }
    }
  }

  for definition in definitions {
    for name in definition.right.unit.powers.keys() + definition.left.unit.powers.keys() {
      if not @knows(name) and not stuck.has(name) { fail refusal_of(definition, :undefined(name)) }
    }
  }

  if not stuck.is_empty() { fail circle_in(stuck) }
}

// A unit's first definition, and an unknown unit that it needs.
data Stuck { definition: Definition, needs: Text }

// Each unit here needs another, so following them has to go round a circle.
fn circle_in(stuck: Map<Text, Stuck>) -> Refusal {
  var path = Map<Text, Stuck>(), name = stuck.keys()[0]
  while not path.has(name) {
    next = stuck.get(name) else panic("every unknown unit has a definition")
    path[name] = next
    name = next.needs
  }

  start = path.keys().find(name) else panic("it came up again")
  circle = path.values().split_off(start)
  closing = circle[circle.size - 1].definition
  refusal_of(closing, follow_circle(name, circle) catch _ { :too_large })
}

fn follow_circle(start: Str, circle: [Stuck]) -> Reason {
  var links = List<Link>(), power: measure.Power = 1
  for stuck in circle {
    links.push(Link { definition: stuck.definition, power })
    power = measure.add_powers(0, stuck.definition.right.unit.power_of(stuck.needs), power)
  }

  chain = Chain.through(Unit.named(start), links)
  if Contradiction.of(chain) is some(contradiction) {
    :contradiction(contradiction)
  } else {
    :circular(chain)
  }
}

// ## Lines that don't hold

// Says what's wrong, given a definition whose two sides aren't equal.
fn Scope.objection_to(self, definition: Definition) -> Refusal {
  bridged = @bridges.cross(@measure_known(definition.ratio()))
  gap = bridged.measure
  links = merged(@links_to_base_units([Link { definition, power: 1 }] + @links_across(bridged)))

  // A definition that a bridge was read by may cancel out, and then the fault is in the rest.
  blamed = links[0].definition
  if gap.dimension == Dimension {} {
    contradiction = Contradiction.of(Chain.through(blamed.left.unit, links))
      else panic("the links multiply to the gap")
    return refusal_of(blamed, :contradiction(contradiction))
  }

  left = @bridges.cross(@measure_known(blamed.left)).measure
  chain = Chain.through(in_base_units(left.dimension), links)
  if gap.dimension.differs_by_density(Dimension {}) {
    refusal_of(blamed, :needs_density(chain))
  } else {
    refusal_of(blamed, :different_kinds(chain))
  }
}

fn in_base_units(dimension: Dimension) -> Unit {
  Unit.named(Base.kilogram.name, dimension.weight)
    .times(Unit.named(Base.metre.name), dimension.length)
    .times(Unit.named(Base.each.name), dimension.count)
    .times(Unit.named(Base.second.name), dimension.time)
}

// The definitions of the bridges that were crossed.
fn Scope.links_across(self, bridged: Bridged) -> List<Link> {
  raised(@piece_links, bridged.piece_power) + raised(@density_links, bridged.density_power)
}

fn raised(links: [Frozen<Link>], power: measure.Power) -> List<Link> {
  links.map(link => Link {
    definition: link.definition,
    power: measure.add_powers(0, link.power, power),
  })
}

// Leaves one link for each line, and none for a line that cancels out.
fn merged(links: [Link]) -> List<Link> {
  var by_line = Map<Int?, Link>()
  for link in links {
    edit total = by_line.get_or_insert(link.definition.line, Link { ..link, power: 0 })
    total.power = measure.add_powers(total.power, link.power, 1)
  }

  by_line.values().filter(link => link.power != 0)
}

// Adds the definitions that cancel each derived unit of these links. Taking the highest rank first
// lets the two sides meet as early as they can, so the chain has no definition that it doesn't
// need.
fn Scope.links_to_base_units(self, take links: List<Link>) -> List<Link> {
  var rest = Unit.one()
  for link in links { rest = rest.times(link.definition.ratio().unit, link.power) }
  while @link_for_highest_rank(rest) is some(link) {
    rest = rest.times(link.definition.ratio().unit, link.power)
    links.push(link)
  }

  links
}
