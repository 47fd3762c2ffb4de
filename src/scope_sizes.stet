// Derives the size of each unit from the base units.
part of scope

table Base | dimension: Dimension {
  kilogram | Dimension { weight: 1 }
  metre    | Dimension { length: 1 }
  each     | Dimension { count: 1 }
  second   | Dimension { time: 1 }
}

fn litre() -> Definition {
  Definition {
    line: none,
    text: "1000 litre = metre^3",
    subject: :unit("litre"),
    left: Amount { number: Fraction.whole(1000), unit: Unit.named("litre") },
    right: Amount.one(Unit.named(Base.metre.name, 3)),
  }
}

// A unit's `source` only names base units, and units of a lower rank. Its `others` are the rest of
// the lines that define it.
data Derived { measure: Measure, source: Definition, rank: Int, others: List<Definition> = [] }

// Gives a size to each unit that can be reached from the base units.
fn Scope.derive(edit self, definitions: [read Definition]) {
  var due = Deque<Int>(), waiting_for = Map<Text, List<Int>>()
  for index in 0..definitions.size { due.push_back(index) }
  while due.pop_front() is some(index) {
    source = definitions[index]
    :unit(name) = source.subject else continue
    if @knows(name) {
      if edit @derived.get(name) is some(derived) { derived.others.push(source) }
      continue
    }

    if @first_unknown(source.right.unit) is some(missing) {
      waiting_for.get_or_insert(missing, []).push(index)
      continue
    }

    measure = @size_by(source)
    @derived[name] = Derived { measure, source, rank: @inherited.size + @derived.size }
    for waiting in waiting_for.swap_remove(name) else [] { due.push_back(waiting) }
  }
}

// The size that a definition gives the unit on its left.
fn Scope.size_by(self, definition: Definition) -> Measure {
  @measure_known(definition.right).times(Measure.of(definition.left.number), -1) catch _ {
    fail refusal_of(definition, :too_large)
  }
}

// The source of the unit's last derived name, raised to the power that cancels that name.
fn Scope.link_for_highest_rank(self, unit: Unit) -> Link? {
  var link: Link? = none, highest = -1
  for name, power in unit.powers {
    if @find(name) is some(derived) and derived.rank > highest {
      highest = derived.rank
      link = Link { definition: derived.source, power }
    }
  }

  link
}
