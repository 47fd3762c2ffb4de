// Finds a product's density and its piece size, by choosing how to read its lines.
//
// A unit whose lines are of different kinds can be read by any of them. With `drum = 260 kg` beside
// `drum = 200 l`, kg/drum is a bare number by the first, and a density by the second.
part of scope

// A line's ratio, with some units read by other lines than their sources.
data Reading {
  links: List<Frozen<Link>>,  // The line, and then those others.
  measure: Measure,           // What their ratios multiply to.
  rest: Unit,                 // What's left to choose lines for.
}

// Every density line has to have a reading that's a density, and the first line's is taken. Any
// line whose two sides differ in their count, as in "dozen = 684 g", may give the size of a piece.
fn Scope.take_bridges_from(edit self, definitions: [read Definition]) {
  claim @bridges.density == old @bridges.density
    or definitions.any(definition => definition.subject is :density)

  var counted = List<Reading>()
  for definition in definitions {
    plain = @plain_reading(definition)
    if definition.subject is :density {
      reading = @find_reading(plain, dimension => dimension.is_density())
        else fail refusal_of(definition, :not_a_density)
      if @bridges.density is none {
        @bridges.density = Density.of(reading.measure)
        @density_links = reading.links
      }
    } else if plain.measure.dimension.count != 0 {
      counted.push(plain)
    }
  }

  if @find_piece(counted) is some(reading) {
    @bridges.piece = Piece.of(reading.measure)
    @piece_links = reading.links
  }
}

// Takes the first line that's a piece size by its plain reading. If there's none, it takes the
// first that has any such reading.
fn Scope.find_piece(self, counted: [Reading]) -> Reading? {
  if counted.first_where(each => each.measure.dimension.is_piece_size()) is some(plain) {
    return plain
  }

  for plain in counted {
    if @find_reading(plain, dimension => dimension.is_piece_size()) is some(found) { return found }
  }

  none
}

// Reads each unit by its source.
fn Scope.plain_reading(self, definition: Definition) -> Reading {
  {
    ratio = definition.ratio()
    links: List<Frozen<Link>> = [Frozen.of(Link { definition, power: 1 })]
    Reading { links, measure: @measure_known(ratio), rest: ratio.unit }
  } catch _ {
    fail refusal_of(definition, :too_large)
  }
}

// Looks for a reading of the wanted kind. A source only leads to lower ranks, and a reading takes
// just one other line for each unit, so this ends even if the lines form circles.
fn Scope.find_reading(self, take plain: Reading, is_wanted: fn(Dimension) -> Bool) -> Reading? {
  var due = Deque<Reading>(), seen = Set<Text>()
  due.push_back(plain)
  while due.pop_front() is some(reading) {
    if is_wanted(reading.measure.dimension) { return reading }
    by_source = @link_for_highest_rank(reading.rest) else continue
    for at, link in [by_source] + @other_links(by_source, reading) {
      next = @read_on(reading, link, is_source: at == 0) catch measure.TooLarge(_) { continue }
      if seen.add(next.rest.text()) { due.push_back(next) }
    }
  }

  none
}

// The product's other lines that can take this source's place.
fn Scope.other_links(self, by_source: Link, reading: Reading) -> List<Link> {
  subject = by_source.definition.subject
  :unit(name) = subject else panic("a source defines a unit")
  derived = @derived.get(name) else return []
  if reading.links[1..].any(link => link.definition.subject == subject) { return [] }
  derived.others.map(definition => Link { definition, power: by_source.power })
}

fn Scope.read_on(self, reading: Reading, link: Link, is_source: Bool) -> Reading {
  ratio = link.definition.ratio()
  rest = reading.rest.times(ratio.unit, link.power)

  // A source's ratio measures 1, and a loop adds the sources that it needs.
  if is_source { return Reading { ..reading, rest } }
  Reading {
    links: reading.links + [Frozen.of(link)],
    measure: reading.measure.times(@measure_known(ratio), link.power),
    rest,
  }
}
