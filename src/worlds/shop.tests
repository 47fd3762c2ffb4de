// A made-up shop has general units and two products. The products' packs have the same names and
// different sizes, and each product may lack a density, a piece size or both.
import random
import ../catalog { Catalog, Obstacle }
import ../fraction { Fraction }
import ../helpers { catalog_of, number }
import ./common { Small, expect_proves_contradiction, reason_for, two_to }

pub table Word | text: Str {
  kilogram     | "kg"
  volume       | "vol"
  each         | "ea"
  general      | "g1"
  other        | "g2"
  pack         | "case"
  big_pack     | "pallet"
}

pub type Section = general | oil | flour
pub type Step = Int where -1 <= it <= 1

// 2^log_size kg^weight (m^3)^volume ea^count.
data Vector { log_size: Int = 0, weight: Int = 0, volume: Int = 0, count: Int = 0 }
data Drawn { log_size: Small, weight: Step, volume: Step, count: Step }
type PieceSize = weighs(Small) | fills(Small)
data Goods { log_density: Small?, piece: PieceSize?, pack: Drawn, big_pack: Drawn }
data Shop { general: Drawn, other: Drawn, oil: Goods, flour: Goods }

// Defines `name` by another unit, and goes through the density and the piece if there are any.
data Entry { section: Section, name: Word, by: Word, power: Small, densities: Step, pieces: Step }

fn Vector.plus(self, other: Vector, times: Int) -> Vector {
  Vector {
    log_size: @log_size + times * other.log_size,
    weight: @weight + times * other.weight,
    volume: @volume + times * other.volume,
    count: @count + times * other.count,
  }
}

fn Drawn.vector(self) -> Vector {
  Vector { log_size: @log_size, weight: @weight, volume: @volume, count: @count }
}

fn Shop.goods(self, section: Section) -> Goods? {
  match section {
    :general => none
    :oil => @oil
    :flour => @flour
  }
}

fn Shop.truth(self, section: Section, word: Word) -> Vector? {
  match word {
    :kilogram => Vector { weight: 1 }
    :volume => Vector { volume: 1 }
    :each => Vector { count: 1 }
    :general => @general.vector()
    :other => @other.vector()
    :pack => @goods(section)?.pack.vector()
    :big_pack => @goods(section)?.big_pack.vector()
  }
}

fn Shop.density(self, section: Section) -> Vector? {
  Vector { log_size: try @goods(section)?.log_density, weight: 1, volume: -1 }
}

fn Shop.piece(self, section: Section) -> Vector? {
  match try @goods(section)?.piece {
    :weighs(log_size) => Vector { log_size, weight: 1, count: -1 }
    :fills(log_size) => Vector { log_size, volume: 1, count: -1 }
  }
}

// The right answer for a conversion of 1.
fn Shop.factor(self, section: Section, source: Word, target: Word) -> Fraction fails Obstacle {
  from = @truth(section, source) else fail Obstacle.unknown_unit(source.text)
  to = @truth(section, target) else fail Obstacle.unknown_unit(target.text)
  var gap = from.plus(to, -1)
  if @piece(section) is some(piece) { gap = gap.plus(piece, gap.count) }
  if @density(section) is some(density) { gap = gap.plus(density, -gap.weight) }
  if gap.count != 0 or gap.weight + gap.volume != 0 { fail Obstacle.different_kinds }
  if gap.weight != 0 { fail Obstacle.needs_density }
  number(two_to(gap.log_size))
}

// Writes a definition that's true in its section, but for a factor of `error`. A general definition
// can't name a pack, so it gets a general unit in its place.
fn Shop.write(self, entry: Entry, error: Vector = Vector {}) -> Text {
  section = entry.section
  name = if @truth(section, entry.name) is none { Word.general } else { entry.name }
  by = if @truth(section, entry.by) is none { Word.other } else { entry.by }
  rest = error
    .plus(@truth(section, name) else panic("it's known"), 1)
    .plus(@truth(section, by) else panic("it's known"), -entry.power)
    .plus(@density(section) else Vector {}, entry.densities)
    .plus(@piece(section) else Vector {}, entry.pieces)
  unit = "{by.text}^{entry.power}*kg^{rest.weight}*m^{3 * rest.volume}*ea^{rest.count}"
  "{name.text} = {two_to(rest.log_size)} {unit}"
}

// True definitions that reach every unit, and these others. Each section is in a random order.
fn Shop.file(self, entries: [Entry], extra: (Section, Text)?, seed: u64) -> Text {
  var rng = random.new(seed), file = ""
  for section in Section.all {
    var lines = entries.filter(entry => entry.section == section).map(entry => @write(entry))
    if extra is some((place, line)) and place == section { lines.push(line) }
    own: List<Word> = if section is :general {
      [:volume, :general, :other]
    } else {
      [:pack, :big_pack]
    }

    for name in own {
      lines.push(@write(Entry { section, name, by: :each, power: 0, densities: 0, pieces: 0 }))
    }

    if @density(section) is some(density) {
      lines.push("density = {two_to(density.log_size)} kg/vol")
    }

    if @piece(section) is some(piece) {
      lines.push("ea = {two_to(piece.log_size)} {if piece.weight == 1 { "kg" } else { "vol" }}")
    }

    rng.shuffle(edit lines)
    if section is not :general { file.add("[{section.name}]\n") }
    file.add("{lines.join("\n")}\n")
  }

  file
}

test "each product converts by the general units and its own, and by no other product's" (
  shop: Shop,
  entries: [Entry; 8],
  seed: u64,
  quantity: i16,
) {
  catalog = catalog_of(shop.file(entries, none, seed))
  start = Fraction.whole(quantity)
  for (product, section) in [
    ("", Section.general),
    ("salt", :general),
    ("Oil", :oil),
    ("flour", :flour),
  ] {
    for source in Word.all {
      for target in Word.all {
        factor = shop.factor(section, source, target) catch obstacle {
          expect catalog.obstacle_to(source.text, target.text, product) == obstacle
          continue
        }

        there = catalog.convert(start, source.text, target.text, product)
        expect there == start.times(factor)
        expect catalog.convert(there, target.text, source.text, product) == start
      }
    }
  }
}

fn Catalog.obstacle_to(self, source: Str, target: Str, product: Str) -> Obstacle? {
  _ = @convert(number("1"), source, target, product) catch obstacle { return obstacle }
  none
}

test "a false definition in any section is refused, with a loop that a reader can check" (
  shop: Shop,
  entries: [Entry; 6],
  wrong: Entry,
  seed: u64,
) {
  false_line = shop.write(wrong, error: Vector { log_size: 1 })
  file = shop.file(entries, (wrong.section, false_line), seed)
  some(:contradiction(chain)) = reason_for(file) else panic("it's no contradiction:\n{file}")
  expect chain.steps.any(step => step.link.definition.text == false_line)
  expect_proves_contradiction(chain, file)
}

test "no section borrows a density from another" (
  shop: Shop,
  entries: [Entry; 6],
  entry: Entry,
  seed: u64,
) {
  // This line is true of the oil, and of anything else with the oil's density.
  density = shop.density(:oil) else Vector { weight: 1, volume: -1 }
  file = shop.file(entries, (entry.section, shop.write(entry, error: density)), seed)
  match shop.density(entry.section) {
    none => expect reason_for(file) is some(:needs_density(_))
    some(own) if own == density => expect reason_for(file) is none
    some(_) => expect reason_for(file) is some(:contradiction(_))
  }
}
