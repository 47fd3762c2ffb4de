import random
import ./helpers { number }
import ./refusal { Refusal }

const weights = "g = 1/1000 kg\nlb = 0.45359237 kg\ndozen = 12 ea\nhr = 3600 s\n"

fn catalog_of(products: Str) -> Catalog { Catalog.of(Definitions.read("{weights}{products}")) }

fn Catalog.factor(self, source: Str, target: Str, product: Str) -> Text {
  @convert(number("1"), source, target, product).exact()
}

fn refusal_text(products: Str) -> Text {
  _ = catalog_of(products) catch Refusal(refusal) { return refusal.text() }
  "accepted"
}

test "each product has its own packs" {
  catalog = catalog_of("[oil]\ncase = 12 btl\nbtl = 3/4 l\n[flour]\ncase = 10 kg")
  expect catalog.factor("cs", "l", " OIL") == "9" and catalog.factor("cs", "g", "flour") == "10000"
  expect catalog.factor("cs", "kg", each("", "sugar")) fails :unknown_unit("case")
  expect catalog.factor("kg", "g", "sugar") == "1000"
}

test "a density serves only its own product" {
  catalog = catalog_of("[oil]\ndensity = 0.916 kg/l\n[vinegar]\nbtl = 1 l")
  expect catalog.factor("l", "g", "oil") == "916"
  expect catalog.factor("kg/hr", "l/hr", "oil") == "250/229"
  expect catalog.factor("l", "kg", each("", "vinegar", "sugar")) fails :needs_density
  expect catalog.factor("kg", "m", "oil") fails :different_kinds
}

test "a pack's count and weight give the weight of a piece" {
  catalog = catalog_of("[eggs]\ntray = 30 ea\ntray = 1710 g")
  expect catalog.factor("dz", "g", "eggs") == "684"
  expect catalog.factor("dz", "l", "eggs") fails :needs_density
  expect catalog.factor("dz", "g", "") fails :different_kinds
}

test "no pack or piece stands in for a density" {
  packs = each("drum = 200 l\ndrum = 183.2 kg", "ea = 1 l\nea = 916 g", "l = 0.916 kg")
  expect refusal_text("[oil]\n{packs}").contains("turns weight into volume")
  expect refusal_text("[oil]\n{packs}\ndensity = 916 g/l") == "accepted"
}

test "a product can't make a volume a weight, even by way of its pieces" {
  lines = each("gal = 12 lb", "gal = 4 ea\nea = 3 lb")
  expect refusal_text("[honey]\n{lines}") == "line 6: the gallon has to be defined as a volume"
}

test "a product may weigh an old count, if it has a piece size to count it by" {
  expect refusal_text("[nails]\ngross = 1 kg") == "line 6: the gross has to be defined as a count"
  expect catalog_of("[nails]\ngross = 720 g\nea = 5 g").factor("gro", "dz", "nails") == "12"
}

test "a loop may pass through a density" {
  expect refusal_text("[oil]\ndensity = 900 g/l\ndrum = 200 l\ndrum = 190 kg") == """
    line 8: these definitions contradict each other
        1 drum
      = 190 kilogram  line 8: drum = 190 kg
      = 190000 gram   line 1: g = 1/1000 kg
      = 1900/9 litre  line 6: density = 900 g/l
      = 19/18 drum    line 7: drum = 200 l
    """
}

test "a product can't contradict itself or a general unit" {
  lines = each("dozen = 13 ea", "density = 1 kg/l\ndensity = 2 kg/l", "ea = 50 g\ndz = 1 lb")
  expect refusal_text("[buns]\n{lines}").contains("contradict")
}

test "a density has to be a weight over a volume" {
  expect refusal_text("[oil]\ndensity = {each("1 l/kg", "1 kg", "1 kg/m^2")}")
    == "line 6: a density is a weight over a volume, as in 0.916 kg/l"
}

// A made-up world in which every size is a power of two, so the model only adds exponents. All of
// its units measure one product, whose density and pieces make each of them a power of a length.
type Small = Int where -2 <= it <= 2
type Name = a | b | c | d
data Truth { log_size: Small, volumes: Small }
data World { a: Truth, b: Truth, c: Truth, d: Truth, log_density: Small, log_piece: Small }

// Defines `name` by two other units, with some kilograms and pieces mixed in.
data Line { name: Name, others: [(Name, Small); 2], kilograms: Small, pieces: Small }

fn World.truth(self, name: Name) -> Truth {
  match name {
    :a => @a
    :b => @b
    :c => @c
    :d => @d
  }
}

fn two_to(exponent: Int) -> Text {
  if exponent < 0 { "1/{2.pow(-exponent)}" } else { "{2.pow(exponent)}" }
}

// Writes a definition that's true in this world, but for a factor of 2^error.
fn World.write(self, line: Line, error: Int = 0) -> Text {
  var log_size: Int = @truth(line.name).log_size, volumes: Int = @truth(line.name).volumes
  var unit = "kg^{line.kilograms}*ea^{line.pieces}"
  log_size -= line.pieces * @log_piece - (line.kilograms + line.pieces) * @log_density
  volumes -= line.kilograms + line.pieces
  for (other, power) in line.others {
    unit.add("*{other.name}^{power}")
    log_size -= power * @truth(other).log_size
    volumes -= power * @truth(other).volumes
  }

  "{line.name.name} = {two_to(log_size + error)} {unit}*m^{3 * volumes}"
}

// True definitions that reach every unit, and these others, in a random order.
fn World.file(self, others: [Line], extra: [Text], seed: u64) -> Text {
  var lines = others.map(line => @write(line)) + extra
  lines.push("density = {two_to(@log_density)} kg/m^3")
  lines.push("ea = {two_to(@log_piece)} kg")
  for name in Name.all {
    lines.push(@write(Line { name, others: [(name, 0), (name, 0)], kilograms: 0, pieces: 0 }))
  }

  var rng = random.new(seed)
  rng.shuffle(edit lines)
  "[p]\n{lines.join("\n")}"
}

test "definitions that agree are accepted, and give the true factors" (
  world: World,
  lines: [Line; 6],
  seed: u64,
  quantity: i32,
) {
  catalog = Catalog.of(Definitions.read(world.file(lines, [], seed)))
  start = Fraction.whole(quantity)
  for source in Name.all {
    for target in Name.all {
      (from, to) = (world.truth(source), world.truth(target))
      if from.volumes != to.volumes {
        expect catalog.factor(source.name, target.name, "p") fails :different_kinds
        continue
      }

      there = catalog.convert(start, source.name, target.name, "p")
      expect there == start.times(number(two_to(from.log_size - to.log_size)))
      expect catalog.convert(there, target.name, source.name, "p") == start
    }
  }
}

test "one false definition is refused, with a loop through it that really fails" (
  world: World,
  lines: [Line; 4],
  wrong: Line,
  seed: u64,
) {
  false_line = world.write(wrong, error: 1)
  file = world.file(lines, [false_line], seed)
  _ = Catalog.of(Definitions.read(file)) catch Refusal(refusal) {
    :contradiction(chain) = refusal.reason else panic("another refusal: {refusal.text()}")
    links = chain.steps.map(step => step.link)
    expect links.all(
      link => file.lines()[(link.definition.line else 1) - 1] == link.definition.text
    )

    // The true lines multiply by 1, so all that's left is the false one's factor of 2.
    times_used =
      links.filter(link => link.definition.text == false_line).sum(link => Int(link.power))
    expect times_used != 0 and chain.end().unit == chain.start
    doubled = number("2").power(times_used.abs())
    expect chain.end().number == if times_used > 0 { doubled } else { number("1").over(doubled) }
    return
  }

  panic("it was accepted")
}
