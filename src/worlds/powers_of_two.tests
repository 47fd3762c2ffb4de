// A made-up world in which every size is a power of two, so the model only adds exponents. All of
// its units measure one product, whose density and pieces make each of them a power of a length.
import random
import ../fraction { Fraction }
import ../helpers { catalog_of, number }
import ../refusal { Refusal }
import ./common { Small, two_to }

type Name = a | b | c | d
data Truth { log_size: Small, volumes: Small }
data World { a: Truth, b: Truth, c: Truth, d: Truth, log_density: Small, log_piece: Small }

// Defines `name` by two other units, with some kilograms and pieces mixed in.
data Line { name: Name, others: [(Name, Small); 2], kilograms: Small, pieces: Small }

fn World.truth(self, name: Name) -> Truth {
  match name {
    :a => @a
    :b => @b
    :c => @c
    :d => @d
  }
}

// Writes a definition that's true in this world, but for a factor of 2^error.
fn World.write(self, line: Line, error: Int = 0) -> Text {
  var log_size: Int = @truth(line.name).log_size, volumes: Int = @truth(line.name).volumes
  var unit = "kg^{line.kilograms}*ea^{line.pieces}"
  log_size -= line.pieces * @log_piece - (line.kilograms + line.pieces) * @log_density
  volumes -= line.kilograms + line.pieces
  for (other, power) in line.others {
    unit.add("*{other.name}^{power}")
    log_size -= power * @truth(other).log_size
    volumes -= power * @truth(other).volumes
  }

  "{line.name.name} = {two_to(log_size + error)} {unit}*m^{3 * volumes}"
}

// True definitions that reach every unit, and these others, in a random order.
fn World.file(self, others: [Line], extra: [Text], seed: u64) -> Text {
  var lines = others.map(line => @write(line)) + extra
  lines.push("density = {two_to(@log_density)} kg/m^3")
  lines.push("ea = {two_to(@log_piece)} kg")
  for name in Name.all {
    lines.push(@write(Line { name, others: [(name, 0), (name, 0)], kilograms: 0, pieces: 0 }))
  }

  var rng = random.new(seed)
  rng.shuffle(edit lines)
  "[p]\n{lines.join("\n")}"
}

test "definitions that agree are accepted, and give the true factors" (
  world: World,
  lines: [Line; 6],
  seed: u64,
  quantity: i32,
) {
  catalog = catalog_of(world.file(lines, [], seed))
  start = Fraction.whole(quantity)
  for source in Name.all {
    for target in Name.all {
      (from, to) = (world.truth(source), world.truth(target))
      if from.volumes != to.volumes {
        expect catalog.convert(number("1"), source.name, target.name, "p") fails :different_kinds
        continue
      }

      there = catalog.convert(start, source.name, target.name, "p")
      expect there == start.times(number(two_to(from.log_size - to.log_size)))
      expect catalog.convert(there, target.name, source.name, "p") == start
    }
  }
}

test "one false definition is refused, with a loop through it that really fails" (
  world: World,
  lines: [Line; 4],
  wrong: Line,
  seed: u64,
) {
  false_line = world.write(wrong, error: 1)
  file = world.file(lines, [false_line], seed)
  _ = catalog_of(file) catch Refusal(refusal) {
    :contradiction(chain) = refusal.reason else panic("another refusal: {refusal.text()}")
    links = chain.steps.map(step => step.link)
    expect links.all(
      link => file.lines()[(link.definition.line else 1) - 1] == link.definition.text
    )

    // The true lines multiply by 1, so all that's left is the false one's factor of 2.
    times_used =
      links.filter(link => link.definition.text == false_line).sum(link => Int(link.power))
    expect times_used != 0 and chain.end().unit == chain.start
    doubled = number("2").power(times_used.abs())
    expect chain.end().number == if times_used > 0 { doubled } else { number("1").over(doubled) }
    return
  }

  panic("it was accepted")
}
