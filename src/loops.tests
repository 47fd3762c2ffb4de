import ./helpers { number }
import ./old_table { OldTable, Request }
import ./pairs { Factor }
import ./sample_table { Sample }

with OldTable = Sample {}

fn pair(source: Str, target: Str, factor: Str, product: Str = "") -> Pair {
  Pair { product, source, target, factor: number(factor) }
}

test "failing loops are shown step by step, with the worst first" {
  loops = failing([
    pair("lb", "kg", "0.4536"),
    pair("kg", "lb", "2.2046"),
    pair("sack", "kg", "25", product: "flour"),
    pair("sack", "lb", "50", product: "flour"),
  ])

  expect report(loops, tolerance: number("0.1")) == """
    1 sack of flour comes back off by -9.28% (wrong)
      -> 50 lb        by 1 sack = 50 lb
      -> 22.68 kg     by 1 lb = 0.4536 kg
      -> 0.9072 sack  by 1 sack = 25 kg

    1 kg comes back off by +0.000656% (rounding)
      -> 2.2046 lb      by 1 kg = 2.2046 lb
      -> 1.00000656 kg  by 1 lb = 0.4536 kg

    2 failing loops: 1 wrong, 1 rounding

    """
}

test "a product's factor replaces the general one, and doesn't loop with it" {
  loops = failing([pair("l", "kg", "1"), pair("kg", "l", "1.09", product: "oil")])
  expect report(loops, number("0")) == "Every chain of old conversions returns to its start.\n"
}

test "each step of the sample table's loops is what the old module does" {
  loops = failing(pairs.old_pairs())
  expect not loops.is_empty()
  for found in loops {
    for step in found.steps {
      request = Request {
        product: found.product,
        quantity: "1",
        source: step.source(),
        target: step.target(),
      }

      :converted(answer) = OldTable.convert(request) else panic("the old module has no such step")
      expect number(answer).significant(12) == step.apply(number("1")).significant(12)
    }
  }
}

test "the old module looks up every entry of the sample table, so none is left out of its loops" {
  for each in pairs.old_pairs() {
    request = Request {
      product: each.product,
      quantity: "1",
      source: each.source,
      target: each.target,
    }

    expect each.is_looked_up() and OldTable.convert(request) == :converted(each.factor.exact())
  }
}

test "a product's loop is shown beside a failing general loop on the same units" {
  loops = failing([
    pair("lb", "kg", "0.5"),
    pair("kg", "lb", "3"),
    pair("sack", "kg", "25", product: "flour"),
    pair("sack", "lb", "60", product: "flour"),
  ])

  expect loops.map(found => (found.product, found.steps.size)) == [("", 2), ("flour", 3)]
}

fn route(found: Loop) -> Text {
  "[{found.product}] {found.steps.map(step => "{step.source()}").join(", ")}"
}

test "each mistake that's planted in the sample table is on a loop of its own product" {
  expect failing(pairs.old_pairs()).map(route) == [
    "[copy paper] case, each, ream",
    "[honey] gallon, pound, kilogram, litre",
    "[] pint, millilitre, litre, gallon, quart",
    "[] ton, kilogram, pound",
    "[flour] sack, pound, kilogram",
    "[olive oil] drum, kilogram, litre",
    "[] square yard, square metre, square foot",
    "[] kilogram, pound",
    "[] ounce, gram, kilogram, pound",
    "[] cubic metre, cubic foot, litre",
  ]
}

// The model's factors are powers of two, so it adds their exponents.
type Name = a | b | c | d | e

table Product | text: Str {
  general     | ""
  oil         | "oil"
  flour       | "flour"
}

type Exponent = Int where 0 <= it <= 1
type Table { exponents: Map<(Product, Name, Name), Int> }

fn Table.step(self, product: Product, source: Name, target: Name) -> Int? {
  for layer in [product, Product.general] {
    if @exponents.get((layer, source, target)) is some(exponent) { return exponent }
    if @exponents.get((layer, target, source)) is some(exponent) { return -exponent }
  }

  none
}

// Tries every way to go on from `path`, whose exponents add up to `total`.
fn Table.has_failing_loop(self, product: Product, path: [Name], total: Int) -> Bool {
  last = path[path.size - 1]
  for next in Name.all {
    if next == last { continue }
    exponent = @step(product, last, next) else continue
    if next == path[0] and total + exponent != 0 { return true }
    if not path.has(next) and @has_failing_loop(product, path + [next], total + exponent) {
      return true
    }
  }

  false
}

type Entries = List<(Product, Name, Name, Exponent)>

fn Table.of(entries: Entries) -> Table {
  Table {
    exponents: Map.of(
      entries,
      ((product, from, to, exponent)) => ((product, from, to), Int(exponent)),
    ),
  }
}

fn Table.pairs(self) -> List<Pair> {
  @exponents.map(
    ((product, from, to), exponent) => pair(from.name, to.name, "{1 << exponent}", product.text)
  )
}

fn Table.is_broken(self, product: Product) -> Bool {
  Name.all.any(start => @has_failing_loop(product, [start], 0))
}

// The general pairs that the product doesn't replace with its own.
fn Table.left_to(self, product: Product) -> Table {
  var exponents = copy @exponents
  exponents.retain(((layer, from, to), _) => {
    is_replaced = @exponents.has((product, from, to)) or @exponents.has((product, to, from))
    layer is :general and not is_replaced
  })

  Table { exponents }
}

// The size and the total exponent of each chain that goes on from `path` and back to its start. It
// only steps between units that `joined` has a pair for.
fn Table.ways_back(
  self,
  joined: Table,
  product: Product,
  path: [Name],
  total: Int,
) -> List<(Int, Int)> {
  last = path[path.size - 1]
  var ways = List<(Int, Int)>()
  for next in Name.all {
    if joined.step(product, last, next) is none { continue }
    reached = total + (@step(product, last, next) else panic("it has every pair"))
    if next == path[0] { ways.push((path.size, reached)) }
    if not path.has(next) {
      ways.append(@ways_back(joined, product, path + [next], reached))
    }
  }

  ways
}

test "each entry shows the shortest loop that it closes, if that fails" (entries: Entries) {
  model = Table.of(entries)
  loops = failing(model.pairs())
  for product in Product.all {
    var before = model.left_to(product)
    for (layer, from, to), exponent in model.exponents {
      if layer != product or from == to { continue }
      ways = model.ways_back(before, product, [from, to], exponent)
      shortest = ways.filter(way => ways.all(other => way.0 <= other.0))
      entry = pair(from.name, to.name, "{1 << exponent}", product.text)
      shown = loops.filter(found => found.steps[0].pair == entry)

      // Of loops that are equally short, it may try any one.
      match shown {
        [] => expect shortest.is_empty() or shortest.any(way => way.1 == 0)
        [found] => expect found.product == product.text
          and shortest.any(way => way.0 == found.steps.size and way.1 != 0)
        else => panic("one entry has several loops")
      }

      before.exponents[(layer, from, to)] = exponent
    }
  }
}

test "loops are real, and one is found whenever trying every chain finds one" (entries: Entries) {
  model = Table.of(entries)
  loops = failing(model.pairs())
  for product in Product.all {
    if not model.is_broken(product) { continue }

    // A general loop only stands for a product's if the general pairs that it uses fail alone.
    owner = if model.left_to(product).is_broken(:general) { Product.general } else { product }
    expect loops.any(found => found.product == owner.text)
  }

  for found in loops {
    product = Product.all.first_where(each => each.text == found.product) else panic("it's ours")
    var total = 0
    for at, step in found.steps {
      expect step.target() == found.steps[(at + 1) % found.steps.size].source()
      [source, target] = [step.source(), step.target()].filter_map(name => Name.from_name(name))
        else panic("they're ours")
      total += model.step(product, source, target) else panic("there's no such step")
    }

    returned = if total < 0 { "1/{1 << -total}" } else { "{1 << total}" }
    expect total != 0 and found.drift == Drift.between(number(returned), number("1"))
  }
}
