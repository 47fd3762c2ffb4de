import ./helpers { number }
import ./old_table { OldTable, Request }
import ./pairs { Factor }

fn pair(source: Str, target: Str, factor: Str, product: Str = "") -> Pair {
  Pair { product, source, target, factor: number(factor) }
}

test "failing loops are shown step by step, with the worst first" {
  loops = failing([
    pair("lb", "kg", "0.4536"),
    pair("kg", "lb", "2.2046"),
    pair("sack", "kg", "25", product: "flour"),
    pair("sack", "lb", "50", product: "flour"),
  ])

  expect report(loops, tolerance: number("0.1")) == """
    1 sack of flour comes back off by -9.28% (wrong)
      -> 50 lb        by 1 sack = 50 lb
      -> 22.68 kg     by 1 lb = 0.4536 kg
      -> 0.9072 sack  by 1 sack = 25 kg

    1 kg comes back off by +0.000656% (rounding)
      -> 2.2046 lb      by 1 kg = 2.2046 lb
      -> 1.00000656 kg  by 1 lb = 0.4536 kg

    2 failing loops: 1 wrong, 1 rounding

    """
}

test "a product's factor replaces the general one, and doesn't loop with it" {
  loops = failing([pair("l", "kg", "1"), pair("kg", "l", "1.09", product: "oil")])
  expect report(loops, number("0")) == "Every chain of old conversions returns to its start.\n"
}

test "each step of the real table's loops is what the old module does" {
  loops = failing(pairs.old_pairs())
  expect not loops.is_empty()
  for found in loops {
    for step in found.steps {
      request = Request {
        product: found.product,
        quantity: "1",
        source: step.source(),
        target: step.target(),
      }

      :converted(answer) = OldTable.convert(request) else panic("the old module has no such step")
      expect number(answer).significant(12) == step.apply(number("1")).significant(12)
    }
  }
}

// The model's factors are powers of two, so it adds their exponents.
type Name = a | b | c | d | e

table Product | text: Str {
  general     | ""
  oil         | "oil"
  flour       | "flour"
}

type Exponent = Int where 0 <= it <= 1
type Table { exponents: Map<(Product, Name, Name), Int> }

fn Table.step(self, product: Product, source: Name, target: Name) -> Int? {
  for layer in [product, Product.general] {
    if @exponents.get((layer, source, target)) is some(exponent) { return exponent }
    if @exponents.get((layer, target, source)) is some(exponent) { return -exponent }
  }

  none
}

// Tries every way to go on from `path`, whose exponents add up to `total`.
fn Table.has_failing_loop(self, product: Product, path: [Name], total: Int) -> Bool {
  last = path[path.size - 1]
  for next in Name.all {
    if next == last { continue }
    exponent = @step(product, last, next) else continue
    if next == path[0] and total + exponent != 0 { return true }
    if not path.has(next) and @has_failing_loop(product, path + [next], total + exponent) {
      return true
    }
  }

  false
}

test "loops are real, and one is found whenever trying every chain finds one" (
  entries: List<(Product, Name, Name, Exponent)>,
) {
  model = Table {
    exponents: Map.of(
      entries,
      ((product, from, to, exponent)) => ((product, from, to), Int(exponent)),
    ),
  }

  loops = failing(
    model.exponents.map(
      ((product, from, to), exponent) => pair(from.name, to.name, "{1 << exponent}", product.text)
    )
  )

  for product in Product.all {
    is_broken = Name.all.any(start => model.has_failing_loop(product, [start], 0))
    if is_broken {
      expect loops.any(found => found.product == product.text or found.product == "")
    }
  }

  for found in loops {
    product = Product.all.first_where(each => each.text == found.product) else panic("it's ours")
    var total = 0
    for at, step in found.steps {
      expect step.target() == found.steps[(at + 1) % found.steps.size].source()
      [source, target] = [step.source(), step.target()].filter_map(name => Name.from_name(name))
        else panic("they're ours")
      total += model.step(product, source, target) else panic("there's no such step")
    }

    returned = if total < 0 { "1/{1 << -total}" } else { "{1 << total}" }
    expect total != 0 and found.drift == Drift.between(number(returned), number("1"))
  }
}
