import ./definitions { Definitions }
import ./helpers { number }

fn entry(source: Str, target: Str, factor: Str, product: Str = "") -> Entry {
  Entry { product, source, target, factor }
}

test "each pair gets a verdict" {
  catalog = Catalog.of(Definitions.read("lb = 0.45359237 kg\n[flour]\nsack = 25 kg"))
  OldTable.entries.answer_next([
    entry("pound", "kilogram", "0.4536"),
    entry("litre", "kilogram", "1"),
    entry("sack", "kilogram", "25", product: "flour"),
    entry("sack", "pound", "50", product: "flour"),
  ])

  comparisons = compare(old_pairs(), catalog, tolerance: number("0.1"))
  expect comparisons.map(each => each.is_problem()) == [false, true, false, true]
  expect report(comparisons) == """
    product  from   to           old          new  old is off  verdict
             pound  kilogram  0.4536   0.45359237   +0.00168%  rounding
             litre  kilogram       1                           refused: needs the product's density
    flour    sack   kilogram      25           25          0%  exact
    flour    sack   pound         50  55.11556555      -9.28%  wrong

    4 pairs: 1 wrong, 1 rounding, 1 exact, 1 refused

    """
}

test "an old factor has to be a number above zero" {
  OldTable.entries.answer_next([entry("pound", "kilogram", each("0", "-1", "NaN"))])
  expect old_pairs() fails BadFactor { .. }
}
