import ./old_table { OldTable }
import ./orders { reconverted }
import ./sample_table { Sample }

with OldTable = Sample {}

test "every order is shown with what became of it" {
  results = reconverted("""
    order,product,quantity,from,to,price
    1,salt,2,tn,kg,0.5
    2,salt,1000, kg ,lbs,2
    3,,-1/2,lb,kg,
    4,salt,0,lb,kg,1
    5,salt,3,l,kg,1
    6,salt,1,stone,lb,1
    7,salt,1,cs,kg,1
    """)

  expect results.map(each => each.is_problem()) == [true, true, false, false, true, true, true]
  expect report(results) == """
    order  product  ordered  to       old           new  overcharge  verdict
    1      salt     2 tn     kg      2032    1814.36948      108.82  wrong
    2      salt     1000 kg  lbs     2200    2204.62262       -9.25  wrong
    3               -0.5 lb  kg   -0.2268  -0.226796185              rounding
    4      salt     0 lb     kg         0             0        0.00  exact
    5      salt     3 l      kg         3                            refused: needs the product's density
    6      salt     1 stone  lb                      14              not compared: the old module doesn't know the unit
    7      salt     1 cs     kg                                      refused: nothing defines "case"

    7 orders: 2 wrong, 1 rounding, 1 exact, 2 refused, 1 not compared
    3 orders priced and compared: 108.82 overcharged, 9.25 undercharged, net 99.57

    """
}

test "the product and the price may be left out" {
  expect report(reconverted("to,from,quantity,order\nlb,ton,1,A"))
    .ends_with("1 order: 0 wrong, 0 rounding, 1 exact, 0 refused, 0 not compared\n")
}

table Cell  | text: Str {
  empty     | ""
  kilogram  | "kg"
  pound     | "lbs"
  litre     | "l"
  inch      | `"`
  unknown   | "furlong"
  too_large | "m^1000*m"
  comma     | "a,b"
  two_lines | "a\r\nb"
  comment   | "#"
}

fn quoted(cell: Cell) -> Text { "\"{cell.text.replace(`"`, `""`)}\"" }

test "each order has a line of the report, whatever its cells hold" (
  rows: List<(Cell, i8, Cell, Cell)>,
) {
  var file = "order,product,quantity,from,to\n"
  for at, (product, quantity, source, target) in rows {
    // Orders come in twos that share a number.
    file.add("#{at / 2},{quoted(product)},{quantity},{quoted(source)},{quoted(target)}\n")
  }

  printed = report(reconverted(file))
  lines = printed.lines()
  expect lines.size == rows.size + 3
  for at in 0..rows.size { expect lines[at + 1].starts_with("#{at / 2} ") }

  // The total is followed by the count of each outcome.
  numbers = lines[rows.size + 2].words().filter_map(word => word.to_int())
  expect numbers[0] == rows.size and numbers[1..].sum() == rows.size
}
