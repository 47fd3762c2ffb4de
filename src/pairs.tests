import ./helpers { answer, catalog_of, day, number }

fn entry(source: Str, target: Str, factor: Str, product: Str = "") -> Entry {
  Entry { product, source, target, factor }
}

test "each pair gets a verdict" {
  catalog = catalog_of("lb = 0.45359237 kg\n[flour]\nsack = 25 kg")
  OldTable.entries.answer_next([
    entry("pound", "kilogram", "0.4536"),
    entry("litre", "kilogram", "1"),
    entry("sack", "kilogram", "25", product: "flour"),
    entry("sack", "pound", "50", product: "flour"),
  ])

  comparisons = compare(old_pairs(), catalog, tolerance: number("0.1"))
  expect comparisons.map(each => each.is_problem()) == [false, true, false, true]
  expect report(comparisons) == """
    product  from   to           old          new  old is off  verdict
             pound  kilogram  0.4536   0.45359237   +0.00168%  rounding
             litre  kilogram       1                           refused: needs the product's density
    flour    sack   kilogram      25           25          0%  exact
    flour    sack   pound         50  55.11556555      -9.28%  wrong

    4 pairs: 1 wrong, 1 rounding, 1 exact, 1 refused

    """
}

test "an old factor has to be a number above zero" {
  OldTable.entries.answer_next([entry("pound", "kilogram", each("0", "-1", "NaN"))])
  expect old_pairs() fails BadFactor { .. }
}

test "the team's own factors are all numbers above zero" {
  expect old_pairs().size == OldTable.entries().size
}

// The old table says that a sack is 25 kg.
fn sack_against(sections: Str) -> List<Comparison> {
  OldTable.entries.answer_next([entry("sack", "kilogram", "25", product: "flour")])
  compare(old_pairs(), catalog_of(sections), tolerance: number("0.1"))
}

fn verdicts(comparisons: [Comparison]) -> List<Text> { comparisons[0].rows().map(row => row[6]) }

test "a run ends where the factor changes, even if the verdict doesn't" {
  comparisons = sack_against("""
    [flour] from 2024-01-01
    sack = 25 kg
    [flour] from 2023-01-01 until 2023-12-31
    sack = 21 kg
    [flour] until 2022-12-31
    sack = 20 kg
    """)

  expect verdicts(comparisons)
    == ["wrong until 2022-12-31", "wrong from 2023-01-01 until 2023-12-31", "exact from 2024-01-01"]
  expect comparisons[0].is_problem()
  expect report(comparisons).ends_with("\n1 pair: 1 wrong, 0 rounding, 0 exact, 0 refused\n")
}

test "a gap of one day ends a run, and isn't a problem" {
  comparisons = sack_against("""
    [flour] until 2024-02-28
    sack = 25 kg
    [flour] from 2024-03-01 until 2024-03-01
    sack = 25 kg
    [flour] from 2024-03-02
    sack = 25.01 kg
    """)

  expect verdicts(comparisons) == [
    "exact until 2024-02-28",
    "exact from 2024-03-01 until 2024-03-01",
    "rounding from 2024-03-02",
  ]
  expect not comparisons[0].is_problem()
  expect report(comparisons).ends_with("\n1 pair: 0 wrong, 1 rounding, 0 exact, 0 refused\n")
}

test "sections that join up into all days add nothing to the verdict" {
  sections = "[flour] until 2023-02-28\nsack = 25 kg\n[flour] from 2023-03-01\nsack = 25 kg"
  expect verdicts(sack_against(sections)) == ["exact"]
}

test "a pair that never converts is refused as with no date" {
  comparisons = sack_against("[flour] from 2024-01-01\nsack = 30 l")
  expect verdicts(comparisons) == [`refused: nothing defines "sack" (no YYYY-MM-DD date)`]
  expect comparisons[0].is_problem()
}

test "a pair that only converts with no date is compared by that factor" {
  catalog = catalog_of("""
    sack = 20 kg^400
    pallet = 40 sacks
    [flour] until 2023-12-31
    density = 0.5 kg/l
    [flour] from 2024-01-01
    density = 0.6 kg/l
    """)

  on = day(each("2023-12-31", "2024-01-01"))
  expect answer(catalog, "flour", "pallet", "sack", on) == "too large to work with (on {on})"

  OldTable.entries.answer_next([entry("pallet", "sack", "50", product: "flour")])
  expect compare(old_pairs(), catalog, tolerance: number("0.1"))[0].rows()
    == [["flour", "pallet", "sack", "50", "40", "+25%", "wrong"]]
}

type Sack = absent | small | large

test "the runs are those of the days, taken one at a time" (sacks: [Sack; 7]) {
  var file = "[flour]\n", expected = List<Text>(), start = 0
  for at, sack in sacks {
    if sack is :absent {
      start = at + 1
      continue
    }

    (size, verdict) = if sack is :small { (20, "wrong") } else { (25, "exact") }
    file.add("[flour] from 2024-01-1{at} until 2024-01-1{at}\nsack = {size} kg\n")
    if sacks.get(at + 1) != sack {
      expected.push("{verdict} from 2024-01-1{start} until 2024-01-1{at}")
      start = at + 1
    }
  }

  if expected.is_empty() { expected.push(`refused: nothing defines "sack"`) }
  expect verdicts(sack_against(file)) == expected
}
