// The old table's pairs, and how each compares with the exact factor.
import unicode
import ./catalog { Catalog, Obstacle }
import ./drift { Drift, Verdict }
import ./fraction { Fraction }
import ./old_table { Entry, OldTable }

pub type Factor = Fraction where it.is_positive()

// An entry of the old table. The product is empty in a general one.
pub data Pair { product: Text, source: Text, target: Text, factor: Factor }

pub data BadFactor { entry: Entry }

pub spec fn Pair.is_from(self, entry: Entry) -> Bool {
  @product == entry.product and @source == entry.source and @target == entry.target
}

pub fn old_pairs() -> List<Pair> {
  // No entry is skipped.
  claim if succeeds {
    any OldTable.entries() returned entries {
      result.size == entries.size and every at, entry in entries { result[at].is_from(entry) }
    }
  }

  var pairs = List<Pair>()
  for entry in OldTable.entries() {
    number = Fraction.read(entry.factor) else fail BadFactor { entry }
    factor = Factor.of(number) else fail BadFactor { entry }
    pairs.push(Pair { product: entry.product, source: entry.source, target: entry.target, factor })
  }

  pairs
}

// The old module only looks for full names, under a product that's trimmed and in lower case.
pub fn Pair.is_looked_up(self) -> Bool {
  OldTable.resolve(@source) == @source
    and OldTable.resolve(@target) == @target
    and unicode.lower(unicode.trim(@product)) == @product
}

pub type Outcome = compared(exact: Fraction, drift: Drift, verdict: Verdict) | refused(Obstacle)

pub data Comparison { pair: Pair, outcome: Outcome }

pub fn compare(pairs: [Pair], catalog: Catalog, tolerance: Fraction) -> List<Comparison> {
  // No pair is left out, even if it can't be converted.
  claim result.size == pairs.size and every at, pair in pairs { result[at].pair == pair }

  pairs.map(pair => Comparison { pair, outcome: outcome_of(pair, catalog, tolerance) })
}

fn outcome_of(pair: Pair, catalog: Catalog, tolerance: Fraction) -> Outcome {
  exact = catalog.convert(
    Fraction.whole(1),
    pair.source,
    pair.target,
    pair.product,
  ) catch obstacle {
    return :refused(obstacle)
  }

  drift = Drift.between(pair.factor, exact)
  :compared(exact, drift, drift.verdict(tolerance))
}

pub fn Comparison.is_problem(self) -> Bool { @outcome is :refused(_) | :compared(_, _, :wrong) }

pub spec fn Pair.is_named_by(self, row: [Text]) -> Bool {
  row.size == 7 and row[0] == @product and row[1] == @source and row[2] == @target
}

fn Comparison.row(self) -> List<Text> {
  claim @pair.is_named_by(result)

  cells: List<Text> = match @outcome {
    :compared(exact, drift, verdict) => [exact.significant(10), drift.text(), verdict.name]
    :refused(obstacle) => ["", "", "refused: {obstacle.text()}"]
  }

  [@pair.product, @pair.source, @pair.target, @pair.factor.exact()] + cells
}

pub fn report(comparisons: [Comparison]) -> Text {
  // It begins with a table that has a header, and then a row for each pair, in order.
  claim any unicode.format_table(rows, _) returned listing {
    result.starts_with(listing)
      and rows.size == comparisons.size + 1
      and every at, comparison in comparisons { comparison.pair.is_named_by(rows[at + 1]) }
  }

  header: List<Text> = ["product", "from", "to", "old", "new", "old is off", "verdict"]
  rows = [header] + comparisons.map(comparison => comparison.row())
  counts = Verdict.all.map(verdict => {
    count = comparisons.count(each => each.outcome is :compared(_, _, found) and found == verdict)
    "{count} {verdict.name}"
  })

  refused = comparisons.count(each => each.outcome is :refused(_))
  listing = unicode.format_table(rows, [:left, :left, :left, :right, :right, :right])
  "{listing}\n{comparisons.size.with_noun("pair", "pairs")}: {counts.join(", ")}, {refused} refused\n"
}
