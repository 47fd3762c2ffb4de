// The old table's pairs, and how each compares with the exact factor.
import unicode
import ./catalog { Catalog }
import ./days { Day, Span }
import ./drift { Drift, Verdict }
import ./fraction { Fraction }
import ./old_table { Entry, OldTable }

pub type Factor = Fraction where it.is_positive()

// An entry of the old table. The product is empty in a general one.
pub data Pair { product: Text, source: Text, target: Text, factor: Factor }

pub data BadFactor { entry: Entry }

pub spec fn Pair.is_from(self, entry: Entry) -> Bool {
  @product == entry.product and @source == entry.source and @target == entry.target
}

pub fn old_pairs() -> List<Pair> {
  // No entry is skipped.
  claim if succeeds {
    any OldTable.entries() returned entries {
      result.size == entries.size and every at, entry in entries { result[at].is_from(entry) }
    }
  }

  var pairs = List<Pair>()
  for entry in OldTable.entries() {
    number = Fraction.read(entry.factor) else fail BadFactor { entry }
    factor = Factor.of(number) else fail BadFactor { entry }
    pairs.push(Pair { product: entry.product, source: entry.source, target: entry.target, factor })
  }

  pairs
}

// The old module only looks for full names, under a product that's trimmed and in lower case.
pub fn Pair.is_looked_up(self) -> Bool {
  OldTable.resolve(@source) == @source
    and OldTable.resolve(@target) == @target
    and unicode.lower(unicode.trim(@product)) == @product
}

// As many days in a row as have the same exact factor.
pub data Run { days: Span, exact: Fraction, drift: Drift, verdict: Verdict }

pub type Runs = List<Run> where not it.is_empty()

pub type Outcome = compared(Runs) | refused(reason: Text)

pub data Comparison { pair: Pair, outcome: Outcome }

pub fn compare(pairs: [Pair], catalog: Catalog, tolerance: Fraction) -> List<Comparison> {
  // No pair is left out, even if it can't be converted.
  claim result.size == pairs.size and every at, pair in pairs { result[at].pair == pair }

  pairs.map(pair => Comparison { pair, outcome: outcome_of(pair, catalog, tolerance) })
}

fn outcome_of(pair: Pair, catalog: Catalog, tolerance: Fraction) -> Outcome {
  var runs = List<Run>()
  for span in catalog.spans(pair.product) {
    exact = pair.exact_on(span.first, catalog) catch _ { continue }
    if edit runs.last() is some(run) and run.days.last + 1 == span.first and run.exact == exact {
      run.days = Span { first: run.days.first, last: span.last }
    } else {
      runs.push(Run.of(pair, span, exact, tolerance))
    }
  }

  if Runs.of(runs) is some(found) { return :compared(found) }

  exact = pair.exact_on(none, catalog) catch obstacle {
    return :refused(catalog.reason(obstacle, pair.product, none))
  }

  // It converts with no date, yet on no day. A dated density or piece size is in force on every day
  // then, and makes a unit too large to work with, as a density makes kg^400 a power of 1,200 of
  // the metre. With no date that line is left out, so there's still a factor to compare with.
  :compared([Run.of(pair, Span {}, exact, tolerance)])
}

fn Pair.exact_on(self, day: Day?, catalog: Catalog) -> Fraction {
  catalog.convert(Fraction.whole(1), @source, @target, @product, day)
}

fn Run.of(pair: Pair, days: Span, exact: Fraction, tolerance: Fraction) -> Run {
  drift = Drift.between(pair.factor, exact)
  Run { days, exact, drift, verdict: drift.verdict(tolerance) }
}

// It's none for a pair that never converts.
fn Comparison.worst(self) -> Verdict? {
  :compared(runs) = @outcome else return none
  Verdict.all.first_where(verdict => runs.any(run => run.verdict == verdict))
}

pub fn Comparison.is_problem(self) -> Bool { @worst() is none | some(:wrong) }

pub spec fn Pair.is_named_by(self, row: [Text]) -> Bool {
  row.size == 7 and row[0] == @product and row[1] == @source and row[2] == @target
}

fn Pair.row(self, exact: Str, drift: Str, verdict: Str) -> List<Text> {
  claim @is_named_by(result)

  [@product, @source, @target, @factor.exact(), exact, drift, verdict]
}

fn Comparison.rows(self) -> List<List<Text>> {
  claim not result.is_empty() and every row in result { @pair.is_named_by(row) }

  match @outcome {
    :compared(runs) => runs.map(
      run => @pair.row(
        run.exact.significant(10),
        run.drift.text(),
        run.days.appended_to(run.verdict.name),
      )
    )
    :refused(reason) => [@pair.row("", "", "refused: {reason}")]
  }
}

pub fn report(comparisons: [Comparison]) -> Text {
  // It begins with a table that has a header, and then each pair's rows, in order.
  claim any unicode.format_table(rows, _) returned listing {
    result.starts_with(listing)
      and rows.size > 0
      and rows[1..] == comparisons.flat_map(comparison => comparison.rows())
  }

  header: List<Text> = ["product", "from", "to", "old", "new", "old is off", "verdict"]
  rows = [header] + comparisons.flat_map(comparison => comparison.rows())
  counts = Verdict.all.map(verdict => {
    count = comparisons.count(each => each.worst() == verdict)
    "{count} {verdict.name}"
  })

  refused = comparisons.count(each => each.outcome is :refused(_))
  listing = unicode.format_table(rows, [:left, :left, :left, :right, :right, :right])
  "{listing}\n{comparisons.size.with_noun("pair", "pairs")}: {counts.join(", ")}, {refused} refused\n"
}
