// untangle [--units FILE] COMMAND
//
// Reads the command line and the files, and prints what the other modules work out.
import cli
import io
import ./catalog { Catalog }
import ./days { Day }
import ./definitions { Definitions }
import ./fraction { Fraction }
import ./loops
import ./old_table { OldTable }
import ./order_file
import ./order_report
import ./orders
import ./pairs { Pair }
import ./refusal { Refusal }
import ./sharing { BadShare }
import ./units { Unit }

// Converts units exactly, and finds the mistakes in the old table of factors.
data Options {
  units: cli.File?,  // the definitions, if they aren't in units.txt
  command: Command,
}

type Command =
  | check  // check that the definitions agree
  | convert(quantity: Fraction, from: Text, to: Text, Convert)  // convert a quantity
  | compare(Audit)  // compare each old factor with the exact one
  | loops(Audit)  // show the chains of old conversions that fail to return to their start
  | orders(file: cli.File, Audit)  // convert a CSV of past orders the old way and the new

data Convert {
  product: Text = "",  // use this product's packs and density
  on: Day?,  // use the product's sections that cover this day, as well as its undated lines
  places: u8 = 6,  // decimal places to display
}

data Audit {
  tolerance: Tolerance?,  // the largest error that's put down to rounding (default 0.1)
}

type Tolerance = Fraction where it.is_zero() or it.is_positive(), "can't be negative"

fn Audit.percent(self) -> Fraction { @tolerance else Fraction.whole(1).over(Fraction.whole(10)) }

Options is cli.Cli { units as "--units FILE", command as "COMMAND" }
Convert is cli.Cli { product as "--product NAME", on as "--on DAY" }
Audit is cli.Cli { tolerance as "--tolerance PERCENT" }

data Output { text: Text, has_problems: Bool = false }

// Each way that a run can fail holds the message for the user.
type Failure = refused(Text) | bad_input(Text)

fn read_file(path: Path) -> Text {
  io.read_text(path) catch e { fail Failure.bad_input("{e}") }
}

fn load_catalog(file: cli.File?) -> Catalog {
  name = file?.text() else "units.txt"
  text = read_file(if file is some(named) { named.path() } else { "units.txt" })
  written = Definitions.read(text) catch e {
    fail Failure.bad_input("{name}: line {e.line}: {e.mistake.message}")
  }

  Catalog.of(written) catch e {
    reason = match e {
      Refusal(refusal) => refusal.text()
      BadShare(bad) => bad.text()
    }

    fail Failure.refused("{name}: {reason}")
  }
}

fn convert(catalog: Catalog, quantity: Fraction, from: Str, to: Str, options: Convert) -> Text {
  converted = catalog.convert(quantity, from, to, options.product, options.on) catch obstacle {
    subject = if options.product.is_empty() { "" } else { " for {options.product}" }
    reason = catalog.reason(obstacle, options.product, options.on)
    fail Failure.refused("can't convert {from} to {to}{subject}: {reason}")
  }

  shown = converted.rounded(options.places)
  note = if shown == converted { "" } else { " (exactly {converted})" }
  "{quantity} {full_name(from)} = {shown} {full_name(to)}{note}\n"
}

fn full_name(unit: Str) -> Text {
  Unit.read(unit).text() catch _ { panic("it was just converted") }
}

fn load_pairs() -> List<Pair> {
  pairs.old_pairs() catch pairs.BadFactor { entry } {
    pair = "{entry.product} {entry.source} to {entry.target}"
    fail Failure.bad_input("the old factor for {pair.trim()} isn't a number above 0")
  }
}

fn compare(catalog: Catalog, audit: Audit) -> Output {
  // The output is the report of every entry in the old table.
  claim if succeeds {
    any OldTable.entries() returned entries {
      any pairs.report(shown) returned text {
        result.text == text
          and shown.size == entries.size
          and every at, entry in entries { shown[at].pair.is_from(entry) }
      }
    }
  }

  comparisons = pairs.compare(load_pairs(), catalog, audit.percent())
  Output {
    text: pairs.report(comparisons),
    has_problems: comparisons.any(each => each.is_problem()),
  }
}

fn find_loops(audit: Audit) -> Output {
  failing = loops.failing(load_pairs().filter(pair => pair.is_looked_up()))
  Output {
    text: loops.report(failing, audit.percent()),
    has_problems: failing.any(each => each.is_problem(audit.percent())),
  }
}

fn reconvert(catalog: Catalog, file: cli.File, audit: Audit) -> Output {
  // The output is the report of every order that was read.
  claim if succeeds {
    any order_file.read(_) returned past {
      any order_report.report(shown, _) returned text {
        result.text == text
          and shown.size == past.orders.size
          and every at, order in past.orders { shown[at].order == order }
      }
    }
  }

  text = read_file(file.path())
  past = order_file.read(text) catch e { fail Failure.bad_input("{file.text()}: {e}") }

  results = orders.reconvert(past.orders, catalog, audit.percent())
  Output {
    text: order_report.report(results, past.has_date_column),
    has_problems: results.any(each => each.is_problem()),
  }
}

fn run(options: Options) -> Output {
  claim if succeeds and options.command is :compare(_) {
    last compare returned output and output == result
  }

  claim if succeeds and options.command is :orders(_, _) {
    last reconvert returned output and output == result
  }

  match options.command {
    :check => {
      _ = load_catalog(options.units)
      Output { text: "The definitions agree.\n" }
    }
    :convert(quantity, from, to, how) => Output {
      text: convert(load_catalog(options.units), quantity, from, to, how),
    }
    :compare(audit) => compare(load_catalog(options.units), audit)
    :loops(audit) => find_loops(audit)
    :orders(file, audit) => reconvert(load_catalog(options.units), file, audit)
  }
}

fn report_error(exit_code: u8, message: Str) -> u8 {
  io.print_error("untangle: {message}")
  exit_code
}

fn main() -> u8 {
  // All of a command's output is printed, or else the exit code says that some was lost.
  claim every run(_) returned output { result == 3 or io.printed() == output.text.bytes }
  claim run called or cli.read<Options> failed _

  options = cli.read<Options>("untangle") catch e { return cli.report(e) }
  output = run(options) catch failure {
    return match failure {
      :refused(message) => report_error(1, message)
      :bad_input(message) => report_error(2, message)
    }
  }

  io.with_stdout(add => add(output.text)) catch e {
    return report_error(3, "the output is incomplete: {e}")
  }

  if output.has_problems { 1 } else { 0 }
}
