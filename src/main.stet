// untangle [--units FILE] COMMAND
//
// Reads the command line and the files, and prints what the other modules work out.
import cli
import io
import ./catalog { Catalog }
import ./definitions { Definitions }
import ./fraction { Fraction }
import ./units { Unit }

// Converts units exactly, and finds the mistakes in the old table of factors.
data Options {
  units: cli.File?,  // the definitions, if they aren't in units.txt
  command: Command,
}

type Command =
  | check                                                       // check that the definitions agree
  | convert(quantity: Fraction, from: Text, to: Text, Convert)  // convert a quantity

data Convert {
  product: Text = "",  // use this product's packs and density
  places: u8 = 6,      // decimal places to display
}

Options is cli.Cli { units as "--units FILE", command as "COMMAND" }
Convert is cli.Cli { product as "--product NAME" }

// Each way that a run can fail holds the message for the user.
type Failure = refused(Text) | bad_input(Text)

fn read_file(path: Path) -> Text {
  io.read_text(path) catch e { fail Failure.bad_input("{e}") }
}

fn load_catalog(file: cli.File?) -> Catalog {
  name = file?.text() else "units.txt"
  text = read_file(if file is some(named) { named.path() } else { "units.txt" })
  written = Definitions.read(text) catch e {
    fail Failure.bad_input("{name}: line {e.line}: {e.mistake.message}")
  }

  Catalog.of(written) catch refusal { fail Failure.refused("{name}: {refusal.text()}") }
}

fn convert(catalog: Catalog, quantity: Fraction, from: Str, to: Str, options: Convert) -> Text {
  converted = catalog.convert(quantity, from, to, options.product) catch obstacle {
    subject = if options.product.is_empty() { "" } else { " for {options.product}" }
    fail Failure.refused("can't convert {from} to {to}{subject}: {obstacle.text()}")
  }

  shown = converted.rounded(options.places)
  note = if shown == converted { "" } else { " (exactly {converted})" }
  "{quantity} {full_name(from)} = {shown} {full_name(to)}{note}\n"
}

fn full_name(unit: Str) -> Text {
  Unit.read(unit).text() catch _ { panic("it was just converted") }
}

fn run(options: Options) -> Text {
  match options.command {
    :check => {
      _ = load_catalog(options.units)
      "The definitions agree.\n"
    }
    :convert(quantity, from, to, how) =>
      convert(load_catalog(options.units), quantity, from, to, how)
  }
}

fn report_error(exit_code: u8, message: Str) -> u8 {
  io.print_error("untangle: {message}")
  exit_code
}

fn main() -> u8 {
  options = cli.read<Options>("untangle") catch e { return cli.report(e) }
  output = run(options) catch failure {
    return match failure {
      :refused(message) => report_error(1, message)
      :bad_input(message) => report_error(2, message)
    }
  }

  io.with_stdout(add => add(output)) catch e {
    return report_error(3, "the output is incomplete: {e}")
  }

  0
}
