// People write " for an inch or for a ditto, but in a CSV it opens a cell that runs on to the next
// such mark. The orders in between would be missing from the report. Three guards refuse that:
//
// - `require_separate_rows` covers every column, and the header. It looks for a row with two lines
//   that each have a whole row's commas, so it misses the marks if one line is short of a cell.
// - `UnitCell` catches those in the from and to columns, by a line break and a comma.
// - `TextCell` catches them in the order, date and product columns. Those may have several lines
//   and commas, but not the three commas of an order.
//
// A quantity or a price needs no guard, since it has to be a number. That leaves a short line in an
// extra column, which looks just like a note of two lines. README.md gives that as a limit.
import csv

pub fn require_separate_rows(text: Str) {
  var rows = csv.named_reader(text, ','), has_orders = false
  header_line = rows.line
  while rows.next() {
    has_orders = true
    if first_with_line_break(rows.row) is some(at) and is_several_rows(rows.row) {
      fail stray_quote(rows.names[at], rows.line)
    }
  }

  // A heading of one line has swallowed nothing, so its commas don't count.
  headings: List<Text> = rows.names.map(name => if name.has('\n') { name } else { "" })

  // A header that has swallowed every order may have any number of cells.
  if first_with_line_break(headings) is not none and (is_several_rows(headings) or not has_orders) {
    fail stray_quote("the header", header_line)
  }
}

fn first_with_line_break(cells: [Text]) -> Int? { cells.find_where(cell => cell.has('\n')) }

// A note may have several lines too, but they don't each have the commas of a whole row.
fn is_several_rows(cells: [Text]) -> Bool {
  cells.join(",").lines().count(line => line.count(",") >= cells.size - 1) > 1
}

fn stray_quote(column: Str, line: Int) -> csv.RecordError {
  csv.RecordError {
    column,
    line,
    message: "a quote mark runs into the next row",
    hint: "write inches and dittos out in words",
  }
}

pub type UnitCell = Text
  where not (it.has('\n') and it.has(',')),
    "runs into the next row. For inches, write inch and not a quote mark"

pub type TextCell = Text where not (it.has('\n') and it.count(",") >= 3), "runs into the next row"

type TextColumn = order | date | product

// A type's message can't say which column it's in, so this adds the advice to `TextCell`'s. Any
// other failure is left as it is.
pub fn with_advice(failure: csv.RecordError) -> csv.RecordError {
  column = TextColumn.from_name(failure.column) else return failure
  if failure.message != "runs into the next row" { return failure }
  csv.RecordError {
    ..failure,
    message: "runs into the next row. Write the {column} out, and not a ditto mark",
  }
}
