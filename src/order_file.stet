// Reads a CSV of past orders.
import csv
import ./fraction { Fraction }
import ./units

// Two bare " marks for inches make one cell of all that's between them. `require_separate_rows`
// misses that if one of the rows is short of a cell.
type UnitCell = Text
  where not (it.has(',') and it.has('\n')),
    "runs into the next row. For inches, write inch and not a quote mark"

// Ditto marks do the same. A cell of several lines may have commas, but not the three of an order.
fn has_swallowed_order(cell: Str) -> Bool { cell.count(",") >= 3 and cell.has('\n') }

type OrderCell = Text
  where not has_swallowed_order(it),
    "runs into the next row. Write the order out, and not a ditto mark"

type DateCell = Text
  where not has_swallowed_order(it),
    "runs into the next row. Write the date out, and not a ditto mark"

type ProductCell = Text
  where not has_swallowed_order(it),
    "runs into the next row. Write the product out, and not a ditto mark"

// The price is for one of the unit that the order was converted to.
pub data Order {
  id: OrderCell,
  date: DateCell = "",  // As it was written, which needn't be a day.
  product: ProductCell = "",
  quantity: Fraction,
  source: UnitCell,
  target: UnitCell,
  price: Fraction? = none,
}

Order is csv.Csv { id as "order", source as "from", target as "to" }

pub fn read(file: Str) -> List<Order> {
  text = with_distinct_headings(file)
  require_separate_rows(text)
  options = csv.RecordOptions { allow_missing: ["date", "product", "price"], trim_cells: true }
  csv.decode<Order>(with_plain_headings(text), ',', options)
}

pub fn has_date_column(text: Str) -> Bool {
  var header = csv.reader(text, ',')
  header.next() and header.row.any(heading => our_heading(heading) == "date")
}

// The Cyrillic and Greek letters that look just like those of our headings.
table latin_twin(letter: Char) -> Char {
  '\u{430}' or '\u{410}' or '\u{391}' => 'a'
  '\u{441}' or '\u{421}'              => 'c'
  '\u{501}'                           => 'd'
  '\u{435}' or '\u{415}' or '\u{395}' => 'e'
  '\u{456}' or '\u{406}' or '\u{399}' => 'i'
  '\u{41c}' or '\u{39c}'              => 'm'
  '\u{39d}'                           => 'n'
  '\u{43e}' or '\u{41e}' or '\u{3bf}' or '\u{39f}' => 'o'
  '\u{440}' or '\u{420}' or '\u{3a1}' => 'p'
  '\u{51b}'                           => 'q'
  '\u{422}' or '\u{3a4}'              => 't'
  '\u{443}' or '\u{423}' or '\u{3a5}' => 'y'
  else                                => letter
}

// It's none for an extra column.
fn our_heading(heading: Str) -> Text? {
  var latin = ""
  for letter in heading.chars { latin.push_char(latin_twin(letter)) }
  name = units.plain_name(latin)
  if csv.column_names<Order>().has(name) { name } else { none }
}

// The CSV reader refuses a heading that's repeated, so an extra column's gets its number added.
fn with_distinct_headings(text: Str) -> Text {
  var header = csv.reader(text, ','), taken = Set<Text>(), changes = List<csv.Change>()
  if not header.next() { return text }
  for column, heading in header.row {
    if our_heading(heading) is some(ours) {
      if taken.add(ours) { continue }
      fail csv.RecordError {
        column: ours,
        line: header.line,
        message: "two columns have this heading",
      }
    }

    var name = copy heading
    while not taken.add(name.trim()) { name.add(" (column {column + 1})") }
    if name != heading { changes.push(:set(header.row_number, column, name)) }
  }

  with_header_changes(text, changes)
}

// Writes our headings plainly. A column that may be missing would otherwise go unnoticed.
fn with_plain_headings(text: Str) -> Text {
  var header = csv.reader(text, ','), changes = List<csv.Change>()
  if not header.next() { return text }
  for column, heading in header.row {
    if our_heading(heading) is some(name) { changes.push(:set(header.row_number, column, name)) }
  }

  with_header_changes(text, changes)
}

fn with_header_changes(text: Str, changes: [csv.Change]) -> Text {
  if changes.is_empty() { return text }
  csv.with_changes(text, csv.Writer.for_programs(','), changes) catch csv.MissingRow(_) {
    panic("the header was just read")
  }
}

// People write " for an inch or for a ditto, but in a CSV it opens a cell that runs on to the next
// one. The orders in between would be missing from the report.
fn require_separate_rows(text: Str) {
  var rows = csv.named_reader(text, ','), has_orders = false
  header_line = rows.line
  while rows.next() {
    has_orders = true
    if first_with_line_break(rows.row) is some(at) and is_several_rows(rows.row) {
      fail stray_quote(rows.names[at], rows.line)
    }
  }

  // A heading of one line has swallowed nothing, so its commas don't count.
  headings: List<Text> = rows.names.map(name => if name.has('\n') { name } else { "" })

  // A header that has swallowed every order may have any number of cells.
  if first_with_line_break(headings) is not none and (is_several_rows(headings) or not has_orders) {
    fail stray_quote("the header", header_line)
  }
}

fn first_with_line_break(cells: [Text]) -> Int? { cells.find_where(cell => cell.has('\n')) }

// A note may have several lines too, but they don't each have the commas of a whole row.
fn is_several_rows(cells: [Text]) -> Bool {
  cells.join(",").lines().count(line => line.count(",") >= cells.size - 1) > 1
}

fn stray_quote(column: Str, line: Int) -> csv.RecordError {
  csv.RecordError {
    column,
    line,
    message: "a quote mark runs into the next row",
    hint: "write inches and dittos out in words",
  }
}
