// Reads a CSV of past orders.
import csv
import ./fraction { Fraction }
import ./header { Header }

// Two bare " marks for inches make one cell of all that's between them. `require_separate_rows`
// misses that if one of the rows is short of a cell.
type UnitCell = Text
  where not (it.has(',') and it.has('\n')),
    "runs into the next row. For inches, write inch and not a quote mark"

// Ditto marks do the same. A cell of several lines may have commas, but not the three of an order.
fn has_swallowed_order(cell: Str) -> Bool { cell.count(",") >= 3 and cell.has('\n') }

type OrderCell = Text
  where not has_swallowed_order(it),
    "runs into the next row. Write the order out, and not a ditto mark"

type DateCell = Text
  where not has_swallowed_order(it),
    "runs into the next row. Write the date out, and not a ditto mark"

type ProductCell = Text
  where not has_swallowed_order(it),
    "runs into the next row. Write the product out, and not a ditto mark"

// The price is for one of the unit that the order was converted to.
pub data Order {
  id: OrderCell,
  date: DateCell = "",  // As it was written, which needn't be a day.
  product: ProductCell = "",
  quantity: Fraction,
  source: UnitCell,
  target: UnitCell,
  price: Fraction? = none,
}

Order is csv.Csv { id as "order", source as "from", target as "to" }

pub data OrderFile { orders: List<Order>, has_date_column: Bool }

pub fn read(text: Str) -> OrderFile {
  // The header is rewritten in two steps. The rows can't be checked until its headings are
  // distinct. But the check has to see ours as they were typed, since it looks for their line
  // breaks, and names them in its message.
  header = Header.read(text, csv.column_names<Order>())
  numbered = header.with_extras_numbered(text)
  require_separate_rows(numbered)
  plain = header.with_ours_plain(numbered)

  options = csv.RecordOptions { allow_missing: ["date", "product", "price"], trim_cells: true }
  OrderFile { orders: csv.decode<Order>(plain, ',', options), has_date_column: header.has("date") }
}

// People write " for an inch or for a ditto, but in a CSV it opens a cell that runs on to the next
// one. The orders in between would be missing from the report.
fn require_separate_rows(text: Str) {
  var rows = csv.named_reader(text, ','), has_orders = false
  header_line = rows.line
  while rows.next() {
    has_orders = true
    if first_with_line_break(rows.row) is some(at) and is_several_rows(rows.row) {
      fail stray_quote(rows.names[at], rows.line)
    }
  }

  // A heading of one line has swallowed nothing, so its commas don't count.
  headings: List<Text> = rows.names.map(name => if name.has('\n') { name } else { "" })

  // A header that has swallowed every order may have any number of cells.
  if first_with_line_break(headings) is not none and (is_several_rows(headings) or not has_orders) {
    fail stray_quote("the header", header_line)
  }
}

fn first_with_line_break(cells: [Text]) -> Int? { cells.find_where(cell => cell.has('\n')) }

// A note may have several lines too, but they don't each have the commas of a whole row.
fn is_several_rows(cells: [Text]) -> Bool {
  cells.join(",").lines().count(line => line.count(",") >= cells.size - 1) > 1
}

fn stray_quote(column: Str, line: Int) -> csv.RecordError {
  csv.RecordError {
    column,
    line,
    message: "a quote mark runs into the next row",
    hint: "write inches and dittos out in words",
  }
}
