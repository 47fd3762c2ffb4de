// Reads a CSV of past orders.
import csv
import ./fraction { Fraction }
import ./header { Header }
import ./stray_quotes { TextCell, UnitCell }

// The price is for one of the unit that the order was converted to.
pub data Order {
  id: TextCell,
  date: TextCell = "",  // As it was written, which needn't be a day.
  product: TextCell = "",
  quantity: Fraction,
  source: UnitCell,
  target: UnitCell,
  price: Fraction? = none,
}

Order is csv.Csv { id as "order", source as "from", target as "to" }

pub data OrderFile { orders: List<Order>, has_date_column: Bool }

pub fn read(text: Str) -> OrderFile {
  // The header is rewritten in two steps. The rows can't be checked until its headings are
  // distinct. But the check has to see ours as they were typed, since it looks for their line
  // breaks, and names them in its message.
  header = Header.read(text, csv.column_names<Order>())
  numbered = header.with_extras_numbered(text)
  stray_quotes.require_separate_rows(numbered)
  plain = header.with_ours_plain(numbered)

  options = csv.RecordOptions { allow_missing: ["date", "product", "price"], trim_cells: true }
  orders = csv.decode<Order>(plain, ',', options) catch csv.RecordError(e) {
    fail stray_quotes.with_advice(e)
  }

  OrderFile { orders, has_date_column: header.has("date") }
}
