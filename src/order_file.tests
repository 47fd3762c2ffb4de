import random
import ./helpers { number }

const our_headings: List<Text> = ["order", "date", "product", "quantity", "from", "to", "price"]

test "a quantity that isn't a number is refused with its line" {
  expect read(
    "order,quantity,from,to\nA,1,kg,g\nB,{each("", "ten", "1/0")},kg,g"
  ) fails csv.RecordError { column: "quantity", line: 3, .. }
}

// ## Headings

test "a product and a price are read from columns that have a capital" {
  [order] =
    read("order,Product,quantity,from,to,Price\nA,Oil,1,l,kg,2").orders else panic("one order")
  expect order.product == "Oil" and order.price == number("2")
}

type Heading = lower | capital | upper | padded

fn Heading.write(self, name: Str) -> Text {
  match self {
    :lower => name
    :capital => "{name[..1].upper_ascii()}{name[1..]}"
    :upper => name.upper_ascii()
    :padded => " {name.upper_ascii()} "
  }
}

table Space | text: Str {
  absent    | ""
  tab       | "\t"
  no_break  | "\u{a0}"
  thin      | "\u{2009}"
  narrow    | "\u{202f}"
  wide      | "\u{3000}"
}

table Invisible   | text: Str {
  absent          | ""
  soft_hyphen     | "\u{ad}"
  zero_width      | "\u{200b}"
  left_to_right   | "\u{200e}"
  word_joiner     | "\u{2060}"
  byte_order_mark | "\u{feff}"
}

// A way to write a heading that leaves it looking like itself.
data Disguise { heading: Heading, before: Space, after: Space, invisible: Invisible, at: u8 }

fn Disguise.write(self, name: Str) -> Text {
  word = @heading.write(name)
  at = @at % (word.size + 1)
  "{@before.text}{word[..at]}{@invisible.text}{word[at..]}{@after.text}"
}

test "every column is read, however its heading is written and wherever it is" (
  headings: [Disguise; 7],
  seed: u64,
  has_byte_order_mark: Bool,
  has_blank_line: Bool,
) {
  var columns = [
    ("order", "Po"),
    ("date", "May"),
    ("product", "Oil"),
    ("quantity", "3"),
    ("from", "L"),
    ("to", "Kg"),
    ("price", "2"),
  ]

  var rng = random.new(seed)
  rng.shuffle(edit columns)
  header = List.filled_by(7, at => headings[at].write(columns[at].0)).join(",")
  start =
    "{if has_byte_order_mark { "\u{feff}" } else { "" }}{if has_blank_line { "\n" } else { "" }}"
  file = "{start}{header}\n{columns.map(column => column.1).join(",")}"
  expect read(file).has_date_column
  expect read(file).orders == [
    Order {
      id: "Po",
      date: "May",
      product: "Oil",
      quantity: number("3"),
      source: "L",
      target: "Kg",
      price: number("2"),
    },
  ]
}

test "a heading is read despite a Cyrillic or Greek letter that looks just like its own" {
  header = each(
    "\u{43e}rder,\u{501}ate,\u{440}roduct,\u{51b}uantit\u{443},fr\u{3bf}m,to,pr\u{456}\u{441}\u{435}",
    "order,d\u{430}te,\u{420}R\u{41e}DU\u{421}\u{422},QUANTIT\u{423},FRO\u{41c},TO,PR\u{406}C\u{415}",
    "order,D\u{410}TE,\u{3a1}R\u{39f}DUC\u{3a4},QU\u{391}\u{39d}TIT\u{3a5},FRO\u{39c},TO,PR\u{399}C\u{395}",
  )

  expect read("{header}\n1,2,3,4,5,6,7") == read("{our_headings.join(",")}\n1,2,3,4,5,6,7")
  expect read(header).has_date_column
}

test "two columns that match one of our headings are refused, by that heading" (
  headings: [Disguise; 2],
) {
  for name in our_headings {
    others = our_headings.filter(other => other != name).join(",")
    _ = read(
      "{headings[0].write(name)},{others},{headings[1].write(name)}"
    ) catch csv.RecordError(e) {
      expect e.column == name and e.message == "two columns have this heading"
      continue
    }

    panic("it was read")
  }
}

test "a heading in full-width letters, or with a Braille blank or a NUL, is an extra column" {
  heading = each("\u{ff44}\u{ff41}\u{ff54}\u{ff45}", "date\u{2800}", "date\u{0}")
  found = read("order,{heading},quantity,from,to\nA,2024-03-01,1,kg,g")
  expect found == read("order,quantity,from,to\nA,1,kg,g") and not found.has_date_column
}

// Headings that aren't ours, as they're written in a file.
table Extra | text: Str {
  note      | "note"
  padded    | " note "
  numbered  | "note (column 2)"
  empty     | ""
  space     | " "
  invisible | "\u{200b}"
  longer    | "unit price"
  id        | "id"
  source    | "source"
  cyrillic  | "\u{442}\u{43e}"
  inches    | `"size ("")"`
  commas    | `"a,b,c,d,e,f,g,h,i,j,k,l"`
  two_lines | "\"unit\nsize\""
}

test "extra columns change nothing, whatever their headings and wherever they are" (
  extras: [Extra; 5],
  seed: u64,
) {
  plain = read("{our_headings.join(",")}\n1,2,3,4,5,6,7")
  var columns = List.filled_by(7, at => (our_headings[at], "{at + 1}")), rng = random.new(seed)
  for extra in extras { columns.push((extra.text, "9")) }
  rng.shuffle(edit columns)
  file = "{columns.map(column => column.0).join(",")}\n{columns.map(column => column.1).join(",")}"
  expect read(file) == plain and plain.has_date_column
}

// ## Stray quote marks

test "a bare inch mark can't swallow the orders that follow it" {
  expect read("order,quantity,from,to\nA,5,\",cm\nB,6,kg,g\nC,7,\",cm") fails csv.RecordError {
    column: "from",
    line: 2,
    ..,
  }

  expect read("order,quantity,from,to\nA,5,cm,\"\nB,6,cm,\"") fails csv.RecordError {
    column: "to",
    line: 2,
    ..,
  }

  expect read("order,quantity,from,to\nA,5,\"\"\"\",cm").orders.map(order => "{order.source}")
    == [`"`]
}

test "a bare inch mark can't swallow an order, even if its row is short of a cell" {
  (column, rows) =
    each(("from", "A,rope,5,\",ft\nB,rope,6,\",ft,1"), ("to", "A,rope,5,ft,\"\r\nB,rope,6,ft,\",1"))

  _ = read("order,product,quantity,from,to,price\n{rows}") catch csv.RecordError(e) {
    expect e.column == column and e.line == 2
    return
  }

  panic("it was read")
}

test "a ditto mark, or an inch mark in an extra column, can't swallow an order" {
  expect read(
    "order,product,quantity,from,to\nA,flour,1,sack,kg\nB,\",2,sack,kg\nC,\",3,kg,g"
  ) fails csv.RecordError { column: "product", line: 3, .. }

  expect read(
    "order,quantity,from,to,size\nA,1,kg,g,\"\nB,2,tn,kg,\nC,3,kg,g,12\""
  ) fails csv.RecordError { column: "size", line: 2, .. }
}

test "a quote mark in the header can't swallow an order" {
  rest = each("A,1,kg,g,5\"\nB,1,kg,g,5", "A,1,kg,g\",5")
  expect read("order,quantity,from,to,\"\n{rest}") fails csv.RecordError { line: 1, .. }
  expect read("order,\"unit\nsize\",quantity,from,to\nA,5,1,kg,g").orders.size == 1
}

test "dittos for a date can't swallow an order, even if a row is short of a cell" {
  price = each("", ",1")
  expect read(
    "order,date,quantity,from,to,price\nA,\",5,kg,g{price}\nB,\",6,kg,g,1"
  ) fails csv.RecordError { column: "date", line: 2, .. }
}

test "dittos for a product can't swallow an order, even if a row is short of a cell" {
  price = each("", ",1")
  expect read(
    "order,product,quantity,from,to,price\nA,\",5,kg,g{price}\nB,\",6,kg,g,1"
  ) fails csv.RecordError { column: "product", line: 2, .. }
}

test "a product may have a line break, or three commas, but not both" {
  header = "order,product,quantity,from,to"
  product = each("oil, olive,\nvirgin", "nuts, raw, whole, shelled")
  expect read("{header}\nA,\"{product}\",1,kg,g").orders[0].product == product
  expect read("{header}\nA,\"nuts, raw,\nwhole, shelled\",1,kg,g") fails csv.RecordError {
    column: "product",
    ..,
  }
}

test "a note that's properly quoted may have commas and several lines" {
  note = "\"Acme, Inc.\n12 High St, Leeds\""
  file = each(
    "note,order,quantity,from,to\n{note},A,1,kg,g\n{note},B,1,kg,g",
    "order,quantity,from,to,note\nA,1,kg,g,{note}\nB,1,kg,g,{note}",
  )

  expect read(file).orders.map(order => order.id) == ["A", "B"]
}

// A cell as someone might type it, with no thought for how a CSV is quoted.
type Typed = plain | mark | opening | closing

fn Typed.write(self, cell: Str) -> Text {
  match self {
    :plain => cell
    :mark => `"`
    :opening => "\"{cell}"
    :closing => "{cell}\""
  }
}

test "a file is refused, or else each line that was typed is an order" (
  marks: [(u8, u8, Typed); 2],
  in_one_column: Bool,
  has_crlf: Bool,
) {
  header: List<Text> = ["note", "order", "product", "quantity", "from", "to", "size"]
  var rows = [header] + List.filled(3, List<Text>.filled(7, "1"))
  for (row, column, typed) in marks {
    at = if in_one_column { marks[0].1 } else { column }
    rows[row % 4][at % 7] = typed.write(rows[row % 4][at % 7])
  }

  file = rows.map(row => row.join(",")).join(if has_crlf { "\r\n" } else { "\n" })
  orders = read(file).orders catch _ {
    expect file.has('"')
    return
  }

  // Two marks in one line may quote a cell of it, but never join it to another line.
  expect orders.size == 3
}

// An order has at least four cells.
type CellCount = Int where 4 <= it <= 7

test "dittos in any of our columns stop the run, even among rows that are short of cells" (
  sizes: [CellCount; 2],
  seed: u64,
) {
  var header = copy our_headings, rng = random.new(seed)
  rng.shuffle(edit header)
  expect read("{header.join(",")}\n1,1,1,1,1,1,1").orders.size == 1
  for column in 0..7 {
    for last in 1..=2 {
      var rows = [sizes[0], sizes[1], 7].map(size => List<Text>.filled(size, "1"))
      rows[0][min(column, sizes[0] - 1)] = `"`
      if edit rows[last].get(column) is some(cell) { cell = `"` }
      expect read(([header] + rows).map(row => row.join(",")).join("\n")) fails _
    }
  }
}
