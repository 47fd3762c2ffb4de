fn equations(definitions: [Definition]) -> List<Text> {
  definitions.map(each => "{each.place()}: {each.left.text()} = {each.right.text()}")
}

test "definitions are read with their lines, past comments and blank lines" {
  definitions = Definitions.read("\u{feff}# Lengths\r\n\r\n12 in = ft  # exactly\r\nyd=3\tft")
  expect equations(definitions.general) == ["line 3: 12 inch = 1 foot", "line 4: 1 yard = 3 foot"]
}

test "a product's sections are joined" {
  definitions =
    Definitions.read("[Oil #2] # thin\nbtl = 3/4 l\n[flour]\n[oil #2]\ndensity = .9 kg/l")
  expect definitions.general.is_empty() and definitions.products.keys() == ["oil #2", "flour"]
  expect equations(definitions.products.get("oil #2")?.lines else [])
    == ["line 2: 1 bottle = 0.75 litre", "line 5: 1 litre = 0.9 kilogram"]
}

fn mistake_in(text: Str) -> Mistake? {
  _ = Definitions.read("\n{text}") catch e {
    expect e.line == 2
    return e.mistake
  }

  none
}

test "each kind of mistake is reported with its line" {
  expect mistake_in("foot 12 inch") == :no_equals
  expect mistake_in(each("[]", "[oil", "[oil] case = 12 ea")) == :bad_heading
  expect mistake_in(each("a = 0 kg", "a = -1 kg", "a = 1,000 g", "a = 12in", "0 a = kg"))
    == :bad_number
  expect mistake_in(each("a = 12", "a =", "= 1 kg", "a = 1 1/2 kg", "a = b = c")) == :bad_unit
  expect mistake_in(each("a/b = 1 kg", "a^2 = 1 kg")) == :compound_name
  expect mistake_in("density = 1 kg/l") == :general_density
}

test "a heading's days go with each line under it" {
  definitions = Definitions.read("""
    [flour] from 2024-03-01 until 2024-12-31  # the new mill
    sack = 25 kg
    [Flour]  # from 2020-01-01
    pallet = 40 sacks
    [oil]
    [screw #8] until 2024-02-29
    """)

  expect (definitions.products.get("flour")?.lines else []).map(line => line.days)
    == [Span.read("from 2024-03-01 until 2024-12-31"), none]
  expect definitions.products.map((name, product) => (name, product.has_dated_heading))
    == [("flour", true), ("oil", false), ("screw #8", true)]
}

test "nothing but its days and a comment may follow a heading" {
  rest =
    each("from 2023-02-29", "until", "from 2024-03-02 until 2024-03-01", "until 2024-03-01 ish")
  expect mistake_in("[flour] {rest}") == :bad_days
  expect mistake_in(each("[flour] 2024-03-01", "[] from 2024-03-01")) == :bad_heading
}

test "a packs as line names a product as a heading does, and has its heading's days" {
  definitions = Definitions.read("""
    [bolt]
    packs as [ Screw  #8 ]  # not [nail]
    # packs as [rivet]
    [bolt] from 2024-03-01
      Packs  As[m=8]
    """)

  expect definitions.products.keys() == ["bolt"]
  expect definitions.products.values()[0].shares == [
    Share { line: 2, source: "screw #8", written: "Screw  #8", days: none },
    Share { line: 5, source: "m=8", written: "m=8", days: Span.read("from 2024-03-01") },
  ]
}

test "a packs as line needs a heading above it, and just one name in brackets" {
  expect mistake_in("packs as [oil]\n[oil]") == :general_share
  rest = each(
    "",
    "oil",
    "[oil",
    "oil]",
    "[ ]",
    "# [oil]",
    "for [oil]",
    "[oil] [brine]",
    "[oil] from 2024-03-01",
    "[oil] case = 9 l",
  )
  expect Definitions.read("[p]\npacks as {rest}") fails BadLine { line: 2, mistake: :bad_share }
}

test "a unit's name may begin with the words packs as" {
  expect equations(Definitions.read("packs as sold = 6 ea\npacks as = 2 ea  # [oil]").general)
    == ["line 1: 1 packs as sold = 6 each", "line 2: 1 packs as = 2 each"]
}

test "a comment ends at a bare carriage return" {
  definitions = Definitions.read("# Weights\rlb = 0.45 kg\rlb = 0.5 kg\r")
  expect equations(definitions.general)
    == ["line 2: 1 pound = 0.45 kilogram", "line 3: 1 pound = 0.5 kilogram"]
}

table Ending | text: Str {
  lf         | "\n"
  crlf       | "\r\n"
  cr         | "\r"
}

table Content | text: Str {
  comment     | "# note"
  definition  | "a = 2 kg"
  both        | "a = 2 kg # note"
  blank       | " "
}

test "every definition is read with its own line, however the lines end" (
  lines: List<(Content, Ending)>,
) {
  var file = "", expected = List<Text>()
  for at, (content, ending) in lines {
    file.add("{content.text}{ending.text}")
    if content is :definition | :both { expected.push("line {at + 1}: 1 a = 2 kilogram") }
  }

  expect equations(Definitions.read(file).general) == expected
}
