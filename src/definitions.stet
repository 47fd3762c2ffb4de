// Reads a file of definitions, such as units.txt. Whether they agree is for catalog.stet to say.
import ./days { Day, Span }
import ./fraction { Fraction }
import ./units { Amount, Unit }

pub type Subject = unit(Text) | density

// Says that two amounts are equal. A density of 0.9 kg/l says that 1 litre is 0.9 kilogram.
pub data Definition {
  line: Int?,  // A definition that's built in has none.
  text: Text,
  subject: Subject,
  left: Amount,
  right: Amount,
  days: Span? = none,       // These are from its heading, and from that of any line that shares it.
  shared_by: Text? = none,  // The product that has it by a `packs as` line.
}

// With no date, no dated line is in force, even one that covers every day.
pub fn Definition.is_in_force(self, day: Day?) -> Bool {
  span = @days else return true
  day is some(known) and span.has(known)
}

pub fn in_force(lines: [Definition], day: Day?) -> List<Definition> {
  lines.filter(line => line.is_in_force(day))
}

pub fn Definition.place(self) -> Text {
  if @line is some(line) { "line {line}" } else { "built in" }
}

// The right side over the left. Multiplying by this changes an amount's unit and nothing else.
pub fn Definition.ratio(self) -> Amount { @right.times(@left, -1) }

// The units that it rests on. A density defines no unit, so it needs those on both of its sides.
pub fn Definition.needs(self) -> List<Text> {
  names = @right.unit.powers.keys()
  if @subject is :density { names + @left.unit.powers.keys() } else { names }
}

// A `packs as` line.
pub data Share {
  line: Int,
  source: Text,   // The product whose packs are shared.
  written: Text,  // Its name as this line has it.
  days: Span?,    // These are from the line's heading.
}

// All that's under a product's headings, whatever their dates.
pub data Product {
  lines: List<Definition> = [],
  shares: List<Share> = [],
  has_dated_heading: Bool = false,  // There needn't be any lines under it.
}

pub data Definitions { general: List<Definition> = [], products: Map<Text, Product> = Map() }

pub fn Definitions.product(self, name: Str) -> read Product {
  @products.get(name) else panic("it has a heading")
}

// The definitions that are written under the product's headings.
pub spec fn Definitions.own(self, product: Str) -> [Definition] {
  found = @products.get(product) else return []
  found.lines
}

pub spec fn Definitions.shares_of(self, product: Str) -> [Share] {
  found = @products.get(product) else return []
  found.shares
}

pub table Mistake | message: Str {
  no_equals       | "expected a definition, as in: foot = 12 inch"
  bad_heading     | "expected a product, as in: [olive oil]"
  bad_days        | "expected real days in order, as in: [flour] from 2024-03-01 until 2024-12-31"
  bad_number      | "expected a number above 0, as in 12, 0.25 or 1/3, and then a space"
  bad_unit        | "expected a unit, as in lb, kg/l or m^3"
  compound_name   | "the left side has to be a single unit"
  general_density | "a density has to be under a product's heading"
  bad_share       | "expected one product in brackets, as in: packs as [olive oil]"
  general_share   | "a \"packs as\" line has to be under a product's heading"
}

pub data BadLine { line: Int, mistake: Mistake }

pub fn Definitions.read(text: Str) -> Definitions {
  var definitions = Definitions {}, heading: Heading? = none

  // A bare CR ends a line too, or a comment would hide the lines after it.
  unified = text.replace("\r\n", "\n").replace("\r", "\n")
  for index, whole_line in unified.trim_prefix("\u{feff}").lines() {
    line = index + 1
    content = without_comment(whole_line)
    if content.is_empty() { continue }
    if content.starts_with("[") {
      next = read_heading(whole_line) catch mistake { fail BadLine { line, mistake } }
      edit product = definitions.products.get_or_insert(next.product, Product {})
      if next.days is not none { product.has_dated_heading = true }
      heading = next
      continue
    }

    if is_share(content) {
      above = heading else fail BadLine { line, mistake: :general_share }
      share = read_share(line, whole_line, above.days)
        else fail BadLine { line, mistake: :bad_share }
      definitions.products.get_or_insert(above.product, Product {}).shares.push(share)
      continue
    }

    definition = read_definition(line, content) catch mistake { fail BadLine { line, mistake } }
    if heading is some(above) {
      placed = Definition { ..definition, days: above.days }
      definitions.products.get_or_insert(above.product, Product {}).lines.push(placed)
    } else if definition.subject is :density {
      fail BadLine { line, mistake: :general_density }
    } else {
      definitions.general.push(definition)
    }
  }

  definitions
}

fn without_comment(line: Str) -> Str { line.cut('#').0.trim() }

data Heading { product: Text, days: Span? }

// A product's name in brackets, and what's between that and any comment.
data Bracketed { product: Text, written: Str, rest: Str }

// The name may have a # in it, as in [screw #8].
fn read_bracketed(line: Str) -> Bracketed? {
  (inside, after) = (try line.cut('[').1).cut(']')
  product = units.plain_name(inside)
  if product.is_empty() { return none }
  Bracketed { product, written: inside.trim(), rest: without_comment(try after) }
}

fn read_heading(line: Str) -> Heading {
  Bracketed { product, rest, .. } = read_bracketed(line) else fail Mistake.bad_heading
  match rest.words().first() {
    none => Heading { product, days: none }
    some("from" | "until") => Heading { product, days: Span.read(rest) else fail Mistake.bad_days }
    some(_) => fail Mistake.bad_heading
  }
}

// Whether it's meant as a `packs as` line. A unit may have those words, as in: packs as sold = 6 ea
fn is_share(content: Str) -> Bool {
  opens_share(content)
    or (not content.has('=') and units.plain_name(content).words().list() is ["packs", "as", ..])
}

fn opens_share(text: Str) -> Bool {
  text.cut('[') is (before, some(_)) and units.plain_name(before) == "packs as"
}

fn read_share(line: Int, text: Str, days: Span?) -> Share? {
  if not opens_share(text) { return none }
  Bracketed { product, written, rest } = try read_bracketed(text)
  if rest.is_empty() { Share { line, source: product, written, days } } else { none }
}

fn read_definition(line: Int, text: Str) -> Definition {
  (left_text, some(right_text)) = text.cut('=') else fail Mistake.no_equals
  right = read_amount(right_text)
  if units.plain_name(left_text) == "density" {
    return Definition {
      line,
      text,
      subject: :density,
      left: Amount.one(right.unit.below()),
      right: Amount { number: right.number, unit: right.unit.above() },
    }
  }

  left = read_amount(left_text)
  [name] = left.unit.powers.keys() else fail Mistake.compound_name
  if left.unit != Unit.named(name) { fail Mistake.compound_name }
  Definition { line, text, subject: :unit(name), left, right }
}

// Reads a number and a unit. The number may be left out if it's 1.
fn read_amount(padded: Str) -> Amount {
  text = padded.trim()
  if not units.starts_with_number(text) { return Amount.one(read_unit(text)) }
  digits = text.words().first() else panic("it starts with a number")
  number = Fraction.read(digits) else fail Mistake.bad_number
  if not number.is_positive() { fail Mistake.bad_number }
  Amount { number, unit: read_unit(text[digits.size..]) }
}

fn read_unit(text: Str) -> Unit {
  Unit.read(text) catch _ { fail Mistake.bad_unit }
}
