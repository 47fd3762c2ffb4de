// Units as people write them, such as "lbs" or "oz/yd^2", and amounts of them.
import unicode
import ./fraction { Fraction }
import ./measure { Power }
import ./old_table { OldTable }

// A product of named units. No power is 0.
pub type Unit { pub readonly powers: Map<Text, Power> = Map() }

pub data NotAUnit { text: Text }

pub fn Unit.one() -> Unit { Unit {} }

pub spec fn Unit.is_named(self, name: Str) -> Bool {
  @powers.entry_list() is [only] and only.key == name and only.value == 1
}

pub fn Unit.named(name: Str, power: Power = 1) -> Unit {
  claim if power == 1 { result.is_named(name) }

  var unit = Unit {}
  if power != 0 { unit.powers[name] = power }
  unit
}

pub fn Unit.power_of(self, name: Str) -> Power { @powers.get(name) else 0 }

// Returns `self * other^power`.
pub fn Unit.times(self, other: Unit, power: Power) -> Unit {
  var powers = copy @powers
  for name, factor in other.powers {
    powers[name] = measure.add_powers(@power_of(name), factor, power)
  }

  powers.retain((_, each) => each != 0)
  Unit { powers }
}

// What's above the line, as the pound is in pound/gallon.
pub fn Unit.above(self) -> Unit {
  var powers = copy @powers
  powers.retain((_, power) => power > 0)
  Unit { powers }
}

// What's below the line, with positive powers.
pub fn Unit.below(self) -> Unit {
  var below = Unit {}
  for name, power in @powers {
    if power < 0 { below.powers[name] = -power }
  }

  below
}

fn factor_text(name: Str, power: Int) -> Text {
  if power == 1 { name } else { "{name}^{power}" }
}

pub fn Unit.text(self) -> Text {
  above = @above().powers.map((name, power) => factor_text(name, power))
  var text = if above.is_empty() { "1" } else { above.join("*") }
  for name, power in @below().powers { text.add("/{factor_text(name, power)}") }
  text
}

// Names that read the same are the same, whatever their case, spacing or invisible characters.
// Otherwise two that look alike could be given sizes that contradict each other.
pub fn plain_name(text: Str) -> Text {
  visible = unicode.split_where(text, char => unicode.is_default_ignorable(char)).join("")
  unicode.name_key(unicode.words(visible).join(" "))
}

// Returns the full name for an abbreviation of the old module's. Any other name stands for itself.
pub fn read_name(text: Str) -> Text? {
  name = plain_name(text)
  if OldTable.resolve(name) is some(full_name) { return full_name }
  if name.is_empty() or starts_with_number(name) or name.find_in(operators) is not none {
    return none
  }

  // Names are repeated in messages, where an escape code would reach the terminal.
  if name.char_list().any(char => char.is_unsafe_to_print()) { none } else { name }
}

const operators = ascii_set("*/^=")

pub fn starts_with_number(text: Str) -> Bool { text.get(0) is some('0'..='9' | '.' | '-') }

// Reads names that are joined by * and /, from left to right. Each may have a power, as in m^3.
pub fn Unit.read(text: Str) -> Unit {
  // The whole text comes first, since an abbreviation such as c/s has a slash in it.
  if read_name(text) is some(name) { return Unit.named(name) }
  var unit = Unit {}
  for term in text.split('*') {
    for position, part in term.split('/').list() {
      factor = read_factor(part) else fail NotAUnit { text }
      unit = unit.times(factor, if position == 0 { 1 } else { -1 })
    }
  }

  unit
}

fn read_factor(text: Str) -> Unit? {
  if text.trim() == "1" { return Unit {} }
  (name, exponent) = text.cut('^')
  power = try (exponent else "1").trim().to_int()
  Unit.named(try read_name(name), try Power.of(power))
}

pub data Amount { number: Fraction, unit: Unit }

pub fn Amount.one(unit: Unit) -> Amount { Amount { number: Fraction.whole(1), unit } }

// Returns `self * other^power`.
pub fn Amount.times(self, other: Amount, power: Power) -> Amount {
  Amount {
    number: measure.scale(@number, other.number, power),
    unit: @unit.times(other.unit, power),
  }
}

pub fn Amount.text(self) -> Text { "{@number.exact()} {@unit.text()}" }
