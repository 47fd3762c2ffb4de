// These tests call the real Python, with sample factors.
import ./sample_table { Sample }

with OldTable = Sample {}

test "abbreviations are resolved whatever their case, full stops and plural" {
  expect OldTable.resolve(each("lb", "LBS", " lbs. ", "Pounds")) == "pound"
  expect OldTable.resolve(each("fl oz", "Fl. Oz.", "fl.oz")) == "fluid ounce"
  expect OldTable.resolve("c/s") == "case"
  expect OldTable.resolve(each("", "furlong", "ms")) is none
}

test "factors keep the digits that were typed" {
  entries = OldTable.entries()
  expect entries.has(Entry { product: "", source: "pound", target: "kilogram", factor: "0.4536" })
  expect entries.has(Entry { product: "flour", source: "sack", target: "pound", factor: "50" })
}

fn old_answer(quantity: Str, source: Str, target: Str, product: Str = "") -> Answer {
  OldTable.convert(Request { product, quantity, source, target })
}

test "the old module looks up one pair at a time" {
  expect old_answer("10", "kg", "lb") == :converted("22")
  expect old_answer("24", "ea", "dz") == :converted("2")
  expect old_answer("1/10", "yd", "ft") == :converted("0.3")
  expect old_answer("1", "yd", "in") == :no_factor
  expect old_answer("1", "yd", "furlong") == :unknown_unit
}

test "a product's factor comes before the general one" {
  expect old_answer("10", "l", "kg") == :converted("10")
  expect old_answer("10", "l", "kg", product: " Olive Oil") == :converted("9.16")
}

test "a quantity that no float holds is reported" {
  expect old_answer("9".repeat(each(308, 400, 5000)), "kg", "g") == :out_of_range
}
