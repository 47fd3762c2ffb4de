fn expanded(text: Str) -> Text { Unit.read(text).text() }

test "old abbreviations are kept, alone and in compound units" {
  expect expanded("Lbs.") == "pound"
  expect expanded("c/s") == "case"
  expect expanded("oz / sq yd") == "ounce/square yard"
  expect expanded("kg*m/s^2") == "kilogram*metre/second^2"
}

test "a name that the old module doesn't know stands for itself" {
  expect expanded(" Half Pallet ") == "half pallet"
}

test "powers are gathered from left to right" {
  expect Unit.read("m*m/hr*m") == Unit.read("h^-1*metres^3")
  expect expanded("1/kg") == "1/kilogram"
  expect Unit.read(each("m/m", "m^0")) == Unit.one()
}

test "malformed units are refused" {
  expect Unit.read(each("", "kg/", "*m", "m^", "m^1.5", "m^2^2", "2 kg", "m^1001")) fails NotAUnit {
    ..,
  }

  expect Unit.read("m^1000*m") fails measure.TooLarge {}
}

test "a name can't hold a control character" {
  expect Unit.read("\x1b[31mbox") fails NotAUnit { .. }
}

// One part of a name, and other ways to type it that a reader would take for the same.
table Part | ways: [Str; 3] {
  letter   | ["a", "A", "\u{200b}a"]
  accent   | ["\u{e9}", "e\u{301}", "\u{c9}\u{ad}"]
  sharp_s  | ["ß", "SS", "ss\u{feff}"]
  sigma    | ["σ", "ς", "Σ"]
  space    | [" b", "\u{a0}b", " \t\u{200b} b"]
}

type Way = Int where 0 <= it <= 2

fn typed(parts: [(Part, Way)]) -> Text { "x{parts.map(((part, way)) => part.ways[way]).join("")}" }

test "two names are the same just if they have the same parts, however those are typed" (
  parts: List<(Part, Way)>,
  others: List<(Part, Way)>,
) {
  plain = typed(parts.map(((part, _)) => (part, Way(0))))
  expect plain_name(" {typed(parts)} ") == plain_name(plain)
  expect Unit.read("{typed(parts)}/kg") == Unit.read("{plain}/kg")
  expect (plain_name(typed(others)) == plain_name(plain))
    == (others.map(each => each.0) == parts.map(each => each.0))
}

test "an old unit is still itself with an invisible character anywhere in it" {
  (written, invisible) = ("fl oz", each("\u{feff}", "\u{200b}", "\u{ad}", "\u{200e}"))
  at = each(0..=written.size)
  expect expanded("{written[..at]}{invisible}{written[at..]}") == "fluid ounce"
}
