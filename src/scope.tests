import ./definitions { Definitions }
import ./helpers { number, refusal_text }

test "sizes are derived from base units, in any order" {
  written = Definitions.read("gal = 231 in^3\n12 in = ft\nft = 0.3048 m\nft = 12 in")
  scope = Scope.general(written.general)
  expect scope.measure(Unit.read("gal/l")) == Measure.of(number("3.785411784"))
  expect scope.measure(Unit.read("kg/yd")) fails UnknownUnit { name: "yard" }
}

test "a contradiction is shown with just the definitions that it needs" {
  expect refusal_text("in = 0.0254 m\nft = 12 in\nyd = 3 ft\nmile = 1760 yd\nyd = 35 in") == """
    line 5: these definitions contradict each other
        1 yard
      = 35 inch     line 5: yd = 35 in
      = 35/12 foot  line 2: ft = 12 in
      = 35/36 yard  line 3: yd = 3 ft
    """
}

test "a loop may pass through compound units and what's built in" {
  expect refusal_text("cm = 0.01 m\nml = cm^3\nml = 0.01 l") == """
    line 3: these definitions contradict each other
        1 millilitre
      = 0.01 litre       line 3: ml = 0.01 l
      = 0.00001 metre^3  built in: 1000 litre = metre^3
      = 10 centimetre^3  line 1: cm = 0.01 m
      = 10 millilitre    line 2: ml = cm^3
    """
}

test "a base unit can't be given another size" {
  expect refusal_text(each("kg = 2 kg", "g = 0.001 kg\nkg = 999 g")).contains("contradict")
}

test "a circle is refused, and is a contradiction if it fails to return" {
  expect refusal_text("z = 5 a\na = 2 b\nb = 3 a") == """
    line 3: these definitions contradict each other
        1 a
      = 2 b  line 2: a = 2 b
      = 6 a  line 3: b = 3 a
    """
  expect refusal_text("a = 2 b\nb = 1/2 a").starts_with("line 2: these definitions never reach")
  expect refusal_text("a = 2 b\nb = 1/2 a\nb = 3 kg") == "accepted"
}

test "no general definition links weight to volume" {
  expect refusal_text("litre = 1 kg") == """
    line 1: this turns weight into volume, which takes a product's density line
        1 metre^3
      = 1000 litre     built in: 1000 litre = metre^3
      = 1000 kilogram  line 1: litre = 1 kg
    """
  expect refusal_text("each = 50 g\ng = 0.001 kg")
    .starts_with("line 1: this equates different kinds")
}

test "a unit with no definition is named" {
  expect refusal_text("a = 2 b\nb = 2 kilgram") == `line 2: nothing defines "kilgram"`
}

test "powers of powers are refused before they fill the memory" {
  expect refusal_text(
    each("a = m^1000\nb = a^2", "a = 3 m/m\nb = a^1000\nc = b^1000", "a = b^999\nb = c^999\nc = a")
  ).ends_with("too large to work with")
}

test "an old unit can't be defined as another kind of thing" {
  expect refusal_text("gal = 3.78 kg") == "line 1: the gallon has to be defined as a volume"
  expect refusal_text("oz = 0.03 l") == "line 1: the ounce has to be defined as a weight"
  expect refusal_text("cm = 1 kg") == "line 1: the centimetre has to be defined as a length"
  expect refusal_text("dozen = 12 kg") == "line 1: the dozen has to be defined as a count"
}

test "the unit that has the wrong kind is blamed, and not one that rests on it" {
  expect refusal_text("ml = cm^3\ncm = 1 kg")
    == "line 2: the centimetre has to be defined as a length"
}
