// Cases that are written out by hand. The tests on made-up files are in worlds/.
import ./helpers { catalog_of, number, refusal_text }

// Four general lines, so a product's heading that follows them is on line 5.
const general = "g = 1/1000 kg\nlb = 0.45359237 kg\ndozen = 12 ea\nhr = 3600 s\n"

fn Catalog.factor(self, source: Str, target: Str, product: Str) -> Text {
  @convert(number("1"), source, target, product).exact()
}

// Every order of three lines.
fn in_each_order(lines: [Text; 3]) -> Text {
  (a, b, c) = each((0, 1, 2), (0, 2, 1), (1, 0, 2), (1, 2, 0), (2, 0, 1), (2, 1, 0))
  "{lines[a]}\n{lines[b]}\n{lines[c]}\n"
}

// ## Packs and densities

test "each product has its own packs" {
  catalog = catalog_of("{general}[oil]\ncase = 12 btl\nbtl = 3/4 l\n[flour]\ncase = 10 kg")
  expect catalog.factor("cs", "l", " OIL") == "9" and catalog.factor("cs", "g", "flour") == "10000"
  expect catalog.factor("cs", "kg", each("", "sugar")) fails :unknown_unit("case")
  expect catalog.factor("kg", "g", "sugar") == "1000"
}

test "a density serves only its own product" {
  catalog = catalog_of("{general}[oil]\ndensity = 0.916 kg/l\n[vinegar]\nbtl = 1 l")
  expect catalog.factor("l", "g", "oil") == "916"
  expect catalog.factor("kg/hr", "l/hr", "oil") == "250/229"
  expect catalog.factor("l", "kg", each("", "vinegar", "sugar")) fails :needs_density
  expect catalog.factor("kg", "m", "oil") fails :different_kinds
}

test "a density has to be a weight over a volume" {
  expect refusal_text("{general}[oil]\ndensity = {each("1 l/kg", "1 kg", "1 kg/m^2")}")
    == "line 6: a density is a weight over a volume, as in 0.916 kg/l"
}

test "a pack's two sizes don't make a density of a line that isn't one" {
  line = each("200 l/drum", "1/260 drum/kg", "10/13 l/kg", "1 kg/kg", "25 kg/sack", "2.6 kg/ea")
  sizes = each("drum = 260 kg\ndrum = 200 l", "drum = 200 l\ndrum = 260 kg")
  expect refusal_text("{general}[syrup]\n{sizes}\nsack = 25 kg\nea = 2 l\ndensity = {line}")
    == "line 10: a density is a weight over a volume, as in 0.916 kg/l"
}

test "no pack or piece stands in for a density" {
  packs = each("drum = 200 l\ndrum = 183.2 kg", "ea = 1 l\nea = 916 g", "l = 0.916 kg")
  expect refusal_text("{general}[oil]\n{packs}").contains("turns weight into volume")
  expect refusal_text("{general}[oil]\n{packs}\ndensity = 916 g/l") == "accepted"
}

// ## Piece sizes

test "a pack's count and weight give the weight of a piece" {
  catalog = catalog_of("{general}[eggs]\ntray = 30 ea\ntray = 1710 g")
  expect catalog.factor("dz", "g", "eggs") == "684"
  expect catalog.factor("dz", "l", "eggs") fails :needs_density
  expect catalog.factor("dz", "g", "") fails :different_kinds
}

test "a piece size is found, whichever of a unit's lines is first" {
  lines = in_each_order(["x = 1 kg^2", "x = 4 ea^2", "x = 8 ea^3/kg"])
  expect catalog_of("{general}[p]\n{lines}").factor("ea", "kg", "p") == "0.5"
}

test "a piece can't be a density in disguise, or a bare number" {
  lines = each(
    "ea = 0.916 kg/l\ntin = 5 l*ea",
    "drum = 200 l\ndrum = 183.2 kg/ea",
    "sack = 25 kg\nsack = 20 kg/ea",
  )

  expect refusal_text("{general}[oil]\n{lines}").contains("equates different kinds")
}

// ## The old units' kinds

test "a product can't make a volume a weight, even by way of its pieces" {
  lines = each("gal = 12 lb", "gal = 4 ea\nea = 3 lb")
  expect refusal_text("{general}[honey]\n{lines}")
    == "line 6: the gallon has to be defined as a volume"
}

test "a product may weigh an old count, if it has a piece size to count it by" {
  expect refusal_text("{general}[nails]\ngross = 1 kg")
    == "line 6: the gross has to be defined as a count"
  expect catalog_of("{general}[nails]\ngross = 720 g\nea = 5 g").factor("gro", "dz", "nails")
    == "12"
}

// ## Contradictions

test "a loop may pass through a density" {
  expect refusal_text("{general}[oil]\ndensity = 900 g/l\ndrum = 200 l\ndrum = 190 kg") == """
    line 8: these definitions contradict each other
        1 drum
      = 190 kilogram  line 8: drum = 190 kg
      = 190000 gram   line 1: g = 1/1000 kg
      = 1900/9 litre  line 6: density = 900 g/l
      = 19/18 drum    line 7: drum = 200 l
    """
}

test "a product can't contradict itself or a general unit" {
  lines = each("dozen = 13 ea", "density = 1 kg/l\ndensity = 2 kg/l", "ea = 50 g\ndz = 1 lb")
  expect refusal_text("{general}[buns]\n{lines}").contains("contradict")
}

test "a contradiction can't hide behind another way to type the same name" {
  lines = each(
    "[caf\u{e9}]\nsack = 60 kg\n[cafe\u{301}]\nsack = 69 kg",
    "[Weißbier]\ncase = 10 l\n[WEISSBIER]\ncase = 12 l",
    "[olive oil]\ncase = 10 l\n[olive\u{a0}oil]\ncase = 12 l",
    "half pallet = 10 kg\nhalf  pallet = 12 kg",
    "\u{feff}lb = 0.5 kg",
  )

  expect refusal_text("{general}{lines}").contains("contradict")
}

// ## Units that are too large

test "a unit that's too large to convert is refused, in a definition and in a conversion" {
  expect refusal_text("{general}[oil]\ndensity = 1 kg/l\nheap = kg^400")
    .ends_with("too large to work with")
  expect catalog_of("{general}[oil]\ndensity = 1 kg/l")
    .factor("kg^400", "kg^400", "oil") fails :too_large
}

test "a unit may have a power of 1,000, or a size of 19,000 digits" {
  size = "7".repeat(19_000)
  expect catalog_of("{general}heap = {size} kg").factor("heap", "kg", "") == size
  expect catalog_of(general).factor("g^1000", "kg^1000", "") == "0.{"0".repeat(2999)}1"
  expect refusal_text("{general}heap = {"7".repeat(21_000)} kg").ends_with("too large to work with")
}

test "the order of lines doesn't decide whether a unit is too large" {
  long = "7".repeat(21_000)
  (heading, lines) = each(
    ("[p]\ndensity = 1 kg/m^3", ["a = kg/m^3", "a = kg/kg", "b = a^400"]),
    ("", ["a = kg", "{long} a = {long} kg", "b = a"]),
  )

  expect (refusal_text("{heading}\n{in_each_order(lines)}") == "accepted")
    == (refusal_text("{heading}\n{lines.join("\n")}") == "accepted")
}
