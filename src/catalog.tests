import ./helpers { number }
import ./refusal { Refusal }

const weights = "g = 1/1000 kg\nlb = 0.45359237 kg\ndozen = 12 ea\nhr = 3600 s\n"

fn catalog_of(products: Str) -> Catalog { Catalog.of(Definitions.read("{weights}{products}")) }

fn Catalog.factor(self, source: Str, target: Str, product: Str) -> Text {
  @convert(number("1"), source, target, product).exact()
}

fn refusal_text(products: Str) -> Text {
  _ = catalog_of(products) catch Refusal(refusal) { return refusal.text() }
  "accepted"
}

test "each product has its own packs" {
  catalog = catalog_of("[oil]\ncase = 12 btl\nbtl = 3/4 l\n[flour]\ncase = 10 kg")
  expect catalog.factor("cs", "l", " OIL") == "9" and catalog.factor("cs", "g", "flour") == "10000"
  expect catalog.factor("cs", "kg", each("", "sugar")) fails :unknown_unit("case")
  expect catalog.factor("kg", "g", "sugar") == "1000"
}

test "a density serves only its own product" {
  catalog = catalog_of("[oil]\ndensity = 0.916 kg/l\n[vinegar]\nbtl = 1 l")
  expect catalog.factor("l", "g", "oil") == "916"
  expect catalog.factor("kg/hr", "l/hr", "oil") == "250/229"
  expect catalog.factor("l", "kg", each("", "vinegar", "sugar")) fails :needs_density
  expect catalog.factor("kg", "m", "oil") fails :different_kinds
}

test "a pack's count and weight give the weight of a piece" {
  catalog = catalog_of("[eggs]\ntray = 30 ea\ntray = 1710 g")
  expect catalog.factor("dz", "g", "eggs") == "684"
  expect catalog.factor("dz", "l", "eggs") fails :needs_density
  expect catalog.factor("dz", "g", "") fails :different_kinds
}

test "no pack or piece stands in for a density" {
  packs = each("drum = 200 l\ndrum = 183.2 kg", "ea = 1 l\nea = 916 g", "l = 0.916 kg")
  expect refusal_text("[oil]\n{packs}").contains("turns weight into volume")
  expect refusal_text("[oil]\n{packs}\ndensity = 916 g/l") == "accepted"
}

test "a loop may pass through a density" {
  expect refusal_text("[oil]\ndensity = 900 g/l\ndrum = 200 l\ndrum = 190 kg") == """
    line 8: these definitions contradict each other
        1 drum
      = 190 kilogram  line 8: drum = 190 kg
      = 190000 gram   line 1: g = 1/1000 kg
      = 1900/9 litre  line 6: density = 900 g/l
      = 19/18 drum    line 7: drum = 200 l
    """
}

test "a product can't contradict itself or a general unit" {
  lines = each("dozen = 13 ea", "density = 1 kg/l\ndensity = 2 kg/l", "ea = 50 g\ndz = 1 lb")
  expect refusal_text("[buns]\n{lines}").contains("contradict")
}

test "a density has to be a weight over a volume" {
  expect refusal_text("[oil]\ndensity = {each("1 l/kg", "1 kg", "1 kg/m^2")}")
    == "line 6: a density is a weight over a volume, as in 0.916 kg/l"
}
