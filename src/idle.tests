import ./definitions { Definitions }

// The lines that are left out, of a product that has these.
fn idle_among(text: Str) -> List<Text> {
  lines = Definitions.read("[p]\n{text}").products.get("p")?.lines else []
  missing = missing_units(Scope.general([]), lines)
  lines.filter(line => is_idle(line, missing)).map(line => line.text)
}

test "a line is idle if nothing defines a unit that it needs, or only idle lines do" {
  expect idle_among("load = 9 pallets\npallet = 40 sacks\ndrum = 200 l")
    == ["load = 9 pallets", "pallet = 40 sacks"]
  expect idle_among("load = 9 pallets\npallet = 40 sacks\nsack = 25 kg").is_empty()
}

test "one line that isn't idle is enough to define a unit" {
  expect idle_among("load = 9 pallets\npallet = 2 a*b\npallet = 1000 kg") == ["pallet = 2 a*b"]
}

test "a line can't make a general unit go missing" {
  expect idle_among("l = 2 cups\ndrum = 200 l") == ["l = 2 cups"]
}

test "a density needs the units on both of its sides" {
  density = each("density = 1 sack/l", "density = 180 kg/drum")
  expect idle_among(density) == [density]
}

test "a circle is only idle if it needs something that's missing" {
  expect idle_among("a = 2 b\nb = 3 a").is_empty()
  expect idle_among("a = 2 b\nb = 3 a*sack").size == 2
}
