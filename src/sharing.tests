import ./helpers { answer, catalog_of, day, refusal_text }

test "the other product needs a heading, anywhere in the file, and nothing under it" {
  expect refusal_text(each("[a]\n[b]\npacks as [A]", "[b]\npacks as [A]\n[a] from 2024-01-01"))
    == "accepted"
  expect refusal_text("[b]\npacks as [A]")
    == "line 2: [b] can't share the packs of [A]: no heading has that name"
}

test "a product can't share its own packs, even from another day" {
  expect refusal_text("[a] until 2023-12-31\nsack = 25 kg\n[a] from 2024-01-01\npacks as [ A ]")
    == "line 4: [a] can't share the packs of [A]: that's the product itself"
}

test "shares make no chain or circle, even if they have no day in common" {
  last = each("a", "c")
  expect refusal_text(
    "[a] until 2023-12-31\npacks as [b]\n[b] from 2024-01-01\npacks as [{last}]\n[c]"
  ) == `line 2: [a] can't share the packs of [b]: that product has a "packs as" line of its own`
}

const oil = "[b]\npacks as [a]\n[a]\ndensity = 0.9 kg/l\ndrum = 200 l\n"

test "a density isn't shared" {
  expect answer(catalog_of(oil), "b", each("drum", "l"), "kg") == "needs the product's density"
  expect answer(catalog_of("{oil}[b]\ndensity = 0.8 kg/l"), "b", "drum", "kg") == "160"
}

test "shared packs don't stand in for a density" {
  both_ways = "{oil}drum = 180 kg\n"
  expect refusal_text(both_ways).lines()[0]
    == "line 6: this turns weight into volume, which takes a product's density line, where [b] shares this line"
  expect refusal_text("{both_ways}[b]\ndensity = 0.8 kg/l").contains("contradict")
  expect refusal_text("{both_ways}[b]\ndensity = 0.9 kg/l") == "accepted"
  expect refusal_text("{oil}gal = 3.4 kg")
    == "line 6: the gallon has to be defined as a volume, where [b] shares this line"
}

test "the each isn't shared, however it's written" {
  catalog = catalog_of("[a]\n{each("each", "2 Pcs")} = 1 kg\ntray = 30 ea\n[b]\npacks as [a]")
  expect answer(catalog, "b", "tray", "ea") == "30"
  expect answer(catalog, "b", "tray", "kg") == "different kinds of unit"
}

test "a shared pack that's both counted and weighed gives the size of a piece" {
  file = "dz = 12 ea\n[a]\n{each("tray = 30 ea\ntray = 60 kg", "dz = 24 kg")}\n[b]\npacks as [a]\n"
  expect answer(catalog_of(file), "b", "ea", "kg") == "2"
  expect refusal_text("{file}ea = 3 kg").contains("contradict")
}

test "two products' packs have to agree, for one that shares both" {
  expect refusal_text(
    "[a]\nsack = 20 kg\n[b]\nsack = 25 kg\n[c]\npacks as [a]\n[c] from 2024-01-01\npacks as [b]"
  ) == """
    line 4: these definitions contradict each other (on 2024-01-01), where [c] shares this line
        1 sack
      = 25 kilogram  line 4: sack = 25 kg
      = 1.25 sack    line 2: sack = 20 kg
    """
}

test "a fault in the other product's lines is reported as its own" {
  fault = each("sack = 25 kgg", "sack = 20 kg\nsack = 25 kg")
  expect refusal_text("[b] from 2024-01-01\npacks as [a]\npallet = 40 sacks\n[a]\n{fault}")
    == refusal_text("\n\n\n[a]\n{fault}")
}

test "sharing from a dated product makes a product dated, and not the other way round" {
  catalog =
    catalog_of("[b]\npacks as [a]\n[a] from 2024-01-01\n[c]\n[d] from 2024-01-01\npacks as [c]")
  expect answer(catalog, "b", "sack", "kg") == `nothing defines "sack" (no YYYY-MM-DD date)`
  expect answer(catalog, "c", "sack", "kg") == `nothing defines "sack"`
}

test "a shared line may be idle on all of its days, but a product's own line may not" {
  file = "[a]\npallet = 40 sacks\n[a] from 2024-01-01\nsack = 25 kg\n[b] until 2023-12-31\npacks as [a]\n"
  expect answer(catalog_of(file), "b", "pallet", "kg", day("2023-12-31"))
    == `nothing defines "pallet" (on 2023-12-31)`
  expect answer(catalog_of("{file}sack = 20 kg"), "b", "pallet", "kg", day("2023-12-31")) == "800"
  expect refusal_text("{file}load = 2 pallets")
    == `line 7: nothing defines "pallet" (on 2023-12-31)`
}
