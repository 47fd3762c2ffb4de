import ./helpers { refusal_text }

fn headline(file: Str) -> Text { refusal_text(file).lines()[0] }

test "lines that never share a day can't contradict each other" {
  expect refusal_text("[p] until 2024-02-29\nsack = 20 kg\n[p] from 2024-03-01\nsack = 25 kg")
    == "accepted"
}

test "lines that share just one day can contradict each other, and that day is named" {
  expect refusal_text("[p] until 2024-03-01\nsack = 20 kg\n[p] from 2024-03-01\nsack = 25 kg")
    == """
      line 4: these definitions contradict each other (on 2024-03-01)
          1 sack
        = 25 kilogram  line 4: sack = 25 kg
        = 1.25 sack    line 2: sack = 20 kg
      """
}

test "a dated line can't override an undated one, or a general one" {
  expect headline("[p]\nsack = 20 kg\n[p] until 2024-02-29\n{each("sack = 25 kg", "l = 2 m^3")}")
    == "line 4: these definitions contradict each other (on 2024-02-29)"
}

test "a fault that has nothing to do with the dates names no day" {
  expect headline("[p]\nsack = 20 kg\nsack = 25 kg\n[p] from 2024-03-01\ncase = 2 kg")
    == "line 3: these definitions contradict each other"
}

const drums = "[p]\ndrum = 200 l\ndrum = 180 kg\n[p] from 2024-01-01\ndensity = 0.9 kg/l\n"
const no_density = "line 3: this turns weight into volume, which takes a product's density line"

test "a density doesn't serve the days before it, or no date" {
  expect headline(drums) == "{no_density} (on 2023-12-31)"
  expect headline("{drums}[p] until 2023-12-31\ndensity = 0.9 kg/l")
    == "{no_density} (no YYYY-MM-DD date)"
}

test "a circle is refused on the days when it reaches no base unit" {
  expect headline("[p]\na = 2 b\nb = 1/2 a\n[p] until 2023-12-31\nb = 3 kg")
    == "line 3: these definitions never reach a base unit (on 2024-01-01)"
}

test "a line may be idle on all days but one" {
  expect refusal_text("[p] until 2024-01-01\npallet = 40 sacks\n[p] from 2024-01-01\nsack = 25 kg")
    == "accepted"
}

test "a line is refused if its units are never in force together" {
  expect refusal_text("[p]\nx = a*b\n[p] until 2023-12-31\na = kg\n[p] from 2024-01-01\nb = m")
    == `line 2: nothing defines "b" (on 2023-12-31)`
  expect refusal_text("[p] until 2023-12-31\na = 2 b\n[p] from 2024-01-01\nb = 2 a")
    == `line 2: nothing defines "b" (on 2023-12-31)`
}

test "the line that the others wait for is blamed" {
  expect refusal_text("[p]\npallet = 40 sacks\n[p] from 2024-01-01\nsack = 25 kgg")
    == `line 4: nothing defines "kgg" (on 2024-01-01)`
  expect refusal_text("[p]\npallet = 40 sacks*bxo\n[p] from 2024-01-01\nsack = 25 kg")
    == `line 2: nothing defines "bxo"`
  expect refusal_text(
    "[p]\nload = 9 pallets\n[p] until 2023-12-31\npallet = 40 sacks\n[p] from 2024-01-01\nsack = 25 kg"
  ) == `line 4: nothing defines "sack" (on 2023-12-31)`
}

test "a line that's always idle is found before the faults that leaving it out would cause" {
  expect refusal_text("[p] from 2024-01-01\ndrum = 200 l\ndrum = 180 kg\ndensity = 0.9 kgg/l")
    == `line 4: nothing defines "kgg" (on 2024-01-01)`
}
