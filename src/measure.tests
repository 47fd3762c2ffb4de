import ./helpers { number }

fn weight(kilograms: Str) -> Measure { Measure.of(number(kilograms), Dimension { weight: 1 }) }

fn volume(cubic_metres: Str) -> Measure {
  Measure.of(number(cubic_metres), Dimension { length: 3 })
}

fn pieces(count: Str) -> Measure { Measure.of(number(count), Dimension { count: 1 }) }

fn eggs(density: Density?) -> Bridges {
  Bridges { piece: weight("0.057").times(pieces("1"), -1), density }
}

test "like units convert by the ratio of their sizes" {
  expect Bridges {}.convert(number("2"), weight("0.45359237"), weight("0.001"))
    == number("907.18474")
}

test "unlike units don't convert" {
  expect Bridges {}.convert(number("1"), weight("1"), volume("1")) fails Mismatch.needs_density
  expect Bridges {}.convert(number("1"), weight("1"), pieces("1")) fails Mismatch.different_kinds
}

test "a piece's weight converts a count to a weight, but not to a volume" {
  expect eggs(density: none).convert(number("1"), pieces("12"), weight("0.001")) == number("684")
  expect eggs(density: none)
    .convert(number("1"), pieces("12"), volume("1")) fails Mismatch.needs_density
}

test "a density converts both to a volume" {
  bridges = eggs(density: weight("1.14").times(volume("0.001"), -1))
  expect bridges.convert(number("1"), weight("1.14"), volume("0.001")) == number("1")
  expect bridges.convert(number("1"), pieces("12"), volume("0.001")) == number("0.6")
}

test "sizes and powers that run away are refused" {
  expect volume("1").times(volume("1"), 1000) fails TooLarge {}
  expect scale(number("1"), number("2").power(100), 1000) fails TooLarge {}
}
