import ./helpers { day }

fn span(text: Str) -> Span { Span.read(text) else panic("that's a span") }

test "a day is a real one, written YYYY-MM-DD" {
  real = each("2024-02-29", "2000-02-29", "2023-12-31")
  expect "{day(real)}" == real
  expect day("0000-01-01") == earliest and day("9999-12-31") == latest
}

test "a date that isn't real, or is written another way, is no day" {
  expect Day.read(
    each(
      "",
      "2023-02-29",
      "1900-02-29",
      "2024-04-31",
      "2024-13-01",
      "2024-00-10",
      "2024-01-00",
      "2024-3-1",
      "20240301",
      "03/04/2024",
      "2024/03/04",
      "+024-03-01",
      "2024-03-01T00:00",
      " 2024-03-01",
    )
  ) is none
}

test "both ends of a span count" {
  march = span("from 2024-03-01 until 2024-03-31")
  expect march.has(day("2024-03-01")) and march.has(day("2024-03-31"))
  expect not march.has(day("2024-02-29")) and not march.has(day("2024-04-01"))
}

test "a span is written as it's read" {
  text = each("from 2024-03-01", "until 2024-02-29", "from 2024-03-01 until 2024-03-01")
  expect span(text).appended_to("exact") == "exact {text}"
  expect span("from 0000-01-01 \t until 9999-12-31").appended_to("exact") == "exact"
}

test "a span has a start, an end or both, in that order" {
  expect Span.read(
    each(
      "",
      "from",
      "2024-03-01",
      "since 2024-03-01",
      "from 2024-03-01 until",
      "from 2024-03-01 x",
      "until 2024-03-02 from 2024-03-01",
      "from 2024-03-02 until 2024-03-01",
      "from 2024-03-01 from 2024-03-02",
    )
  ) is none
}
