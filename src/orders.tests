import ./helpers { catalog_of, number }
import ./sample_table { Sample }

with OldTable = Sample {}

pub fn reconverted(text: Str) -> List<Reconversion> {
  catalog = catalog_of("lb = 0.45359237 kg\nton = 2000 lb\nstone = 14 lb")
  reconvert(order_file.read(text).orders, catalog, tolerance: number("0.1"))
}

test "a quantity beyond the old module's floats is still converted" {
  [result] = reconverted("order,quantity,from,to\nA,1{"0".repeat(400)},ton,lb") else panic("one")
  expect result.outcome
    == :no_old_answer(number("2{"0".repeat(403)}"), "too large for the old module")
}

test "an order is still converted if its old factor can't be used" {
  OldTable.convert.answer_next(:bad_factor)
  expect reconverted("order,quantity,from,to\nA,1,ton,lb").map(each => each.outcome)
    == [Outcome.no_old_answer(number("2000"), "the old module can't use its factor")]
}

// ## Dates

fn dated_outcome(date: Str) -> Outcome {
  catalog = catalog_of("[flour] from 2024-03-01\nsack = 25 kg")
  past = order_file.read("order,DATE,product,quantity,from,to\nA,{date},Flour,2,sack,kg")
  reconvert(past.orders, catalog, tolerance: number("0.1"))[0].outcome
}

test "a date is read without the spaces around it" {
  expect dated_outcome(each("2024-03-01", " 2024-03-01 "))
    == :compared(number("50"), number("50"), :exact)
}

test "a cell that isn't a day counts as no date, and leaves the old quantity alone" {
  date = each("", "2025-02-29", "2024-3-1", "2024-03-01 10:00", "\"March 1,\n2024\"")
  expect dated_outcome(date)
    == :refused(number("50"), `nothing defines "sack" (no YYYY-MM-DD date)`)
}
