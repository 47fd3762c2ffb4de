// Helpers for the tests of several modules.
import ./catalog { Catalog }
import ./days { Day }
import ./definitions { Definitions }
import ./fraction { Fraction }
import ./refusal { Refusal }
import ./sharing { BadShare }

pub fn number(text: Str) -> Fraction { Fraction.read(text) else panic("that's a number") }

pub fn day(text: Str) -> Day { Day.read(text) else panic("that's a day") }

pub fn catalog_of(file: Str) -> Catalog { Catalog.of(Definitions.read(file)) }

// Why a file of definitions is refused, or else "accepted".
pub fn refusal_text(file: Str) -> Text {
  definitions = Definitions.read(file)
  _ = Catalog.of(definitions) catch e {
    return match e {
      Refusal(refusal) => refusal.text()
      BadShare(bad) => bad.text()
    }
  }

  "accepted"
}

// The exact factor from `source` to `target`, or else the reason that a user would be given.
pub fn answer(catalog: Catalog, product: Str, source: Str, target: Str, on: Day? = none) -> Text {
  catalog.convert(number("1"), source, target, product, on).exact() catch obstacle {
    catalog.reason(obstacle, product, on)
  }
}
