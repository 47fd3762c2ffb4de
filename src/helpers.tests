// Helpers for the tests of several modules.
import ./days { Day }
import ./fraction { Fraction }

pub fn number(text: Str) -> Fraction { Fraction.read(text) else panic("that's a number") }

pub fn day(text: Str) -> Day { Day.read(text) else panic("that's a day") }
