// Helpers for the tests of several modules.
import ./fraction { Fraction }

pub fn number(text: Str) -> Fraction { Fraction.read(text) else panic("that's a number") }
