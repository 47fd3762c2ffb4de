// Each other file in this folder makes up a world whose right answers are known, writes files of
// definitions about it, and tests the catalog on those. This is what they have in common.
import ../chain { Chain }
import ../definitions { Definition, Definitions }
import ../helpers { catalog_of, number }
import ../refusal { Reason, Refusal }

pub type Small = Int where -2 <= it <= 2

pub fn two_to(exponent: Int) -> Text {
  if exponent < 0 { "1/{2.pow(-exponent)}" } else { "{2.pow(exponent)}" }
}

pub fn reason_for(file: Str) -> Reason? {
  _ = catalog_of(file) catch Refusal(refusal) { return refusal.reason }
  none
}

// Does what a reader would: checks each step from the one before, and that the last one is back at
// the first unit with a number other than 1.
pub fn expect_proves_contradiction(chain: Chain, file: Str) {
  definitions = Definitions.read(file)
  used = chain.steps.map(step => step.link.definition).filter(each => each.line is not none)
  expect ([List<Definition>()] + definitions.products.map((_, product) => product.lines)).any(
    own => used.all(each => definitions.general.has(each) or own.has(each))
  )

  var reached = number("1"), powers = Map<Text, Int>()
  for name, power in chain.start.powers { powers[name] = power }
  for step in chain.steps {
    Definition { left, right, .. } = step.link.definition
    (from, to) = if step.link.power > 0 { (left, right) } else { (right, left) }
    for _ in 0..step.link.power.abs() {
      reached = reached.times(to.number).over(from.number)
      for name, power in from.unit.powers { powers.get_or_insert(name, 0) -= power }
      for name, power in to.unit.powers { powers.get_or_insert(name, 0) += power }
    }

    expect step.reached.number == reached
    expect powers.all((name, power) => step.reached.unit.power_of(name) == power)
  }

  expect powers.all((name, power) => chain.start.power_of(name) == power)
  expect reached != number("1")
}
