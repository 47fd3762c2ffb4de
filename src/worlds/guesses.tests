// Lines in the shop's words, with no true sizes behind them. So they may contradict each other or
// go round in circles.
import ../catalog { Catalog }
import ../definitions { Definition, Definitions }
import ./common { expect_proves_contradiction, reason_for, two_to }
import ./shop { Section, Step, Word }

data Guess { section: Section, name: Word, log_size: Step, factors: [(Word, Step); 2] }

fn file_of(guesses: [Guess], has_density: Bool) -> Text {
  var file = ""
  for section in Section.all {
    if section is not :general { file.add("[{section.name}]\n") }
    if section is :oil and has_density { file.add("density = 2 kg/m^3\n") }
    for guess in guesses.filter(each => each.section == section) {
      unit = guess.factors.map(((word, power)) => "{word.text}^{power}").join("*")
      file.add("{guess.name.text} = {two_to(guess.log_size)} {unit}\n")
    }
  }

  file
}

fn Catalog.expect_holds(self, definitions: [Definition], product: Str) {
  for Definition { left, right, .. } in definitions {
    expect @convert(left.number, left.unit.text(), right.unit.text(), product) == right.number
  }
}

test "whatever is accepted converts as each line says, and any contradiction is proved" (
  guesses: [Guess; 16],
  has_density: Bool,
) {
  // A line is only kept if it's accepted, or else nearly every file would be refused at once.
  var kept = List<Guess>()
  for at, guess in guesses {
    // With the line after it too, it can make a circle.
    for added in [guesses[at..].first_items(2), guesses[at..=at]] {
      file = file_of(kept + added, has_density)
      if reason_for(file) is some(:contradiction(chain)) {
        expect_proves_contradiction(chain, file)
      }
    }

    if reason_for(file_of(kept + [guess], has_density)) is none { kept.push(guess) }
  }

  definitions = Definitions.read(file_of(kept, has_density))
  catalog = Catalog.of(definitions)
  catalog.expect_holds(definitions.general, "")
  for product, own in definitions.products {
    catalog.expect_holds(definitions.general + own.lines, product)
  }
}
