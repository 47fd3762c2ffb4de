// A chain of equal amounts, each reached from the one before by a definition. It's the evidence
// that comes with a refusal, and a reader can check it a line at a time.
import unicode
import ./definitions { Definition }
import ./measure { Power }
import ./units { Amount, Unit }

// A definition that's applied `power` times from left to right, or from right to left if that's
// negative.
pub data Link { definition: Definition, power: Power }

pub data Step { link: Link, reached: Amount }

pub type Chain { pub readonly start: Unit, pub readonly steps: List<Step> }

// A chain that comes back to its unit with a number other than 1.
pub type Contradiction = Chain where it.is_contradiction()

// Applies each link once. Any order ends at the same amount, so this picks one that reads well.
pub fn Chain.through(start: Unit, take links: List<Link>) -> Chain {
  var steps = List<Step>(), reached = Amount.one(start)
  while not links.is_empty() {
    link = links.remove(links.find_where(each => each.replaces_part_of(reached.unit)) else 0)
    reached = reached.times(link.definition.ratio(), link.power)
    steps.push(Step { link, reached })
  }

  Chain { start, steps }
}

fn Link.replaces_part_of(self, unit: Unit) -> Bool {
  unit.powers.any((name, power) => {
    change = @definition.right.unit.power_of(name) - @definition.left.unit.power_of(name)
    change * @power * power < 0
  })
}

pub fn Chain.end(self) -> Amount { @steps.last()?.reached else Amount.one(@start) }

pub fn Chain.is_contradiction(self) -> Bool {
  end = @end()
  end.unit == @start and not end.number.is_one()
}

pub fn Chain.text(self) -> Text {
  var rows: List<List<Text>> = [["    {Amount.one(@start).text()}"]]
  for step in @steps {
    definition = step.link.definition
    source = "{definition.place()}: {definition.text.words().list().join(" ")}"
    rows.push(["  = {step.reached.text()}", source])
  }

  unicode.format_table(rows, [])
}
