// Lines about a syrup of 1.3 kg/l, whose packs are each given in several ways.
import random
import ../helpers { answer, catalog_of, day }
import ../refusal { Refusal }

table Fact        | text: Str {
  drum_weight     | "drum = 260 kg"
  drum_volume     | "drum = 200 l"
  drum_count      | "drum = 100 ea"
  drum_by_tank    | "4 drum = tank"
  tank_weight     | "tank = 1040 kg"
  tank_volume     | "tank = 800 l"
  tank_by_drum    | "tank = 4 drum"
  tank_by_floor   | "tank = 2 floor*m"
  floor           | "floor = 0.4 m^2"
  piece           | "ea = 2 l"
  density         | "density = 1.3 kg/l"
  per_drum        | "density = 260 kg/drum"
  per_tank        | "density = 1040 kg/tank"
  drums_per_litre | "density = 1/200 drum/l"
  drums_per_tank  | "density = 4 drum/tank"
  wrong_density   | "density = 270 kg/drum"
  wrong_tank      | "tank = 5 drum"
}

table Place | heading: Str {
  own       | "[p]"
  dated     | "[p] from 2024-02-28"
  first     | "[q]"
  second    | "[r] until 2024-02-29"
}

// The product p shares from q and r. The sections are in a random order, and so are their lines.
fn syrup_file(facts: [(Fact, Place)], edit rng: random.Rng) -> Text {
  var sections = List<Text>()
  for place in Place.all {
    var lines = facts.filter(fact => fact.1 == place).map<Text>(fact => fact.0.text)
    if place is :own { lines.extend(["packs as [q]", "packs as [r]"]) }
    rng.shuffle(edit lines)
    sections.push("{place.heading}\n{lines.join("\n")}\n")
  }

  rng.shuffle(edit sections)
  sections.join("")
}

// It's none if the file is refused. Any loop has to be real, and to have the line that's blamed.
fn syrup_answers(file: Str) -> List<Text>? {
  catalog = catalog_of(file) catch Refusal(refusal) {
    if refusal.reason is :contradiction(chain) {
      expect chain.steps.any(step => step.link.definition.line == refusal.definition.line)
      expect chain.steps.any(
        step => step.link.definition.text is "density = 270 kg/drum" | "tank = 5 drum"
      )
    }

    return none
  }

  var answers = List<Text>()
  for date in ["2024-02-26", "2024-02-28", "2024-03-02"] {
    for source in ["drum", "tank", "ea", "l"] {
      answers.push(answer(catalog, "p", source, "kg", day(date)))
    }
  }

  answers
}

test "the order of lines, sections and shares decides nothing" (
  drawn: [(Fact, Place); 8],
  seed: u64,
) {
  // Lines that make the file refused are dropped, or else nearly every file would be.
  var kept = List<(Fact, Place)>(), rng = random.new(seed)
  for at in 0..drawn.size {
    for added in [drawn[at..].first_items(3), drawn[at..=at]] {
      answers = syrup_answers(syrup_file(kept + added, edit rng))
      for _ in 0..2 {
        expect syrup_answers(syrup_file(kept + added, edit rng)) == answers
      }

      if added.size == 1 and answers is not none { kept.extend(added) }
    }
  }
}

test "a density per pack is accepted beside any true lines, if the pack has both its sizes" (
  drawn: [Fact; 5],
  seed: u64,
) {
  var facts: List<(Fact, Place)> = [(:drum_weight, :first), (:drum_volume, :own), (:floor, :own)]
  facts.extend([(:tank_volume, :own), (each(Fact.per_drum, :drums_per_litre), :own)])
  for fact in drawn {
    if fact is not :wrong_density | :wrong_tank { facts.push((fact, :own)) }
  }

  var rng = random.new(seed)
  answers = syrup_answers(syrup_file(facts, edit rng)) else panic("it was refused")
  expect answers[0] == "260" and answers[1] == "1040" and answers[3] == "1.3"
}
