import random
import ./helpers { answer, catalog_of, number, refusal_text }
import ./refusal { Refusal }
import ./worlds/common { expect_proves_contradiction, reason_for }

// Four general lines, so a product's heading that follows them is on line 5.
const general = "g = 1/1000 kg\nlb = 0.45359237 kg\ndozen = 12 ea\nhr = 3600 s\n"

fn Catalog.factor(self, source: Str, target: Str, product: Str) -> Text {
  @convert(number("1"), source, target, product).exact()
}

test "each product has its own packs" {
  catalog = catalog_of("{general}[oil]\ncase = 12 btl\nbtl = 3/4 l\n[flour]\ncase = 10 kg")
  expect catalog.factor("cs", "l", " OIL") == "9" and catalog.factor("cs", "g", "flour") == "10000"
  expect catalog.factor("cs", "kg", each("", "sugar")) fails :unknown_unit("case")
  expect catalog.factor("kg", "g", "sugar") == "1000"
}

test "a density serves only its own product" {
  catalog = catalog_of("{general}[oil]\ndensity = 0.916 kg/l\n[vinegar]\nbtl = 1 l")
  expect catalog.factor("l", "g", "oil") == "916"
  expect catalog.factor("kg/hr", "l/hr", "oil") == "250/229"
  expect catalog.factor("l", "kg", each("", "vinegar", "sugar")) fails :needs_density
  expect catalog.factor("kg", "m", "oil") fails :different_kinds
}

test "a pack's count and weight give the weight of a piece" {
  catalog = catalog_of("{general}[eggs]\ntray = 30 ea\ntray = 1710 g")
  expect catalog.factor("dz", "g", "eggs") == "684"
  expect catalog.factor("dz", "l", "eggs") fails :needs_density
  expect catalog.factor("dz", "g", "") fails :different_kinds
}

test "no pack or piece stands in for a density" {
  packs = each("drum = 200 l\ndrum = 183.2 kg", "ea = 1 l\nea = 916 g", "l = 0.916 kg")
  expect refusal_text("{general}[oil]\n{packs}").contains("turns weight into volume")
  expect refusal_text("{general}[oil]\n{packs}\ndensity = 916 g/l") == "accepted"
}

test "a piece can't be a density in disguise, or a bare number" {
  lines = each(
    "ea = 0.916 kg/l\ntin = 5 l*ea",
    "drum = 200 l\ndrum = 183.2 kg/ea",
    "sack = 25 kg\nsack = 20 kg/ea",
  )

  expect refusal_text("{general}[oil]\n{lines}").contains("equates different kinds")
}

test "a product can't make a volume a weight, even by way of its pieces" {
  lines = each("gal = 12 lb", "gal = 4 ea\nea = 3 lb")
  expect refusal_text("{general}[honey]\n{lines}")
    == "line 6: the gallon has to be defined as a volume"
}

test "a product may weigh an old count, if it has a piece size to count it by" {
  expect refusal_text("{general}[nails]\ngross = 1 kg")
    == "line 6: the gross has to be defined as a count"
  expect catalog_of("{general}[nails]\ngross = 720 g\nea = 5 g").factor("gro", "dz", "nails")
    == "12"
}

test "a loop may pass through a density" {
  expect refusal_text("{general}[oil]\ndensity = 900 g/l\ndrum = 200 l\ndrum = 190 kg") == """
    line 8: these definitions contradict each other
        1 drum
      = 190 kilogram  line 8: drum = 190 kg
      = 190000 gram   line 1: g = 1/1000 kg
      = 1900/9 litre  line 6: density = 900 g/l
      = 19/18 drum    line 7: drum = 200 l
    """
}

test "a product can't contradict itself or a general unit" {
  lines = each("dozen = 13 ea", "density = 1 kg/l\ndensity = 2 kg/l", "ea = 50 g\ndz = 1 lb")
  expect refusal_text("{general}[buns]\n{lines}").contains("contradict")
}

test "a contradiction can't hide behind another way to type the same name" {
  lines = each(
    "[caf\u{e9}]\nsack = 60 kg\n[cafe\u{301}]\nsack = 69 kg",
    "[Weißbier]\ncase = 10 l\n[WEISSBIER]\ncase = 12 l",
    "[olive oil]\ncase = 10 l\n[olive\u{a0}oil]\ncase = 12 l",
    "half pallet = 10 kg\nhalf  pallet = 12 kg",
    "\u{feff}lb = 0.5 kg",
  )

  expect refusal_text("{general}{lines}").contains("contradict")
}

test "a density has to be a weight over a volume" {
  expect refusal_text("{general}[oil]\ndensity = {each("1 l/kg", "1 kg", "1 kg/m^2")}")
    == "line 6: a density is a weight over a volume, as in 0.916 kg/l"
}

test "a unit that's too large to convert is refused, in a definition and in a conversion" {
  expect refusal_text("{general}[oil]\ndensity = 1 kg/l\nheap = kg^400")
    .ends_with("too large to work with")
  expect catalog_of("{general}[oil]\ndensity = 1 kg/l")
    .factor("kg^400", "kg^400", "oil") fails :too_large
}

test "a unit may have a power of 1,000, or a size of 19,000 digits" {
  size = "7".repeat(19_000)
  expect catalog_of("{general}heap = {size} kg").factor("heap", "kg", "") == size
  expect catalog_of(general).factor("g^1000", "kg^1000", "") == "0.{"0".repeat(2999)}1"
  expect refusal_text("{general}heap = {"7".repeat(21_000)} kg").ends_with("too large to work with")
}

// A made-up product whose lines come and go around a leap day. The model takes one day at a time,
// and checks and converts by a file with no dates that has just that day's lines.
const calendar: [Str; 6] = [
  "2024-02-26", "2024-02-27", "2024-02-28", "2024-02-29", "2024-03-01", "2024-03-02",
]

type Edge = Int where 1 <= it <= 4

table Term   | text: Str               | defines: Str | needs: Str {
  small_sack | "sack = 20 kg"          | "sack"       | "kg"
  large_sack | "sack = 25 kg"          | "sack"       | "kg"
  pallet     | "pallet = 40 sack"      | "pallet"     | "sack"
  weighed    | "pallet = 1000 kg"      | "pallet"     | "kg"
  backward   | "sack = 1/40 pallet"    | "sack"       | "pallet"
  load       | "load = 2 pallet"       | "load"       | "pallet"
  filled     | "sack = 50 l"           | "sack"       | "l"
  density    | "density = 0.5 kg/l"    | ""           | "kg"
  by_sack    | "density = 1/50 sack/l" | ""           | "sack"
  piece      | "ea = 1/10 sack"        | "ea"         | "sack"
}

data Stint { term: Term, start: Edge?, end: Edge? } where (start else 1) <= (end else 4)

fn Stint.covers(self, at: Int?) -> Bool {
  if @start is none and @end is none { return true }
  at is some(today) and (@start else today) <= today <= (@end else today)
}

// The first line of the file is a heading, and so is every other one.
fn dated_file(stints: [Stint]) -> Text {
  sections = stints.map(stint => {
    from = if stint.start is some(at) { " from {calendar[at]}" } else { "" }
    until = if stint.end is some(at) { " until {calendar[at]}" } else { "" }
    "[p]{from}{until}\n{stint.term.text}\n"
  })

  sections.join("")
}

// Drops the lines that need an undefined unit, until there are none.
fn working_on(stints: [Stint], at: Int?) -> List<Stint> {
  var left = stints.filter(stint => stint.covers(at))
  for _ in stints {
    left = left.filter(stint => {
      stint.term.needs is "kg" | "l" or left.any(other => other.term.defines == stint.term.needs)
    })
  }

  left
}

fn file_on(stints: [Stint], at: Int?) -> Text {
  "[p]\n{working_on(stints, at).map(stint => stint.term.text).join("\n")}"
}

const occasions: [Int?; 7] = [none, 0, 1, 2, 3, 4, 5]

fn day_at(at: Int?) -> Day? { Day.read(calendar[try at]) }

fn expect_answers_on(catalog: Catalog, product: Str, stints: [Stint], at: Int?) {
  model = catalog_of(file_on(stints, at))
  for source in ["sack", "pallet", "load", "l", "ea"] {
    // The model has no dates, so its reasons name no day.
    found = answer(catalog, product, source, "kg", day_at(at))
    expect found.trim_suffix(days.note(day_at(at))) == answer(model, "p", source, "kg")
  }
}

// The fault is there on the day that it names, or on all of them, and so are the lines of its loop.
fn expect_real_fault(refusal: Refusal, stints: [Stint]) {
  named = occasions.filter(at => refusal.occasion is :always or refusal.occasion == :on(day_at(at)))
  expect not named.is_empty()
  for at in named {
    expect reason_for(file_on(stints, at)) is not none
    :contradiction(chain) = refusal.reason else continue
    expect_proves_contradiction(chain, dated_file(stints))
    for step in chain.steps {
      if step.link.definition.line is some(line) { expect stints[line / 2 - 1].covers(at) }
    }
  }
}

// Returns whether the file was accepted.
fn expect_as_modeled(stints: [Stint]) -> Bool {
  is_all_used = stints.all(stint => occasions.any(at => working_on(stints, at).has(stint)))
  catalog = catalog_of(dated_file(stints)) catch Refusal(refusal) {
    expect (refusal.reason is :undefined(_)) == not is_all_used
    if is_all_used { expect_real_fault(refusal, stints) }
    return false
  }

  expect is_all_used and occasions.all(at => reason_for(file_on(stints, at)) is none)
  for at in occasions { expect_answers_on(catalog, "p", stints, at) }
  true
}

test "each day is checked and converted as a file of just that day's lines would be" (
  drawn: [Stint; 10],
) {
  // A line is only kept if it's accepted, or else nearly every file would be refused.
  var kept = List<Stint>()
  for at, stint in drawn {
    _ = expect_as_modeled(drawn[at..].first_items(2) + kept)
    if expect_as_modeled(kept + [stint]) { kept.push(stint) }
  }
}

// The product shares from another, named q, under headings with these stints' days.
data Sharer { own: List<Stint> = [], others: List<Stint> = [], headings: [Stint; 2] }

fn Sharer.file(self) -> Text {
  shares = @headings.map(stint => dated_file([stint]).replace(stint.term.text, "packs as [q]"))
  "{shares.join("")}{dated_file(@own)}[q]\n{dated_file(@others).replace("[p]", "[q]")}"
}

// What someone would write for that day, who copied the other's packs by hand.
fn Sharer.copied_on(self, at: Int?) -> List<Stint> {
  if not @headings.any(stint => stint.covers(at)) { return @own }
  @own + @others.filter(stint => stint.term.defines is not "" | "ea")
}

// Returns whether the file was accepted.
fn Sharer.expect_as_modeled(self) -> Bool {
  is_good = reason_for(dated_file(@others)) is none
    and @own.all(stint => occasions.any(at => working_on(@copied_on(at), at).has(stint)))
    and occasions.all(at => reason_for(file_on(@copied_on(at), at)) is none)
  catalog = catalog_of(@file()) catch Refusal(_) {
    expect not is_good
    return false
  }

  expect is_good
  for at in occasions {
    expect_answers_on(catalog, "p", @copied_on(at), at)
    expect_answers_on(catalog, "q", @others, at)
  }

  true
}

test "sharing packs is like copying each day's lines, and leaves the other product alone" (
  headings: [Stint; 2],
  drawn: [(Stint, Bool); 10],
) {
  var kept = Sharer { headings }
  for (stint, is_own) in drawn {
    var next = copy kept
    if is_own { next.own.push(stint) } else { next.others.push(stint) }
    if next.expect_as_modeled() { kept = next }
  }
}

// Lines about a syrup of 1.3 kg/l, whose packs are each given in several ways.
table Fact        | text: Str {
  drum_weight     | "drum = 260 kg"
  drum_volume     | "drum = 200 l"
  drum_count      | "drum = 100 ea"
  drum_by_tank    | "4 drum = tank"
  tank_weight     | "tank = 1040 kg"
  tank_volume     | "tank = 800 l"
  tank_by_drum    | "tank = 4 drum"
  tank_by_floor   | "tank = 2 floor*m"
  floor           | "floor = 0.4 m^2"
  piece           | "ea = 2 l"
  density         | "density = 1.3 kg/l"
  per_drum        | "density = 260 kg/drum"
  per_tank        | "density = 1040 kg/tank"
  drums_per_litre | "density = 1/200 drum/l"
  drums_per_tank  | "density = 4 drum/tank"
  wrong_density   | "density = 270 kg/drum"
  wrong_tank      | "tank = 5 drum"
}

table Place | heading: Str {
  own       | "[p]"
  dated     | "[p] from 2024-02-28"
  first     | "[q]"
  second    | "[r] until 2024-02-29"
}

// The product p shares from q and r. The sections are in a random order, and so are their lines.
fn syrup_file(facts: [(Fact, Place)], edit rng: random.Rng) -> Text {
  var sections = List<Text>()
  for place in Place.all {
    var lines = facts.filter(fact => fact.1 == place).map<Text>(fact => fact.0.text)
    if place is :own { lines.extend(["packs as [q]", "packs as [r]"]) }
    rng.shuffle(edit lines)
    sections.push("{place.heading}\n{lines.join("\n")}\n")
  }

  rng.shuffle(edit sections)
  sections.join("")
}

// It's none if the file is refused. Any loop has to be real, and to have the line that's blamed.
fn syrup_answers(file: Str) -> List<Text>? {
  catalog = catalog_of(file) catch Refusal(refusal) {
    if refusal.reason is :contradiction(chain) {
      expect chain.steps.any(step => step.link.definition.line == refusal.definition.line)
      expect chain.steps.any(
        step => step.link.definition.text is "density = 270 kg/drum" | "tank = 5 drum"
      )
    }

    return none
  }

  var answers = List<Text>()
  for at in [0, 2, 5] {
    for source in ["drum", "tank", "ea", "l"] {
      answers.push(answer(catalog, "p", source, "kg", day_at(at)))
    }
  }

  answers
}

test "the order of lines, sections and shares decides nothing" (
  drawn: [(Fact, Place); 8],
  seed: u64,
) {
  // Lines that make the file refused are dropped, or else nearly every file would be.
  var kept = List<(Fact, Place)>(), rng = random.new(seed)
  for at in 0..drawn.size {
    for added in [drawn[at..].first_items(3), drawn[at..=at]] {
      answers = syrup_answers(syrup_file(kept + added, edit rng))
      for _ in 0..2 {
        expect syrup_answers(syrup_file(kept + added, edit rng)) == answers
      }

      if added.size == 1 and answers is not none { kept.extend(added) }
    }
  }
}

test "a density per pack is accepted beside any true lines, if the pack has both its sizes" (
  drawn: [Fact; 5],
  seed: u64,
) {
  var facts: List<(Fact, Place)> = [(:drum_weight, :first), (:drum_volume, :own), (:floor, :own)]
  facts.extend([(:tank_volume, :own), (each(Fact.per_drum, :drums_per_litre), :own)])
  for fact in drawn {
    if fact is not :wrong_density | :wrong_tank { facts.push((fact, :own)) }
  }

  var rng = random.new(seed)
  answers = syrup_answers(syrup_file(facts, edit rng)) else panic("it was refused")
  expect answers[0] == "260" and answers[1] == "1040" and answers[3] == "1.3"
}

test "a pack's two sizes don't make a density of a line that isn't one" {
  line = each("200 l/drum", "1/260 drum/kg", "10/13 l/kg", "1 kg/kg", "25 kg/sack", "2.6 kg/ea")
  sizes = each("drum = 260 kg\ndrum = 200 l", "drum = 200 l\ndrum = 260 kg")
  expect refusal_text("{general}[syrup]\n{sizes}\nsack = 25 kg\nea = 2 l\ndensity = {line}")
    == "line 10: a density is a weight over a volume, as in 0.916 kg/l"
}

// Every order of three lines.
fn in_each_order(lines: [Text; 3]) -> Text {
  (a, b, c) = each((0, 1, 2), (0, 2, 1), (1, 0, 2), (1, 2, 0), (2, 0, 1), (2, 1, 0))
  "{lines[a]}\n{lines[b]}\n{lines[c]}\n"
}

test "a piece size is found, whichever of a unit's lines is first" {
  lines = in_each_order(["x = 1 kg^2", "x = 4 ea^2", "x = 8 ea^3/kg"])
  expect catalog_of("{general}[p]\n{lines}").factor("ea", "kg", "p") == "0.5"
}

test "the order of lines doesn't decide whether a unit is too large" {
  long = "7".repeat(21_000)
  (heading, lines) = each(
    ("[p]\ndensity = 1 kg/m^3", ["a = kg/m^3", "a = kg/kg", "b = a^400"]),
    ("", ["a = kg", "{long} a = {long} kg", "b = a"]),
  )

  expect (reason_for("{heading}\n{in_each_order(lines)}") is none)
    == (reason_for("{heading}\n{lines.join("\n")}") is none)
}
