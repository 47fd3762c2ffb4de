// A made-up product whose lines come and go around a leap day. The model takes one day at a time,
// and checks and converts by a file with no dates that has just that day's lines.
import ../catalog { Catalog }
import ../days { Day }
import ../helpers { answer, catalog_of }
import ../refusal { Refusal }
import ./common { expect_proves_contradiction, reason_for }

const calendar: [Str; 6] = [
  "2024-02-26", "2024-02-27", "2024-02-28", "2024-02-29", "2024-03-01", "2024-03-02",
]

type Edge = Int where 1 <= it <= 4

table Term   | text: Str               | defines: Str | needs: Str {
  small_sack | "sack = 20 kg"          | "sack"       | "kg"
  large_sack | "sack = 25 kg"          | "sack"       | "kg"
  pallet     | "pallet = 40 sack"      | "pallet"     | "sack"
  weighed    | "pallet = 1000 kg"      | "pallet"     | "kg"
  backward   | "sack = 1/40 pallet"    | "sack"       | "pallet"
  load       | "load = 2 pallet"       | "load"       | "pallet"
  filled     | "sack = 50 l"           | "sack"       | "l"
  density    | "density = 0.5 kg/l"    | ""           | "kg"
  by_sack    | "density = 1/50 sack/l" | ""           | "sack"
  piece      | "ea = 1/10 sack"        | "ea"         | "sack"
}

data Stint { term: Term, start: Edge?, end: Edge? } where (start else 1) <= (end else 4)

fn Stint.covers(self, at: Int?) -> Bool {
  if @start is none and @end is none { return true }
  at is some(today) and (@start else today) <= today <= (@end else today)
}

// The first line of the file is a heading, and so is every other one.
fn dated_file(stints: [Stint]) -> Text {
  sections = stints.map(stint => {
    from = if stint.start is some(at) { " from {calendar[at]}" } else { "" }
    until = if stint.end is some(at) { " until {calendar[at]}" } else { "" }
    "[p]{from}{until}\n{stint.term.text}\n"
  })

  sections.join("")
}

// Drops the lines that need an undefined unit, until there are none.
fn working_on(stints: [Stint], at: Int?) -> List<Stint> {
  var left = stints.filter(stint => stint.covers(at))
  for _ in stints {
    left = left.filter(stint => {
      stint.term.needs is "kg" | "l" or left.any(other => other.term.defines == stint.term.needs)
    })
  }

  left
}

fn file_on(stints: [Stint], at: Int?) -> Text {
  "[p]\n{working_on(stints, at).map(stint => stint.term.text).join("\n")}"
}

const occasions: [Int?; 7] = [none, 0, 1, 2, 3, 4, 5]

fn day_at(at: Int?) -> Day? { Day.read(calendar[try at]) }

fn expect_answers_on(catalog: Catalog, product: Str, stints: [Stint], at: Int?) {
  model = catalog_of(file_on(stints, at))
  for source in ["sack", "pallet", "load", "l", "ea"] {
    // The model has no dates, so its reasons name no day.
    found = answer(catalog, product, source, "kg", day_at(at))
    expect found.trim_suffix(days.note(day_at(at))) == answer(model, "p", source, "kg")
  }
}

// The fault is there on the day that it names, or on all of them, and so are the lines of its loop.
fn expect_real_fault(refusal: Refusal, stints: [Stint]) {
  named = occasions.filter(at => refusal.occasion is :always or refusal.occasion == :on(day_at(at)))
  expect not named.is_empty()
  for at in named {
    expect reason_for(file_on(stints, at)) is not none
    :contradiction(chain) = refusal.reason else continue
    expect_proves_contradiction(chain, dated_file(stints))
    for step in chain.steps {
      if step.link.definition.line is some(line) { expect stints[line / 2 - 1].covers(at) }
    }
  }
}

// Returns whether the file was accepted.
fn expect_as_modeled(stints: [Stint]) -> Bool {
  is_all_used = stints.all(stint => occasions.any(at => working_on(stints, at).has(stint)))
  catalog = catalog_of(dated_file(stints)) catch Refusal(refusal) {
    expect (refusal.reason is :undefined(_)) == not is_all_used
    if is_all_used { expect_real_fault(refusal, stints) }
    return false
  }

  expect is_all_used and occasions.all(at => reason_for(file_on(stints, at)) is none)
  for at in occasions { expect_answers_on(catalog, "p", stints, at) }
  true
}

test "each day is checked and converted as a file of just that day's lines would be" (
  drawn: [Stint; 10],
) {
  // A line is only kept if it's accepted, or else nearly every file would be refused.
  var kept = List<Stint>()
  for at, stint in drawn {
    _ = expect_as_modeled(drawn[at..].first_items(2) + kept)
    if expect_as_modeled(kept + [stint]) { kept.push(stint) }
  }
}

// The product shares from another, named q, under headings with these stints' days.
data Sharer { own: List<Stint> = [], others: List<Stint> = [], headings: [Stint; 2] }

fn Sharer.file(self) -> Text {
  shares = @headings.map(stint => dated_file([stint]).replace(stint.term.text, "packs as [q]"))
  "{shares.join("")}{dated_file(@own)}[q]\n{dated_file(@others).replace("[p]", "[q]")}"
}

// What someone would write for that day, who copied the other's packs by hand.
fn Sharer.copied_on(self, at: Int?) -> List<Stint> {
  if not @headings.any(stint => stint.covers(at)) { return @own }
  @own + @others.filter(stint => stint.term.defines is not "" | "ea")
}

// Returns whether the file was accepted.
fn Sharer.expect_as_modeled(self) -> Bool {
  is_good = reason_for(dated_file(@others)) is none
    and @own.all(stint => occasions.any(at => working_on(@copied_on(at), at).has(stint)))
    and occasions.all(at => reason_for(file_on(@copied_on(at), at)) is none)
  catalog = catalog_of(@file()) catch Refusal(_) {
    expect not is_good
    return false
  }

  expect is_good
  for at in occasions {
    expect_answers_on(catalog, "p", @copied_on(at), at)
    expect_answers_on(catalog, "q", @others, at)
  }

  true
}

test "sharing packs is like copying each day's lines, and leaves the other product alone" (
  headings: [Stint; 2],
  drawn: [(Stint, Bool); 10],
) {
  var kept = Sharer { headings }
  for (stint, is_own) in drawn {
    var next = copy kept
    if is_own { next.own.push(stint) } else { next.others.push(stint) }
    if next.expect_as_modeled() { kept = next }
  }
}
