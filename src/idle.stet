// A product's line is idle while it needs a unit that's missing, as a pallet of sacks is between
// one sack and the next.
import ./days { Day }
import ./definitions { Definition, in_force }
import ./refusal { Occasion, Refusal }
import ./scope { Scope }

// The units that these lines need, and that nothing defines or only idle lines do. The units of a
// circle aren't missing, so a circle is still checked, and can't hide a contradiction.
pub fn missing_units(general: Scope, lines: [Definition]) -> Set<Text> {
  var needed_by = Map<Text, List<Int>>(), definers = Map<Text, Int>()
  for at, line in lines {
    if line.subject is :unit(name) { definers.increment(name) }
    for name in line.needs() {
      if not general.knows(name) { needed_by.get_or_insert(name, []).push(at) }
    }
  }

  var due = needed_by.keys().filter(name => not definers.has(name))
  var missing = Set<Text>(), idle = Set<Int>()
  while due.pop() is some(name) {
    missing.add(name)
    for at in needed_by.get(name) else panic("only a unit that's needed is due") {
      if idle.has(at) { continue }
      idle.add(at)
      :unit(defined) = lines[at].subject else continue
      edit left = definers.get(defined) else panic("this line was counted")
      left -= 1
      if left == 0 and needed_by.has(defined) { due.push(defined) }
    }
  }

  missing
}

pub fn is_idle(line: Definition, missing: Set<Text>) -> Bool {
  line.needs().any(name => missing.has(name))
}

// An idle line, and the units that it lacks on a day when it's in force.
data Wait { line: Definition, day: Day, lacked: List<Text> }

// Refuses a line that's always idle. `samples` has a day for each set of lines that's ever in
// force. Having no date can't help a line, since every day has the undated lines too.
pub fn require_each_used(general: Scope, lines: [Definition], samples: [Day]) {
  // A shared line is used where it's written, even if that's on none of the days that are shared.
  var is_used = lines.map(line => line.shared_by is not none), waits = Map<Int, Wait>()
  for day in samples {
    missing = missing_units(general, in_force(lines, day))
    for at, line in lines {
      if is_used[at] or not line.is_in_force(day) { continue }
      if not is_idle(line, missing) {
        is_used[at] = true
      } else if not waits.has(at) {
        waits[at] = Wait { line, day, lacked: line.needs().filter(name => missing.has(name)) }
      }
    }
  }

  waits.retain((at, _) => not is_used[at])
  if not waits.is_empty() { fail first_cause(waits.values(), lines) }
}

// Blames the line that the others wait for, and not one that rests on it.
fn first_cause(waits: [Wait], lines: [Definition]) -> Refusal {
  defined = units_defined_by(lines)
  for wait in waits {
    name = wait.lacked.first_where(each => not defined.has(each)) else continue
    return undefined(wait.line, name, if wait.line.days is none { :always } else { :on(wait.day) })
  }

  // Each unit is defined somewhere, but on the wrong days.
  stuck = units_defined_by(waits.map(wait => wait.line))
  cause = waits[waits.find_where(wait => not wait.lacked.any(name => stuck.has(name))) else 0]
  undefined(cause.line, cause.lacked[0], :on(cause.day))
}

fn units_defined_by(lines: [Definition]) -> Set<Text> {
  Set.of(lines.filter_map(line => if line.subject is :unit(name) { name } else { none }))
}

fn undefined(definition: Definition, name: Str, occasion: Occasion) -> Refusal {
  Refusal { definition, reason: :undefined(name), occasion }
}
