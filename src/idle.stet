// A product's line is idle while it needs a unit that's missing, as a pallet of sacks is between
// one sack and the next.
import ./definitions { Definition }
import ./scope { Scope }

// The units that these lines need, and that nothing defines or only idle lines do. The units of a
// circle aren't missing, so a circle is still checked, and can't hide a contradiction.
pub fn missing_units(general: Scope, lines: [Definition]) -> Set<Text> {
  var needed_by = Map<Text, List<Int>>(), definers = Map<Text, Int>()
  for at, line in lines {
    if line.subject is :unit(name) { definers.increment(name) }
    for name in line.needs() {
      if not general.knows(name) { needed_by.get_or_insert(name, []).push(at) }
    }
  }

  var due = needed_by.keys().filter(name => not definers.has(name))
  var missing = Set<Text>(), idle = Set<Int>()
  while due.pop() is some(name) {
    missing.add(name)
    for at in needed_by.get(name) else panic("only a unit that's needed is due") {
      if idle.has(at) { continue }
      idle.add(at)
      :unit(defined) = lines[at].subject else continue
      edit left = definers.get(defined) else panic("this line was counted")
      left -= 1
      if left == 0 and needed_by.has(defined) { due.push(defined) }
    }
  }

  missing
}

pub fn is_idle(line: Definition, missing: Set<Text>) -> Bool {
  line.needs().any(name => missing.has(name))
}
