// Finds the chains of old conversions that fail to return to their start. This uses the old table
// alone, and none of the new definitions.
//
// A table can have exponentially many loops, so each pair is only tried in the shortest loop that
// it closes with the pairs before it. Every other loop is a combination of those, so if they all
// return to their start, it does too.
import unicode
import ./drift { Drift }
import ./fraction { Fraction }
import ./pairs { Pair }

// One old conversion. It divides by the pair's factor if it goes from the pair's target.
pub data Step { pair: Pair, is_reversed: Bool }

pub fn Step.source(self) -> Str {
  if @is_reversed { @pair.target } else { @pair.source }
}

pub fn Step.target(self) -> Str {
  if @is_reversed { @pair.source } else { @pair.target }
}

fn Step.apply(self, quantity: Fraction) -> Fraction {
  if @is_reversed { quantity.over(@pair.factor) } else { quantity.times(@pair.factor) }
}

pub data Loop { product: Text, steps: List<Step>, drift: Drift }

// The step that the old module takes from one unit to another.
type Lookup { steps: Map<(Text, Text), Step> = Map() }

// These pairs replace any that are there, and a pair is only reversed if it has no opposite.
fn Lookup.add(edit self, pairs: [Pair]) {
  for pair in pairs {
    @steps[(pair.target, pair.source)] = Step { pair, is_reversed: true }
  }

  for pair in pairs {
    @steps[(pair.source, pair.target)] = Step { pair, is_reversed: false }
  }
}

// Goes through these units, and then back to the first.
fn Lookup.follow(self, product: Str, units: [Text]) -> Loop {
  var steps = List<Step>(), quantity = Fraction.whole(1)
  for at, unit in units {
    step = @steps.get((unit, units[(at + 1) % units.size])) else panic("a pair joins them")
    quantity = step.apply(quantity)
    steps.push(step)
  }

  Loop { product, steps, drift: Drift.between(quantity, Fraction.whole(1)) }
}

// Which units are joined by a pair, in either direction.
type Network { neighbors: Map<Text, List<Text>> = Map() }

fn Network.join(edit self, pair: Pair) {
  @neighbors.get_or_insert(pair.source, []).push(pair.target)
  @neighbors.get_or_insert(pair.target, []).push(pair.source)
}

// Returns the units on a shortest way from `source` to `target`, including both.
fn Network.shortest_path(self, source: Str, target: Str) -> List<Text>? {
  var toward_target = Map<Text, Text>(), due = Deque<Text>()
  toward_target[target] = target
  due.push_back(target)
  while not toward_target.has(source) {
    unit = try due.pop_front()
    for neighbor in try @neighbors.get(unit) {
      if toward_target.has(neighbor) { continue }
      toward_target[neighbor] = unit
      due.push_back(neighbor)
    }
  }

  var path: List<Text> = [source]
  while path[path.size - 1] != target {
    path.push(toward_target.get(path[path.size - 1]) else panic("the search came this way"))
  }

  path
}

// Returns the loops that `own` pairs close, with each other and with the `general` ones.
fn loops_closed_by(product: Str, own: [Pair], general: [Pair]) -> List<Loop> {
  var lookup = Lookup {}, network = Network {}, loops = List<Loop>()
  lookup.add(general)
  lookup.add(own)
  for _, step in lookup.steps {
    if step.pair.product != product and not step.is_reversed { network.join(step.pair) }
  }

  for pair in own {
    if network.shortest_path(pair.target, pair.source) is some(way_back) {
      loops.push(lookup.follow(product, [pair.source] + way_back[..way_back.size - 1]))
    }

    network.join(pair)
  }

  loops
}

// Returns the loops that fail, with the worst first. A general loop isn't repeated for each
// product.
pub fn failing(pairs: [Pair]) -> List<Loop> {
  // The old module never looks up a pair from a unit to itself.
  used = pairs.filter(pair => pair.source != pair.target)
  general = used.filter(pair => pair.product.is_empty())
  var loops = List<Loop>()
  for product, own in used.group_by(pair => pair.product) {
    loops.append(loops_closed_by(product, own, general))
  }

  loops.retain(each => not each.drift.percent.is_zero())
  loops.sort_with((a, b) => a.drift.percent.abs().is_above(b.drift.percent.abs()))
  loops
}

pub fn Loop.is_problem(self, tolerance: Fraction) -> Bool { @drift.verdict(tolerance) is :wrong }

fn Loop.text(self, tolerance: Fraction) -> Text {
  start = @steps[0].source()
  subject = if @product.is_empty() { "1 {start}" } else { "1 {start} of {@product}" }
  var rows = List<List<Text>>(), quantity = Fraction.whole(1)
  for step in @steps {
    quantity = step.apply(quantity)
    entry = "1 {step.pair.source} = {step.pair.factor} {step.pair.target}"
    rows.push(["  -> {quantity.significant(10)} {step.target()}", "by {entry}"])
  }

  verdict = @drift.verdict(tolerance).name
  "{subject} comes back off by {@drift.text()} ({verdict})\n{unicode.format_table(rows, [])}\n"
}

pub fn report(loops: [Loop], tolerance: Fraction) -> Text {
  if loops.is_empty() {
    return "Every chain of old conversions returns to its start.\n"
  }

  wrong = loops.count(each => each.is_problem(tolerance))
  summary = "{loops.size.with_noun("failing loop", "failing loops")}: {wrong} wrong, {loops.size - wrong} rounding"
  "{loops.map(each => each.text(tolerance)).join("")}{summary}\n"
}
