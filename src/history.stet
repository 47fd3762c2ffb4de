// One product's units on each day, and with no date.
import ./days { Day, Span }
import ./definitions { Definition, in_force }
import ./idle
import ./refusal { Refusal }
import ./scope { Scope }

part history_terms

// Days on which the same lines are in force.
data Period { days: Span, scope: Scope }

// There are no periods if no line has dates.
pub type History { undated: Scope, periods: List<Period> = [] }
  // Otherwise they cover every day, in order.
  claim @periods.is_empty() or covers_calendar(@periods.map(period => period.days))

// Checks what's in force on each day, and with no date.
pub fn History.of(general: Scope, lines: [Definition]) -> History {
  proved require general.is_general() and general.keeps_kinds()
  claim if succeeds {
    every day: Day? { suits(result.on(day), general, lines, day) }
  }

  if lines.all(line => line.days is none) {
    return History { undated: Scope.for_product(general, lines) }
  }

  spans = steady_spans(lines)
  idle.require_each_used(general, lines, spans.map(span => span.sample()))
  var periods = List<Period>()
  for at, span in spans {
    invariant periods.size == at and every done, period in periods { period.days == spans[done] }
    invariant every period in periods {
      every day: Day {
        not period.days.has(day) or suits(period.scope, general, lines, day)
      }
    }

    // The same lines are in force on all of its days, so any one of them stands for the rest.
    periods.push(Period { days: span, scope: scope_on(general, lines, span.sample()) })
  }

  History { undated: scope_on(general, lines, none), periods }
}

pub fn History.on(self, day: Day?) -> read Scope {
  claim if day is some(known) and not @periods.is_empty() {
    any period in @periods { period.days.has(known) and identical(result, period.scope) }
  } else {
    identical(result, @undated)
  }

  known = day else return @undated
  if @periods.is_empty() { return @undated }
  @periods[@periods.partition_point(period => period.days.last < known)].scope
}

// Every day, in order, in spans over which no conversion changes.
pub fn History.spans(self) -> List<Span> {
  if @periods.is_empty() { [Span {}] } else { @periods.map(period => period.days) }
}

// Cuts the calendar wherever a line starts or ends.
fn steady_spans(lines: [Definition]) -> List<Span> {
  claim covers_calendar(result) and every span in result { is_steady(lines, span) }

  var spans = List<Span>(), first = days.earliest
  loop {
    span = steady_from(lines, first)
    spans.push(span)
    if span.last == days.latest { return spans }
    first = span.last + 1
  }
}

fn steady_from(lines: [Definition], first: Day) -> Span {
  claim result.first == first and is_steady(lines, result)

  var last = days.latest
  for line in lines {
    span = line.days else continue
    if first < span.first {
      last = min(last, span.first - 1)
    } else if first <= span.last {
      last = min(last, span.last)
    }
  }

  Span { first, last }
}

// A fault names its day, unless every day has the very same one, and so does no date.
fn scope_on(general: Scope, lines: [Definition], day: Day?) -> Scope {
  proved require general.is_general() and general.keeps_kinds()
  claim if succeeds and has_dates(lines) { suits(result, general, lines, day) }

  scope_of(general, in_force(lines, day)) catch refusal {
    is_always = fault_on(general, lines, none) == refusal
      and steady_spans(lines).all(span => fault_on(general, lines, span.sample()) == refusal)
    fail Refusal { ..refusal, occasion: if is_always { :always } else { :on(day) } }
  }
}

fn fault_on(general: Scope, lines: [Definition], day: Day?) -> Refusal? {
  proved require general.is_general()

  _ = scope_of(general, in_force(lines, day)) catch refusal { return refusal }
  none
}

// Leaves out the idle lines, and checks the rest.
fn scope_of(general: Scope, lines: [Definition]) -> Scope {
  proved require general.is_general()
  claim if succeeds { result.extends(general) }
  claim if succeeds and general.keeps_kinds() { result.keeps_kinds() }
  claim if succeeds {
    every line in lines { result.holds(line) or result.lacks_unit_of(line) }
  }

  claim if succeeds {
    every used in result.made_from {
      any line in lines { identical(line, used) }
    }
  }

  claim if succeeds and result.bridges.density is not none {
    lines.any(line => line.subject is :density)
  }

  missing = idle.missing_units(general, lines)
  var working = List<Definition>(), left_out = List<Definition>()
  for at, line in lines {
    invariant every done in lines[..at] {
      (any kept in working { identical(kept, done) })
        or any other in left_out { identical(other, done) }
    }

    if idle.is_idle(line, missing) { left_out.push(line) } else { working.push(line) }
  }

  scope = Scope.for_product(general, working)
  if left_out.any(line => scope.knows_units_of(line)) { panic("an idle line lacks a unit") }
  scope
}
