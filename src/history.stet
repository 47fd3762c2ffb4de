// One product's units on each day, and with no date.
import ./days { Day, Span }
import ./definitions { Definition, in_force }
import ./idle
import ./refusal { Refusal }
import ./scope { Scope }

// Days on which the same lines are in force.
data Period { days: Span, scope: Scope }

// The periods cover every day, in order. There are none if no line has dates.
pub type History { undated: Scope, periods: List<Period> = [] }

// Checks what's in force on each day, and with no date.
pub fn History.of(general: Scope, lines: [Definition]) -> History {
  proved require general.is_general()

  if lines.all(line => line.days is none) {
    return History { undated: Scope.for_product(general, lines) }
  }

  spans = steady_spans(lines)
  idle.require_each_used(general, lines, spans.map(span => span.sample()))
  var periods = List<Period>()
  for span in spans {
    periods.push(Period { days: span, scope: scope_on(general, lines, span.sample()) })
  }

  History { undated: scope_on(general, lines, none), periods }
}

pub fn History.on(self, day: Day?) -> read Scope {
  known = day else return @undated
  if @periods.is_empty() { return @undated }
  @periods[@periods.partition_point(period => period.days.last < known)].scope
}

// Every day, in order, in spans over which no conversion changes.
pub fn History.spans(self) -> List<Span> {
  if @periods.is_empty() { [Span {}] } else { @periods.map(period => period.days) }
}

// Cuts the calendar wherever a line starts or ends.
fn steady_spans(lines: [Definition]) -> List<Span> {
  var spans = List<Span>(), first = days.earliest
  loop {
    span = steady_from(lines, first)
    spans.push(span)
    if span.last == days.latest { return spans }
    first = span.last + 1
  }
}

fn steady_from(lines: [Definition], first: Day) -> Span {
  var last = days.latest
  for line in lines {
    span = line.days else continue
    if first < span.first {
      last = min(last, span.first - 1)
    } else if first <= span.last {
      last = min(last, span.last)
    }
  }

  Span { first, last }
}

// A fault names its day, unless every day has the very same one, and so does no date.
fn scope_on(general: Scope, lines: [Definition], day: Day?) -> Scope {
  proved require general.is_general()

  scope_of(general, in_force(lines, day)) catch refusal {
    is_always = fault_on(general, lines, none) == refusal
      and steady_spans(lines).all(span => fault_on(general, lines, span.sample()) == refusal)
    fail Refusal { ..refusal, occasion: if is_always { :always } else { :on(day) } }
  }
}

fn fault_on(general: Scope, lines: [Definition], day: Day?) -> Refusal? {
  proved require general.is_general()

  _ = scope_of(general, in_force(lines, day)) catch refusal { return refusal }
  none
}

// Leaves out the idle lines, and checks the rest.
fn scope_of(general: Scope, lines: [Definition]) -> Scope {
  proved require general.is_general()

  missing = idle.missing_units(general, lines)
  Scope.for_product(general, lines.filter(line => not idle.is_idle(line, missing)))
}
