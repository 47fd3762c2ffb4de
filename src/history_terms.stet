// The terms that claims about a product's days are written in.
part of history

// Which lines count on a day. This is kept apart from `is_in_force`, so that a slip there is
// caught.
pub spec fn applies_on(line: Definition, day: Day?) -> Bool {
  line.days is none
    or (line.days is some(span) and day is some(on) and span.first <= on <= span.last)
}

pub spec fn has_dates(lines: [Definition]) -> Bool { lines.any(line => line.days is not none) }

pub spec fn has_density_line(lines: [Definition], day: Day?) -> Bool {
  lines.any(line => line.subject is :density and applies_on(line, day))
}

// Whether each line that's in force holds, or else is idle. With no dates, none is idle.
pub spec fn obeys(scope: Scope, lines: [Definition], day: Day?) -> Bool {
  every line in lines {
    not applies_on(line, day)
      or scope.holds(line)
      or (has_dates(lines) and scope.lacks_unit_of(line))
  }
}

// Whether the scope was worked out from no line but these, and from none outside its dates.
pub spec fn uses_only(scope: Scope, lines: [Definition], day: Day?) -> Bool {
  every used in scope.made_from {
    applies_on(used, day) and any line in lines { identical(line, used) }
  }
}

// Whether it's the right scope for that day, of a product with these lines.
pub spec fn suits(scope: Scope, general: Scope, lines: [Definition], day: Day?) -> Bool {
  scope.extends(general)
    and scope.keeps_kinds()
    and obeys(scope, lines, day)
    and uses_only(scope, lines, day)
    and (scope.bridges.density is none or has_density_line(lines, day))
}

spec fn covers_calendar(spans: [Span]) -> Bool {
  spans.size > 0
    and spans[0].first == days.earliest
    and spans[spans.size - 1].last == days.latest
    and every at in 1..spans.size { spans[at].first == spans[at - 1].last + 1 }
}

// Whether each line is in force on all of these days, or on none of them.
spec fn is_steady(lines: [Definition], span: Span) -> Bool {
  every line in lines {
    if line.days is some(own) {
      (own.first <= span.first and span.last <= own.last)
        or own.last < span.first
        or span.last < own.first
    }
  }
}
