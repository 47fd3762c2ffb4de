// The terms that claims about shared packs are written in, and what follows from them.
part of sharing

// All of a product's lines, whatever their dates. The lemmas below say which they are.
pub spec fn lines_of(definitions: Definitions, name: Str) -> [Definition] {
  definitions.shares_of(name).flat_map(share => {
    definitions.own(share.source).filter_map(line => as_shared(line, share, name))
  }) + definitions.own(name)
}

// Whether this line of the other product's is shared that day. This is kept apart from `as_shared`,
// so that a slip there is caught.
pub spec fn is_shared_on(line: Definition, share: Share, day: Day?) -> Bool {
  (line.subject is :unit(name) and name != "each")
    and applies_on(line, day)
    and (share.days is none
      or (share.days is some(span) and day is some(on) and span.first <= on <= span.last))
}

// Whether the product has this line that day, as its own or by sharing it.
pub spec fn has_line(definitions: Definitions, name: Str, line: Definition, day: Day?) -> Bool {
  (any own in definitions.own(name) { is_same_line(own, line) and applies_on(own, day) })
    or any share in definitions.shares_of(name) {
      any pack in definitions.own(share.source) {
        is_same_line(pack, line) and is_shared_on(pack, share, day)
      }
    }
}

// Whether they say the same, in the same place in the file.
pub spec fn is_same_line(a: Definition, b: Definition) -> Bool {
  a.line == b.line
    and a.subject == b.subject
    and identical(a.left, b.left)
    and identical(a.right, b.right)
}

// On any day, `lines_of` has just the lines that it should.
pub proof fn has_just_its_lines(definitions: Definitions, name: Str, line: Definition, day: Day?) {
  claim has_line(definitions, name, line, day) == any each in lines_of(definitions, name) {
    is_same_line(each, line) and applies_on(each, day)
  }
}

pub proof fn shares_no_density(definitions: Definitions, name: Str, day: Day?) {
  claim if history.has_density_line(lines_of(definitions, name), day) {
    history.has_density_line(definitions.own(name), day)
  }
}
