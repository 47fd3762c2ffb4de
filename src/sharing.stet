// The packs that a product has by its `packs as` lines.
import ./days { Day, Span }
import ./definitions { Definition, Definitions, Share }
import ./history { applies_on }

part sharing_terms

pub table Fault | message: Str {
  no_heading    | "no heading has that name"
  itself        | "that's the product itself"
  shares_too    | "that product has a \"packs as\" line of its own"
}

// A line of this product's that names one it can't share from.
pub data BadShare { product: Text, share: Share, fault: Fault }

pub fn BadShare.text(self) -> Text {
  "line {@share.line}: [{@product}] can't share the packs of [{@share.written}]: {@fault.message}"
}

pub fn require_sources(definitions: Definitions) {
  for name, product in definitions.products {
    for share in product.shares {
      fault = fault_in(definitions, name, share) else continue
      fail BadShare { product: name, share, fault }
    }
  }
}

fn fault_in(definitions: Definitions, name: Str, share: Share) -> Fault? {
  source = definitions.products.get(share.source) else return :no_heading
  if share.source == name { return :itself }
  if source.shares.is_empty() { none } else { :shares_too }
}

// The order to check the products in, so that a fault in a shared line is found where it's written.
pub fn sharers_last(definitions: Definitions) -> List<Text> {
  claim every name: Text { result.has(name) == definitions.products.has(name) }

  definitions.products.keys().sorted_by(name => not definitions.product(name).shares.is_empty())
}

pub fn is_dated(definitions: Definitions, name: Str) -> Bool {
  product = definitions.product(name)
  product.has_dated_heading
    or product.shares.any(share => definitions.product(share.source).has_dated_heading)
}

// The shared lines come first, so that a line of the product's own is the likelier to be blamed.
pub fn all_lines(definitions: Definitions, name: Str) -> List<Definition> {
  claim identical(result, lines_of(definitions, name))

  product = definitions.product(name)
  product.shares.flat_map(share => {
    definitions.product(share.source).lines.filter_map(line => as_shared(line, share, name))
  }) + product.lines
}

// It's none for a line that defines no pack, or that has none of the share's days.
fn as_shared(line: Definition, share: Share, sharer: Str) -> Definition? {
  :unit(name) = line.subject else return none
  if name == "each" { return none }
  days: Span? = if line.days is some(own) and share.days is some(limit) {
    try own.overlap(limit)
  } else {
    line.days else share.days
  }

  Definition { ..line, days, shared_by: sharer }
}
