// The packs that a product has by its `packs as` lines.
import ./days { Span }
import ./definitions { Definition, Definitions, Product, Share }

pub table Fault | message: Str {
  no_heading    | "no heading has that name"
  itself        | "that's the product itself"
  shares_too    | "that product has a \"packs as\" line of its own"
}

// A line of this product's that names one it can't share from.
pub data BadShare { product: Text, share: Share, fault: Fault }

pub fn BadShare.text(self) -> Text {
  "line {@share.line}: [{@product}] can't share the packs of [{@share.written}]: {@fault.message}"
}

pub fn require_sources(definitions: Definitions) {
  for name, product in definitions.products {
    for share in product.shares {
      fault = fault_in(definitions, name, share) else continue
      fail BadShare { product: name, share, fault }
    }
  }
}

fn fault_in(definitions: Definitions, name: Str, share: Share) -> Fault? {
  source = definitions.products.get(share.source) else return :no_heading
  if share.source == name { return :itself }
  if source.shares.is_empty() { none } else { :shares_too }
}

pub fn is_dated(definitions: Definitions, product: Product) -> Bool {
  product.has_dated_heading
    or product.shares.any(share => definitions.product(share.source).has_dated_heading)
}

// The shared lines come first, so that a line of the product's own is the likelier to be blamed.
pub fn all_lines(definitions: Definitions, name: Str, product: Product) -> List<Definition> {
  var lines = List<Definition>()
  for share in product.shares {
    lines.append(
      definitions.product(share.source).lines.filter_map(line => as_shared(line, share, name))
    )
  }

  lines + product.lines
}

// It's none for a line that defines no pack, or that has none of the share's days.
fn as_shared(line: Definition, share: Share, sharer: Str) -> Definition? {
  :unit(name) = line.subject else return none
  if name == "each" { return none }
  days: Span? = if line.days is some(own) and share.days is some(limit) {
    try own.overlap(limit)
  } else {
    line.days else share.days
  }

  Definition { ..line, days, shared_by: sharer }
}
