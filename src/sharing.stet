// The packs that a product has by its `packs as` lines.
import ./definitions { Definitions, Share }

pub table Fault | message: Str {
  no_heading    | "no heading has that name"
  itself        | "that's the product itself"
  shares_too    | "that product has a \"packs as\" line of its own"
}

// A line of this product's that names one it can't share from.
pub data BadShare { product: Text, share: Share, fault: Fault }

pub fn BadShare.text(self) -> Text {
  "line {@share.line}: [{@product}] can't share the packs of [{@share.written}]: {@fault.message}"
}

pub fn require_sources(definitions: Definitions) {
  for name, product in definitions.products {
    for share in product.shares {
      fault = fault_in(definitions, name, share) else continue
      fail BadShare { product: name, share, fault }
    }
  }
}

fn fault_in(definitions: Definitions, name: Str, share: Share) -> Fault? {
  source = definitions.products.get(share.source) else return :no_heading
  if share.source == name { return :itself }
  if source.shares.is_empty() { none } else { :shares_too }
}
