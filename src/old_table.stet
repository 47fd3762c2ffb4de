// The team's old Python module, legacy/purchasing_units.py. old_table.py answers the port.
//
// Numbers cross as text, so that a factor keeps the digits that were typed into the table. An empty
// product stands for no product.

// One entry of the old table: multiply by `factor` to convert `source` to `target`.
pub data Entry { product: Text, source: Text, target: Text, factor: Text }

pub data Request { product: Text, quantity: Text, source: Text, target: Text }

pub type Answer = converted(Text) | unknown_unit | no_factor | bad_factor | out_of_range

pub port OldTable {
  // Returns the full name of the unit that `spelling` stands for.
  resolve(spelling: Str) readonly -> Text?

  // Returns the general entries and then each product's, in the order they were added.
  entries() readonly -> List<Entry>

  convert(request: Request) readonly -> Answer
}
