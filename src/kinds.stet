// What kind of thing each of the old module's units measures.
//
// If "gallon = 8.34 lb" were the gallon's only definition, it would contradict nothing, and gallons
// would convert to pounds with no density. So a definition has to keep such a unit's kind.
import ./measure { Dimension }

pub table Kind    | description: Str    | dimension: Dimension {
  weight          | "a weight"          | Dimension { weight: 1 }
  length          | "a length"          | Dimension { length: 1 }
  area            | "an area"           | Dimension { length: 2 }
  volume          | "a volume"          | Dimension { length: 3 }
  weight_per_area | "a weight per area" | Dimension { weight: 1, length: -2 }
  count           | "a count"           | Dimension { count: 1 }
  time            | "a time"            | Dimension { time: 1 }
}

// Takes a unit's full name. A pack such as the case has no kind, since that depends on the product.
// test/old_module.py fails if the old module gains a unit that nobody has placed.
pub table kind_of(name: Str) -> Kind? {
  "kilogram" or "gram" or "tonne"         => :weight
  "pound" or "ounce" or "ton" or "hundredweight" => :weight
  "metre" or "centimetre" or "millimetre" => :length
  "inch" or "foot" or "yard"              => :length
  "square metre" or "square foot" or "square yard" => :area
  "litre" or "millilitre" or "cubic metre" or "cubic foot" => :volume
  "gallon" or "quart" or "pint" or "fluid ounce" => :volume
  "gram per square metre" or "ounce per square yard" => :weight_per_area
  "each" or "dozen" or "gross"            => :count
  "second" or "minute" or "hour"          => :time
  else                                    => none
}
