# Notes

## Open questions
- **Does a pack that's given by both weight and volume count as a density?** `drum = 200 l` beside
  `drum = 183.2 kg` implies one. We take the safer reading: that's refused until the product has a
  `density` line, and then all three have to agree.
- **Which of the old table's loops should be shown?** A table can have exponentially many. We show
  the shortest loop that each entry closes with the entries before it, if it doesn't return to its
  start. If none is shown, then no chain of any length fails.
- **Should the tolerance of `loops` cover every chain?** It only judges the loops that are shown, in
  the direction shown. So "0 wrong" allows a longer or a reversed chain that's further off: the loop
  that loses 50% gains 100% the other way. Only `--tolerance 0` speaks for every chain.
- **Should a line define a unit on its right?** It only defines the one on its left. So
  `kg = 2.2 lb` beside `kg = 2.3 lb` is refused because nothing defines the pound, and a loop is
  only shown once something does. The alternative is to solve the lines for any unit in them.
- **Should a product link more kinds of unit?** It has one density and one piece size. So a tile
  can't have both an area and a weight, though the two don't contradict each other.
- **Should an unknown name be refused?** A misspelled left side defines a new unit, which
  contradicts nothing, and a misspelled `product` or `price` heading is ignored as an extra column.
  The alternative is to make people declare new units, and to allow no extra columns.

## Rules that must always hold
1. Converting to another unit and back gives exactly the original quantity, before display rounding.
2. Weight never converts to volume, or volume to weight, without a density for that product.
3. Definitions that contradict each other are refused, with a loop of them that proves it.
   Definitions that agree are never called contradictory.
4. An abbreviation means what it meant in the old module.
5. Every old pair and every past order is in its report, even one that can't be converted.
6. Every loop that's shown is a real chain of old conversions that fails to return to its start, and
   if the old table has such a chain, at least one is shown.

## Other rules
- A product adds to the general definitions and can't override them. So a pack whose size varies,
  such as the case, is defined only under products.
- A product with no section of its own uses the general definitions.
- Names ignore case, the kind and number of spaces between words, invisible characters, and how an
  accent is typed. The old module still gets an order's names as they were written.
- A product's definition with a count on one side only, such as `tray = 30 each` beside
  `tray = 1710 g`, gives the size of a piece. A piece can't be a bare number or a density, so
  `drum = 183.2 kg/ea` is refused beside `drum = 200 l`.
- The old module's units keep their kind: weight, length, area, volume, weight per area, count or
  time. Under a product, it's enough that the unit converts to its kind by that product's density or
  piece size. A pack, such as the case or the ream, may be of any kind. So may a name that the old
  module doesn't know, which has no plural.
- `a/b*c` is read from left to right. An abbreviation with a slash, such as c/s, only works alone.
- A file with any fault converts nothing, and only the first fault that's found is reported. A unit
  that's undefined, or defined only in a circle, is found before other contradictions.
- A unit is refused as too large if it has a power beyond 1,000, or needs a number of more than
  about 20,000 digits. Under a product, that also goes for what its density and piece size turn the
  unit into. Quantities have no limit, and may be zero or negative.
- Display rounds a half away from zero. Each order's overcharge is rounded to two places before
  they're added up, and all prices are taken to be in one currency.
- An order's old quantity is what the old module returns today, to 15 significant digits. So 1 ft
  in yards counts as rounding, or as wrong under `--tolerance 0`, though its factor is exact.
- An old factor that isn't a number above 0 stops `compare` and `loops`. An order on which the old
  module fails is listed as not compared.
- A malformed row stops `orders`. So does a quoted cell in any column that runs into the next row,
  as a bare `"` for an inch or a ditto would. A row may have several lines, if only one of them has
  the commas of a whole row.
- A loop follows the old module: a product's pair comes before a general one, and a pair with no
  opposite is reversed by dividing. A general loop isn't repeated for each product.
- An old entry that the old module never finds, such as one under "kg" or "Flour", is in no loop.
  `compare` still lists it.
- Old entries under a product named "" are shown under "(no product)".
