# Notes

## Open questions
- **Does a pack that's given by both weight and volume count as a density?** `drum = 200 l` beside
  `drum = 183.2 kg` implies one. We take the safer reading: that's refused until the product has a
  `density` line, and then all three have to agree.
- **Which of the old table's loops should be shown?** A table can have exponentially many. We show
  the shortest loop that each entry closes with the entries before it, if it doesn't return to its
  start. If none is shown, then no chain of any length fails.

## Rules that must always hold
1. Converting to another unit and back gives exactly the original quantity, before display rounding.
2. Weight never converts to volume, or volume to weight, without a density for that product.
3. Definitions that contradict each other are refused, with a loop of them that proves it.
   Definitions that agree are never called contradictory.
4. An abbreviation means what it meant in the old module.
5. Every old pair and every past order is in its report, even one that can't be converted.
6. Every loop that's shown is a real chain of old conversions that fails to return to its start, and
   if the old table has such a chain, at least one is shown.
