# Notes

## Open questions
None.

## Rules that must always hold
1. On every day, and with no date, converting to another unit and back gives exactly the original
   quantity, before display rounding.
2. Weight never converts to volume, or volume to weight, without that day's density for that product.
3. Definitions that contradict each other on any day are refused, with a loop of that day's lines
   that proves it. Definitions that agree, or never share a day, are never called contradictory.
4. An abbreviation means what it meant in the old module.
5. Every old pair and every past order is in its report, even one that can't be converted.
6. Every loop that's shown is a real chain of old conversions that fails to return to its start, and
   if the old table has such a chain, at least one is shown.
7. No answer uses a line outside its dates. With no date, none uses a dated line.
8. A shared pack is written once, and changing it there changes it for every product that shares it.
9. In a file that's accepted, a `packs as` line changes no other product's answers.
10. A column whose heading looks just like one of ours, by its case, spaces, invisible characters
    or Cyrillic or Greek letters, is never ignored.
11. Renaming an extra column to any other one-line heading that isn't ours never changes the report.
12. Reordering a section's lines, or the products' sections, never changes whether a file is
    accepted, or any converted quantity.

## Other rules

### Definitions
- A product adds to the general definitions and can't override them, and one with no section has
  just those. So a pack whose size varies, such as the case, is defined only under products.
- Names, and the words `packs as`, ignore case, the kind and number of spaces between words,
  invisible characters, and how an accent is typed.
- `a/b*c` is read from left to right. An abbreviation with a slash, such as c/s, only works alone.
- A product's definition with a count on one side only gives the size of a piece. A piece can't be a
  bare number or a density, so `drum = 183.2 kg/ea` is refused beside `drum = 200 l`.
- A density per pack has to be a weight over a volume by some line of each pack in it, with no help
  from the piece size.
- The kinds that the old module's units keep are weight, length, area, volume, weight per area, count
  and time. Under a product, it's enough that the unit converts to its kind by that product's density
  or piece size.
- A unit is refused as too large if it has a power beyond 1,000, or needs a number of more than
  about 20,000 digits. Under a product, that also goes for what its density and piece size turn the
  unit into. Quantities have no limit, and may be zero or negative.

### Dates and shared packs
- A day is any from 0000-01-01 to 9999-12-31, so `until 9999-12-31` is the same as no end. A heading's
  `from` and `until` are in lower case. A dated heading with no lines still makes its product dated.
- Once a bracket follows `packs as`, the line is never a definition, and anything but a comment after
  the name, such as a date, makes it unreadable.
- If the other product gives a pack both ways, as 200 l and as 183.2 kg, both lines are shared. The
  file is then refused unless the sharer's own density agrees with them.
- A shared line is idle, or not, by the units of the product that shares it. So a shared pallet of
  sacks holds that product's own sacks on a day when the other has none. A shared line may be idle
  on all the days that it's shared, since it's used where it's written.

### Which fault is reported
- A file with any fault converts nothing, and only the first fault that's found is reported, which
  may depend on the order of the lines. A unit that's undefined, or defined only in a circle, is found
  before other contradictions. Of several lines that are always idle, the one that the others wait
  for is blamed.
- A fault that arises only on some days names the first day of the earliest stretch that has it, or
  the last if that stretch has no start. One that arises only with no date says so.
- A fault in a product's own lines is reported for that product, before any product that shares
  them. If a shared line is blamed, the message names the product that shares it.

### Reports
- Display rounds a half away from zero. Each order's overcharge is rounded to two places before
  they're added up, and all prices are taken to be in one currency.
- An order's old quantity is what the old module returns today for the order's names as they were
  written, to 15 significant digits. So 1 ft in yards counts as rounding, or as wrong under
  `--tolerance 0`, though its factor is exact.
- An order's date is read and shown without the spaces around it. One with a time of day isn't a day.
- A malformed row stops `orders`. So does a stray quote mark in the header, where the commas inside a
  heading of one line don't count toward a whole row's.
- An old factor that isn't a number above 0 stops `compare` and `loops`.
- A loop follows the old module: a product's pair comes before a general one, a pair with no opposite
  is reversed by dividing, and an entry that it never finds, such as one under "kg" or "Flour", is
  left out. A general loop isn't repeated for each product.
- Old entries under a product named "" are shown under "(no product)".
