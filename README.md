# Unit Table Untangled

`untangle` replaces a purchasing team's hand-grown table of conversion factors with exact unit
definitions. It still calls their old Python module, legacy/purchasing_units.py, for its
abbreviations, and to show where its factors went wrong.

Build it with `stet release -o out/untangle`, which needs Python 3.11 and a C compiler. Ship all of
out/. The old module is copied in, so build again after you edit it. If you add a unit to it that
isn't a pack, give its kind in src/kinds.stet.

You may add, change or remove any old factor, and any product's definitions. The release only asks
that the factors are above 0 and that units.txt is accepted. The tests run the old module's code on
fixed samples, src/sample_table.py and testdata/units.txt, which you needn't keep up to date.

## Commands
Each but `loops` reads the definitions from units.txt in the current folder, or from `--units FILE`.

    $ out/untangle check
    The definitions agree.
    $ out/untangle convert 5 kg lbs
    5 kilogram = 11.023113 pound (exactly 500000000/45359237)
    $ out/untangle convert 500000000/45359237 lbs kg
    500000000/45359237 pound = 5 kilogram
    $ out/untangle convert 2 drums/hr kg/min --product "olive oil" --places 2
    2 drum/hour = 6.11 kilogram/minute (exactly 458/75)
    $ out/untangle convert 1 l kg --product flour
    untangle: can't convert l to kg for flour: needs the product's density

Three reports show the damage:

    out/untangle compare                      # every old pair, beside its exact factor
    out/untangle loops                        # old chains that don't return to their start
    out/untangle orders examples/orders.csv   # past orders, converted the old way and the new

An error of up to 0.1% is marked `rounding` and a larger one `wrong`, which `--tolerance PERCENT`
changes. Orders are a CSV with the columns order, quantity, from and to, and optionally date, product
and price. A price is for one of the `to` unit, and the report adds up what the old factors cost. An
order, date or product cell with a line break and three or more commas has swallowed an order, and
stops the run.

Headings are matched as names are, whatever their case, the spaces around them or any invisible
characters. Two columns that match the same one stop the run. Other columns, such as `unit price`,
are ignored, even if their headings are repeated or blank.

The exit code is 1 if something is refused, wrong or can't be compared, 2 for a bad command line or
a file that can't be read, and 3 if output was lost. A closed pipe, as with `| head`, ends the run
quietly with 141.

## Definitions
    pound = 0.45359237 kg     # a unit on the left, and a decimal or a fraction of others on the right
    16 oz = 1 lb              # the old abbreviations work on both sides
    inch = 0.0254 m
    gallon = 231 in^3         # compound units use *, / and ^

    [olive oil]               # the lines below are for this product alone
    density = 0.916 kg/l
    drum = 200 l

    [eggs]
    each = 2 oz

The base units are the kilogram, the metre, the each and the second, and the litre is built in.
Products' sections may come in any order, and so may the lines within any section. A density may be
given per pack, as in `density = 183.2 kg/drum`, if a line gives that pack's volume. A unit may be
defined more than once if the definitions agree. Add `drum = 190 kg` below the olive oil's drum, and
the file is refused:

    untangle: units.txt: line 9: these definitions contradict each other
        1 drum
      = 190 kilogram     line 9: drum = 190 kg
      = 47500/229 litre  line 7: density = 0.916 kg/l
      = 475/458 drum     line 8: drum = 200 l

## Dates
A product's heading may be followed by `from DAY`, `until DAY`, or both in that order. A day is
written YYYY-MM-DD, and both ends count. Sections may come in any order, overlap or leave gaps.

    [flour]
    pallet = 40 sacks
    [flour] until 2024-02-29
    sack = 50 lb
    [flour] from 2024-03-01
    sack = 25 kg

On a day, a product has the general lines, its undated lines and its sections that cover that day.
With no date, it has just the first two. A product's line is *idle*, and left out, while it needs a
unit that nothing in force defines, or only idle lines do, as the pallet does with no date. A line
that's always idle is refused as undefined. What's in force has to agree on every day and with no
date, or the whole file is refused, and a fault that only some days have names one of them.

    $ out/untangle convert 3 pallets lb --product flour --on 2024-02-29
    3 pallet = 6000 pound
    $ out/untangle convert 3 pallets lb --product flour
    untangle: can't convert pallets to lb for flour: nothing defines "pallet" (no YYYY-MM-DD date)

`orders` converts each order by its `date`, and shows that column if the file has it. A cell that
isn't a day counts as no date, unless its quote marks have swallowed another order, which stops the
run. The old module's quantities don't depend on dates.

`compare` gives a pair a row for each run of days with the same exact factor, such as
`wrong until 2024-02-29` and then `exact from 2024-03-01`, and none for days on which it doesn't
convert. One that never converts is refused as with no date. The last line and the exit code count
each pair once, by its worst row.

## Shared packs
A `packs as` line gives a product all the packs of another, which may stand anywhere in the file. A
pack is any unit, except the each, that the other product's own lines define. That includes a general
unit on the left of one, as in `dozen = 684 g`.

    [sunflower oil]
    packs as [olive oil]      # the same bottles, cases and drums
    density = 0.92 kg/l
    pallet = 50 cases

The other's `density` and `each` lines aren't shared. So a drum of 200 l weighs what this product's
own density says, and doesn't convert to weight without one.

A product may have several such lines, and lines of its own. Nothing overrides anything, so they all
have to agree, and a loop gives each line's number where it's written. Shared packs keep their dates,
and under a dated heading they're shared only on its days. A product that shares from a dated product
counts as dated.

The file is refused (exit 1) if the named product has no heading, is the product itself, or has a
`packs as` line of its own. Before any heading, or without its brackets, the line can't be read (exit 2).

## Limits
- **A pack doesn't give a density.** `drum = 200 l` beside `drum = 183.2 kg` is refused until the
  product has a `density` line, and then all three have to agree.
- **A line only defines the unit on its left.** So `kg = 2.2 lb` beside `kg = 2.3 lb` is refused
  because nothing defines the pound, and a loop is only shown once something does.
- **A product has one density and one piece size** at a time. So a tile can't have both an area and
  a weight, though the two don't contradict each other.
- **A misspelled name isn't refused.** On a line's left it defines a new unit, which contradicts
  nothing. As the heading of an optional column, it's ignored like any extra column.
- **A new name and its plural are separate units.** Only the old module's units have plurals, so
  `box = 1 kg` beside `2 boxes = 5 kg` is accepted.
- **Shared lines can give a sharer the other's piece size.** `dozen = 684 g` does, and so does
  `tray = 30 each` beside `tray = 1710 g`. A sharer with another piece size is then refused.
- **A density converts a length, as a thickness, to a weight per area.** So 1 mm of honey is
  1420 gsm, and an order with those units by mistake isn't refused.
- **A circle of lines isn't idle.** `pallet = 40 sacks` beside `sack = 1/40 pallet` is refused if
  there's a day when nothing else gives either of them a size.
- **A tangle of compound lines can be slow to check,** if a density or a piece size rests on it. Twelve
  packs that are each defined three times by products of the others took 12 seconds to refuse.
- **An extra column can swallow an order.** Two stray `"` marks in a column that's ignored make one
  cell of all that's between them. If one of their rows is also short of a cell, that can read just
  like a note of two lines, and an order is left out with no warning.
- **A properly quoted cell can stop `orders`.** It does if it leaves two lines that each have a whole
  row's commas, as a long address may, since stray quote marks look just the same.
- **`loops` doesn't show every loop,** since a table can have exponentially many. It shows the
  shortest that each entry closes with the entries before it, if that doesn't return to its start.
  If none is shown, then no chain of any length fails.
- **The tolerance of `loops` only judges the loops that are shown,** in the direction shown. So
  "0 wrong" allows a longer or a reversed chain that's further off: the loop that loses 50% gains
  100% the other way. Only `--tolerance 0` speaks for every chain.

## What's proved, and what isn't
**Proved,** for any file of definitions that's accepted, any product, any quantity, and any day or
none. The proofs start once the file's lines, the day and the two units have been read, and end
before display rounding. src/rules.stet states the first four.
- Whatever converts from one unit to another converts back, to exactly the original quantity.
- Weight never converts to volume, or volume to weight, unless the product has a density line of its
  own in force. That goes for compound units too, such as kg/h and l/h, and a piece size can't stand
  in for a density. The old module's weights and volumes keep their kind, but a pack or a new name
  is whatever its line makes it: after `cup = 120 g`, a cup is a weight.
- Each line that's in force holds: its left side converts to exactly its right side. A general line
  holds for every product, a product's line for that product, and a pack's line for its sharers too.
  For a dated product, this leaves out any line with a unit that's unknown that day. That only idle
  lines are like that is tested, and not proved.
- Adding, changing or removing a product's `packs as` lines changes no other product's conversions,
  so long as the file is still accepted.
- A product's conversions use only the general lines, its own lines that are in force that day, and
  the packs that it shares that day. With no date, no dated line is used.
- Every answer is exactly the same amount, by the named product's units, density and piece size
  that day. Two known units of one kind always convert.

A unit may still be refused as too large (see NOTES.md). And a shared pack keeps its line, but it
needn't keep all its conversions: a case that's given in kilograms and a tray that's given in
pieces convert to each other by the sharer's own piece size, or not at all.

**Proved of the reports:** `compare` has at least one row for each old pair that the Python lists,
and `orders` has one for each order that was read, in order. The whole report is printed, or else the
exit code is 3, or 141 for a closed pipe. A row's numbers, verdict, days and layout are only tested.

The proofs say nothing of a run that panics or runs out of memory, and they trust Stet's libraries.

**Checked on every run:** each definition holds for the sizes that were derived, each old unit has
its kind, and each line that's left out as idle has an unknown unit. The proofs above rest on those
three checks, and show that no file gets past them, but not that a good file is accepted. It's also
checked that a loop that's shown as a contradiction multiplies out to its own unit and a number
other than 1, and that reducing a fraction leaves no remainder.

**Only tested:**
- That definitions that agree are accepted, within the limits in NOTES.md, that a contradiction is
  refused with a real loop, and that a product has no unit or piece size that its lines don't give.
  The tests use made-up shops whose true sizes are known, and work out each loop again.
- That the order of lines, sections and `packs as` lines decides neither acceptance nor a quantity,
  and which densities per pack are accepted. The tests shuffle made-up files.
- That just the idle lines are left out, that one that's always idle is refused, and that a fault and
  its loop belong to the day that's named. These and `compare`'s runs are tested against models that
  take one day at a time.
- Which `packs as` lines are refused, which products count as dated, and that a file with shared
  packs is accepted just when it should be. That's tested against copying each day's lines.
- Abbreviations, and the list of which old unit has which kind. A script tries every unit and every
  abbreviation in the old module, and checks that `compare` lists every entry of its tables.
- The old table's loops, against a search of every chain in small tables, for each product, and
  which entries the old module never looks up.
- That no order is lost in reading a CSV, even with stray quote marks, but for the gap in an extra
  column (see Limits). Also that headings are matched, and that extra columns change nothing.
- That edited factors and products can be released. slow/edited_release.py tries that, and has to be
  run by hand, since it takes minutes.
- Reading the files, the days and the command line, which heading a line is under, matching a name
  however it's typed, passing the right product, day and units to a conversion, and where
  "too large" begins.
- Rounding, verdicts, costs, the layout of the reports, and all of the Python.
