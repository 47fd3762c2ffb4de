# Unit Table Untangled

A purchasing team has a hand-grown table of conversion factors, and some of them contradict each
other. `untangle` replaces that table with exact unit definitions, shows where the old factors went
wrong, and works out what that cost on past orders. It calls the team's old Python module,
legacy/purchasing_units.py, for the old factors and for abbreviations such as `lbs`.

## A first run
Run every example on this page from the project's top folder. First build the program, which needs
Stet, Python 3.11 and a C compiler. That takes a few minutes, since it runs the proofs and the tests.

    stet release -o out/untangle

The team's definitions are in units.txt. Check that they agree with each other:

    $ out/untangle check
    The definitions agree.

Then convert the sample of past orders again, by the old factors and by the definitions:

    $ out/untangle orders examples/orders.csv
    order    product     ordered    to      old         new  overcharge  verdict
    PO-1041  flour       120 sacks  lb     6000  6613.86787     -257.82  wrong
    PO-1042  olive oil   6 drums    kg     1140      1099.2      318.24  wrong
    PO-1043  olive oil   15 c/s     ltr     135         135        0.00  exact
    PO-1044  copy paper  40 cs      ea   100000      200000     -900.00  wrong
    PO-1045  road salt   18 tn      kg    18288  16329.3253      215.45  wrong
    PO-1046  sugar       500 lbs    kg    226.8  226.796185        0.00  rounding
    PO-1047  glycerine   200 l      kg      200                          refused: needs the product's density
    PO-1048  rope        50 yd      m                 45.72              not compared: the old module has no factor

    8 orders: 4 wrong, 1 rounding, 1 exact, 1 refused, 1 not compared
    6 orders priced and compared: 533.69 overcharged, 1157.82 undercharged, net -624.13

The old module made 6 drums of olive oil 1140 kg, but they weigh 1099.2 kg, so that order cost 318.24
too much. [Orders](#orders) says how to run this on a file of your own.

## Commands
Every command but `loops` reads the definitions from units.txt in the current folder, or from the
file that `--units FILE` names.

`convert` converts one quantity. If it rounds the answer, it gives the exact value too.

    $ out/untangle convert 5 kg lbs
    5 kilogram = 11.023113 pound (exactly 500000000/45359237)
    $ out/untangle convert 500000000/45359237 lbs kg
    500000000/45359237 pound = 5 kilogram
    $ out/untangle convert 2 drums/hr kg/min --product "olive oil" --places 2
    2 drum/hour = 6.11 kilogram/minute (exactly 458/75)
    $ out/untangle convert 1 l kg --product flour
    untangle: can't convert l to kg for flour: needs the product's density

`compare` lists every pair in the old table beside its exact factor. Here `...` stands for lines
that are left out.

    $ out/untangle compare
    product     from                   to                        old          new  old is off  verdict
                kilogram               gram                     1000         1000          0%  exact
    ...
                pound                  kilogram               0.4536   0.45359237   +0.00168%  rounding
    ...
    copy paper  case                   each                     2500         5000        -50%  wrong
    honey       gallon                 pound                      12  11.85047432      +1.26%  wrong

    49 pairs: 8 wrong, 7 rounding, 33 exact, 1 refused

`loops` shows chains of old conversions that don't return to their start, with the worst first.

    $ out/untangle loops
    1 case of copy paper comes back off by -50% (wrong)
      -> 2500 each  by 1 case = 2500 each
      -> 5 ream     by 1 ream = 500 each
      -> 0.5 case   by 1 case = 10 ream
    ...
    10 failing loops: 9 wrong, 1 rounding

In `compare`, `loops` and `orders`, an error of up to 0.1% is marked `rounding`, and a larger one
`wrong`. You can change that with `--tolerance PERCENT`.

The exit code is 1 if something is refused, wrong or can't be compared, 2 for a bad command line or
a file that can't be read, and 3 if output was lost. A closed pipe, as with `| head`, ends the run
quietly with 141.

## Orders
`orders` reads a CSV with the columns `order`, `quantity`, `from` and `to`. It may also have `date`,
`product` and `price`. A price is for one of the `to` unit, and the report adds up what the old
factors cost. An order is `refused` if the definitions can't convert it, and `not compared` if only
the old module can't.

Each order is converted by the definitions for its `date` (see [Dates](#dates)), and the report shows
that column if the file has it. A cell that isn't a day counts as no date. The old module's
quantities don't depend on dates.

### Headings
A heading is matched despite these disguises, and no others:
- It may be in upper, lower or mixed case.
- It may have white space of any kind around it, such as a tab or a no-break space.
- It may have any of the invisible characters that Unicode calls default ignorable, such as a soft
  hyphen, a zero-width space or a byte-order mark.
- It may have one of these letters in place of the Latin one that it looks just like: the Cyrillic
  а А с С ԁ е Е і І М о О р Р ԛ Т у У, or the Greek Α Ε Ι Μ Ν ο Ο Ρ Τ Υ.

Two columns that match the same heading stop the run. Any other column, such as `unit price`, is an
extra one. Those are ignored, even if their headings are repeated or blank.

### Stray quote marks
People write `"` for an inch or a ditto, but in a CSV two such marks make one cell of all that's
between them, which swallows an order. So the run stops at any of these:
- A row has two lines that each have a whole row's commas.
- An order, date or product cell has a line break and three or more commas.
- A from or to cell has a line break and a comma.

### Limits of orders
- **A misspelled heading isn't refused** if its column is optional. It's ignored like any extra
  column. So is a heading in full-width letters, or one that's followed by a Braille blank or a NUL,
  though it may look right.
- **An extra column can swallow an order.** Two stray `"` marks in a column that's ignored make one
  cell of all that's between them. If one of their rows is also short of a cell, that can read just
  like a note of two lines, and an order is left out with no warning.
- **A properly quoted cell can stop `orders`.** It does if it leaves two lines that each have a whole
  row's commas, as a long address may, since stray quote marks look just the same.

## Definitions
A file of definitions has general lines, and then a section for each product. It looks like this:

    pound = 0.45359237 kg     # a unit on the left, and a decimal or a fraction of others on the right
    16 oz = 1 lb              # the old abbreviations work on both sides
    inch = 0.0254 m
    gallon = 231 in^3         # compound units use *, / and ^

    [olive oil]               # the lines below are for this product alone
    density = 0.916 kg/l
    drum = 200 l

    [eggs]
    each = 2 oz

The base units are the kilogram, the metre, the each and the second, and the litre is built in.
Products' sections may come in any order, and so may the lines within any section. A density may be
given per pack, as in `density = 183.2 kg/drum`, if a line gives that pack's volume. A unit may be
defined more than once if the definitions agree. If you add `drum = 190 kg` below the olive oil's drum
in the shipped units.txt, `check` refuses the file and shows why:

    untangle: units.txt: line 46: these definitions contradict each other
        1 drum
      = 190 kilogram     line 46: drum = 190 kg
      = 47500/229 litre  line 42: density = 0.916 kg/l
      = 475/458 drum     line 45: drum = 200 l

## Dates
A product's heading may be followed by `from DAY`, `until DAY`, or both in that order. A day is
written YYYY-MM-DD, and both ends count. Sections may come in any order, overlap or leave gaps. The
shipped units.txt has no dates, so the examples here use examples/dated_units.txt:

    pound = 0.45359237 kg

    [flour]
    pallet = 40 sacks
    [flour] until 2024-02-29
    sack = 50 lb
    [flour] from 2024-03-01
    sack = 25 kg

On a day, a product has the general lines, its undated lines and its sections that cover that day.
With no date, it has just the first two. A product's line is *idle*, and left out, while it needs a
unit that nothing in force defines, or only idle lines do, as the pallet does with no date. A line
that's always idle is refused as undefined. What's in force has to agree on every day and with no
date, or the whole file is refused, and a fault that only some days have names one of them.

    $ out/untangle --units examples/dated_units.txt convert 3 pallets lb --product flour --on 2024-02-29
    3 pallet = 6000 pound
    $ out/untangle --units examples/dated_units.txt convert 3 pallets lb --product flour
    untangle: can't convert pallets to lb for flour: nothing defines "pallet" (no YYYY-MM-DD date)

`compare` gives a pair a row for each run of days with the same exact factor, such as
`wrong until 2024-02-29` and then `exact from 2024-03-01`, and none for days on which it doesn't
convert. One that never converts is refused as with no date. The last line and the exit code count
each pair once, by its worst row.

## Shared packs
A `packs as` line gives a product all the packs of another, which may stand anywhere in the file. A
pack is any unit, except the each, that the other product's own lines define. That includes a general
unit on the left of one, as in `dozen = 684 g`. You could add this to the shipped units.txt:

    [sunflower oil]
    packs as [olive oil]      # the same bottles, cases and drums
    density = 0.92 kg/l
    pallet = 50 cases

The other's `density` and `each` lines aren't shared. So a drum of 200 l weighs what this product's
own density says, and doesn't convert to weight without one.

A product may have several such lines, and lines of its own. Nothing overrides anything, so they all
have to agree, and a loop gives each line's number where it's written. Shared packs keep their dates,
and under a dated heading they're shared only on its days. A product that shares from a dated product
counts as dated.

The file is refused (exit 1) if the named product has no heading, is the product itself, or has a
`packs as` line of its own. Before any heading, or without its brackets, the line can't be read (exit 2).

## Limits
These are beside the [limits of orders](#limits-of-orders).
- **A pack doesn't give a density.** `drum = 200 l` beside `drum = 183.2 kg` is refused until the
  product has a `density` line, and then all three have to agree.
- **A line only defines the unit on its left.** So `kg = 2.2 lb` beside `kg = 2.3 lb` is refused
  because nothing defines the pound, and a loop is only shown once something does.
- **A product has one density and one piece size** at a time. So a tile can't have both an area and
  a weight, though the two don't contradict each other.
- **A misspelled name isn't refused.** On a line's left it defines a new unit, which contradicts
  nothing.
- **A new name and its plural are separate units.** Only the old module's units have plurals, so
  `box = 1 kg` beside `2 boxes = 5 kg` is accepted.
- **Shared lines can give a sharer the other's piece size.** `dozen = 684 g` does, and so does
  `tray = 30 each` beside `tray = 1710 g`. A sharer with another piece size is then refused.
- **A density converts a length, as a thickness, to a weight per area.** So 1 mm of honey is
  1420 gsm, and an order with those units by mistake isn't refused.
- **A circle of lines isn't idle.** `pallet = 40 sacks` beside `sack = 1/40 pallet` is refused if
  there's a day when nothing else gives either of them a size.
- **A tangle of compound lines can be slow to check,** if a density or a piece size rests on it. Twelve
  packs that are each defined three times by products of the others took 12 seconds to refuse.
- **`loops` doesn't show every loop,** since a table can have exponentially many. It shows the
  shortest that each entry closes with the entries before it, if that doesn't return to its start.
  If none is shown, then no chain of any length fails.
- **The tolerance of `loops` only judges the loops that are shown,** in the direction shown. So
  "0 wrong" allows a longer or a reversed chain that's further off: the loop that loses 50% gains
  100% the other way. Only `--tolerance 0` speaks for every chain.

## What's proved, and what isn't
**These rules are proved** for any file of definitions that's accepted, any product, any quantity, and
any day or none. The proofs start once the file's lines, the day and the two units have been read,
and end before display rounding. src/rules.stet states the first four.
- Whatever converts from one unit to another converts back, to exactly the original quantity.
- Weight never converts to volume, or volume to weight, unless the product has a density line of its
  own in force. That goes for compound units too, such as kg/h and l/h, and a piece size can't stand
  in for a density. The old module's weights and volumes keep their kind, but a pack or a new name
  is whatever its line makes it: after `cup = 120 g`, a cup is a weight.
- Each line that's in force holds: its left side converts to exactly its right side. A general line
  holds for every product, a product's line for that product, and a pack's line for its sharers too.
  For a dated product, this leaves out any line with a unit that's unknown that day. That only idle
  lines are like that is tested, and not proved.
- Adding, changing or removing a product's `packs as` lines changes no other product's conversions,
  so long as the file is still accepted.
- A product's conversions use only the general lines, its own lines that are in force that day, and
  the packs that it shares that day. With no date, no dated line is used.
- Every answer is exactly the same amount, by the named product's units, density and piece size
  that day. Two known units of one kind always convert.

A unit may still be refused as too large (see NOTES.md). And a shared pack keeps its line, but it
needn't keep all its conversions: a case that's given in kilograms and a tray that's given in
pieces convert to each other by the sharer's own piece size, or not at all.

**Proved of the reports:** `compare` has at least one row for each old pair that the Python lists,
and `orders` has one for each order that was read, in order. The whole report is printed, or else the
exit code is 3, or 141 for a closed pipe. A row's numbers, verdict, days and layout are only tested.

The proofs say nothing of a run that panics or runs out of memory, and they trust Stet's libraries.

**Checked on every run:** each definition holds for the sizes that were derived, each old unit has
its kind, and each line that's left out as idle has an unknown unit. The proofs above rest on those
three checks, and show that no file gets past them, but not that a good file is accepted. It's also
checked that a loop that's shown as a contradiction multiplies out to its own unit and a number
other than 1, and that reducing a fraction leaves no remainder.

**The rest is only tested.**
- Definitions that agree are accepted, within the limits in NOTES.md. A contradiction is refused with
  a real loop, and a product has no unit or piece size that its lines don't give. The tests use
  made-up shops whose true sizes are known, and work out each loop again.
- The order of lines, sections and `packs as` lines decides neither acceptance nor a quantity, and
  the right densities per pack are accepted. The tests shuffle made-up files.
- Just the idle lines are left out, one that's always idle is refused, and a fault and its loop
  belong to the day that's named. These and `compare`'s runs are tested against models that take one
  day at a time.
- The right `packs as` lines are refused, the right products count as dated, and a file with shared
  packs is accepted just when it should be. That's tested against copying each day's lines.
- Abbreviations keep their meaning, and the list of old units gives each the right kind. A script
  tries every unit and every abbreviation in the old module, and checks that `compare` lists every
  entry of its tables.
- The old table's loops are real, and leave out just the entries that the old module never looks up.
  They're tested against a search of every chain in small tables, for each product.
- No order is lost in reading a CSV, even with stray quote marks, but for the gap in an extra column
  (see [Limits of orders](#limits-of-orders)). Headings are matched, and extra columns change nothing.
- Edited factors and products can be released. slow/edited_release.py tries that, and has to be run
  by hand, since it takes minutes.
- The files, the days and the command line are read correctly, each line goes under its heading, and
  a name is matched however it's typed. A conversion is given the right product, day and units, and
  "too large" begins where it should.
- Rounding, verdicts, costs, the layout of the reports and all of the Python work as described.

## Changing the program
Ship all of out/. The old module is copied into it, so build again after you edit that. If you add a
unit to it that isn't a pack, give its kind in src/kinds.stet.

You may add, change or remove any old factor, and any product's definitions. The release only asks
that the factors are above 0 and that units.txt is accepted. The tests run the old module's code on
fixed samples, src/sample_table.py and testdata/units.txt, which you needn't keep up to date.

`stet prove` proves the claims, and `stet test --scripts` runs the tests. NOTES.md has the rules that
must always hold, and the finer ones that this page leaves out.
