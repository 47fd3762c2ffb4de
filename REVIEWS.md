# Reviews

## 2027-01-06, at c921fba (shared packs)
**No bug found.** The gaps below can hurt a user, and are for the owner to decide.

What I tried, all through the built program:
- 6,000 random files with dates, densities, piece sizes and `packs as` lines, against a model that I
  wrote from the ticket and README.md. It agreed on which files are accepted, on `orders` for each
  day, on `compare`'s runs and on the lines that a loop cites. 1,159 were accepted files that share.
- 5,000 files with compound units, huge powers and the calendar's first and last days. None panicked.
- Odd `packs as` lines and names, the same line twice, odd numbers and days, stray quote marks in
  first, middle and last columns, CRLF, a byte-order mark, pipes, a link and a full disk.
- Size. Ten years of daily sections take 1 s. 200,000 orders over 1,000 sharers of 120 sections take
  11 s. The worst was 500 sharers of 200 packs, each with 24 dated densities: 14 s and 2.3 GB.

### For the owner, worst first
The definitions here are added to the end of units.txt.

1. **Ditto marks can still lose an order, with exit 0,** if one of their rows is short of a cell.
   This file is reported as "2 orders: 0 wrong". The 5 tons, which the old module gets 12% wrong,
   are never converted, though rule 5 has every order in the report.

       order,product,quantity,from,to,price
       PO-1,salt,1,kg,g,1
       ",salt,5,tn,kg
       ",salt,6,kg,g,1

   The order column is an open question in NOTES.md, and a likely place for dittos, since one order
   often has several rows. Extra columns do the same, which the ticket accepts.

2. **Shared packs don't always "convert just as the other's do", even with no density involved.**
   Here a case is 12 trays for hen eggs, and 9.771429 trays for duck eggs, with no warning. Without
   the last line, a case of duck eggs doesn't convert to trays at all.

       [hen eggs]
       each = 57 g
       tray = 30 each
       case = 20.52 kg
       [duck eggs]
       packs as [hen eggs]
       each = 70 g

   That follows from leaving the `each` line out, as README.md says, but NOTES.md only asks about
   densities. Those do it too: olive oil's 200 l drum, if it's written as `drum = 183.2 kg`, holds
   199.13 l for a sharer of density 0.92 kg/l. Which side of a line has the each also matters. Beside
   `case = 3 kg`, `case = 24 each` is shared and `24 each = 1 case` isn't. So a sharer that has
   `each = 100 g` is refused with the first, and gets 30 to a case with the second.

3. **A sharer can get the other's piece size without asking.** If hen eggs have `tray = 30 each` and
   either `dozen = 684 g` or `tray = 1710 g`, then a duck egg weighs 57 g, by `packs as` alone. With
   `each = 57 g` in their place, it has no weight. This is an open question in NOTES.md.

4. **A plural can hide a contradiction.** `box = 1 kg` beside `2 boxes = 5 kg` gives "The
   definitions agree", since only the old module's units have plurals.

5. **A column whose heading is slightly off is ignored without a word.** With `unit price`, or
   `price` and a no-break space, the costs are left out. With `product` and a no-break space, every
   order is converted as if it had no product.

6. **A volume that the old module doesn't know can be given a weight.** With no density,
   `[syrup]` and `imperial gallon = 14 lb` convert imperial gallons to kilograms, as for any pack.

## 2027-01-06, at 5e6288a (a second look, where the first didn't)
**Two bugs.** Each refuses a good file, with a message. I found no wrong number and no lost order.

What I tried, all through the built program:
- 2,000 random products, each with its lines in four orders. Only bug 1 made the order matter.
- 42,588 orders, for every pair of old units under every product, with mixed spellings. I checked
  the old and new quantities, verdicts and costs against the old module and fractions of my own.
  They all agreed, but for gap 2 below.
- Orders with repeated or blank headings, blank rows, bare CRs, control characters and Windows-1252,
  and odd command lines.
- A release that's moved, linked or found by PATH, stray Python files and settings, an edited old
  module, and Python killed during a run (exit 101, and no partial report).
- Size. A million orders take 71 s and 1 GB, 50,000 products 4 s, and a loop of 5,000 lines 0.5 s.

### Bugs, worst first
1. **The order of lines decides whether a file is accepted,** if a density is given per pack.

       [syrup]
       drum = 260 kg
       drum = 200 l
       density = 260 kg/drum

   - Right answer: "The definitions agree", and 1 l of syrup is 1.3 kg. That's what the program says
     once the two `drum` lines are swapped, and README.md says that "lines may come in any order
     within their section". Without the last line it asks for a density, so a user may well add this.
   - What it did: `check` exits 1 with "line 4: a density is a weight over a volume, as in
     0.916 kg/l", and nothing in the file converts. Adding `density = 1.3 kg/l` doesn't help.
   - With `density = 270 kg/drum`, the lines do contradict each other. The swapped file shows the
     loop, as rule 3 asks, but this one gives the same message as above, and no loop.
   - The order of two dated sections matters in the same way, and so does that of two `packs as`
     lines. If `drum = 260 kg` is shared, the sharer's own `drum = 200 l` and density line are
     refused even when they stand above the `packs as` line.

2. **Two extra columns with the same heading stop `orders`.**

       order,product,quantity,from,to,note,note
       PO-1,salt,5,tn,kg,urgent,paid

   - Right answer: a row for PO-1, with 5080 old and 4535.9237 new, marked `wrong`. README.md says
     "Other columns are ignored", and that's the report if the headings are `note,Note`.
   - What it did: exit 2 and no report, with "two columns have the same name, on line 1", which
     doesn't say which two. Two headings that are each one space do the same.

### For the owner, worst first
1. **Adding a pair to the old module stops the release.** README.md says to build again after you
   edit it. With `("yard", "metre"): 0.9144` added, `stet release` fails, since two tests hold
   today's table. Correcting the ton's factor fails it too. `stet build` works, and has the edit.
2. **A density lets a length convert to a weight per area,** by taking it as a thickness.
   `convert 1 m gsm --product honey` gives 1420000. That suits a film's gauge. But an order for
   metres off a roll, with gsm in its `to` cell by mistake, gets a number and isn't refused.
3. **A well-quoted address can stop `orders`.** In a file of five columns, a last cell of "Acme Ltd"
   and, on a second line, "Unit 4, Mill Lane, Leeds, LS1 4AB, UK" is refused as a stray quote mark.
   That follows the rule in NOTES.md, but the message tells the user to look for inches and dittos.
