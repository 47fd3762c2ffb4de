# Reviews

## 2027-01-06, at c921fba (shared packs)
**No bug found.** The gaps below can hurt a user, and are for the owner to decide.

What I tried, all through the built program:
- 6,000 random files with dates, densities, piece sizes and `packs as` lines, against a model that I
  wrote from the ticket and README.md. It agreed on which files are accepted, on `orders` for each
  day, on `compare`'s runs and on the lines that a loop cites. 1,159 were accepted files that share.
- 5,000 files with compound units, huge powers and the calendar's first and last days. None panicked.
- Odd `packs as` lines and names, the same line twice, odd numbers and days, stray quote marks in
  first, middle and last columns, CRLF, a byte-order mark, pipes, a link and a full disk.
- Size. Ten years of daily sections take 1 s. 200,000 orders over 1,000 sharers of 120 sections take
  11 s. The worst was 500 sharers of 200 packs, each with 24 dated densities: 14 s and 2.3 GB.

### For the owner, worst first
The definitions here are added to the end of units.txt.

1. **Ditto marks can still lose an order, with exit 0,** if one of their rows is short of a cell.
   This file is reported as "2 orders: 0 wrong". The 5 tons, which the old module gets 12% wrong,
   are never converted, though rule 5 has every order in the report.

       order,product,quantity,from,to,price
       PO-1,salt,1,kg,g,1
       ",salt,5,tn,kg
       ",salt,6,kg,g,1

   The order column is an open question in NOTES.md, and a likely place for dittos, since one order
   often has several rows. Extra columns do the same, which the ticket accepts.

2. **Shared packs don't always "convert just as the other's do", even with no density involved.**
   Here a case is 12 trays for hen eggs, and 9.771429 trays for duck eggs, with no warning. Without
   the last line, a case of duck eggs doesn't convert to trays at all.

       [hen eggs]
       each = 57 g
       tray = 30 each
       case = 20.52 kg
       [duck eggs]
       packs as [hen eggs]
       each = 70 g

   That follows from leaving the `each` line out, as README.md says, but NOTES.md only asks about
   densities. Those do it too: olive oil's 200 l drum, if it's written as `drum = 183.2 kg`, holds
   199.13 l for a sharer of density 0.92 kg/l. Which side of a line has the each also matters. Beside
   `case = 3 kg`, `case = 24 each` is shared and `24 each = 1 case` isn't. So a sharer that has
   `each = 100 g` is refused with the first, and gets 30 to a case with the second.

3. **A sharer can get the other's piece size without asking.** If hen eggs have `tray = 30 each` and
   either `dozen = 684 g` or `tray = 1710 g`, then a duck egg weighs 57 g, by `packs as` alone. With
   `each = 57 g` in their place, it has no weight. This is an open question in NOTES.md.

4. **A plural can hide a contradiction.** `box = 1 kg` beside `2 boxes = 5 kg` gives "The
   definitions agree", since only the old module's units have plurals.

5. **A column whose heading is slightly off is ignored without a word.** With `unit price`, or
   `price` and a no-break space, the costs are left out. With `product` and a no-break space, every
   order is converted as if it had no product.

6. **A volume that the old module doesn't know can be given a weight.** With no density,
   `[syrup]` and `imperial gallon = 14 lb` convert imperial gallons to kilograms, as for any pack.
