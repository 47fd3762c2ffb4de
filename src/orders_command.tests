// Runs `orders` through the real main.
import server/scenarios { CommandResult, run_command, write_file }
import ./main { flour_packs, prints, stops, with_tool }
import ./old_table { OldTable }
import ./sample_table { Sample }

with OldTable = Sample {}

const sample_orders: [u8] = embed "../examples/orders.csv"
const tons = "pound = 0.45359237 kg\nton = 2000 lb\n1000 g = 1 kg\n"

// Runs `orders` on a file with this text.
fn run_orders(file: Str, options: Str = "") -> CommandResult {
  write_file("orders.csv", file)
  run_command("orders orders.csv {options}")
}

// ## Verdicts and costs

test "past orders are reconverted, and the exit code says whether any needs a look" with scenarios {
  with_tool(() => {
    result = run_orders(sample_orders.utf8_lossy())
    expect result.exit_code == 1
    expect result.stdout.ends_with("533.69 overcharged, 1157.82 undercharged, net -624.13\n")

    expect run_orders("order,quantity,from,to\nA,3,dz,ea\n").exit_code == 0
    expect run_orders("order,quantity,from\nA,3,dz\n").exit_code == 2
  })
}

test "an order that's off by 0.1% is rounding, unless --tolerance says less" with scenarios {
  with_tool(() => {
    // The old table has 1 kg to the litre.
    write_file("units.txt", "[at]\ndensity = 1000/1001 kg/l\n[over]\ndensity = 0.999 kg/l")
    at = "order,product,quantity,from,to\nA,at,1,l,kg\n"
    over = "order,product,quantity,from,to\nA,over,1,l,kg\n"
    expect run_orders(at).exit_code == 0
    expect run_orders(over).exit_code == 1
    expect run_orders(at, "--tolerance 0.09").exit_code == 1
    expect run_orders(over, "--tolerance 0.11").exit_code == 0
  })
}

test "each order is judged by the pack of its day" with scenarios {
  with_tool(() => {
    write_file(
      "units.txt",
      """
        pound = 0.45359237 kg
        [flour]
        pallet = 40 sacks
        [flour] until 2024-01-31
        sack = 50 lb
        [flour] from 2024-03-01
        sack = 25 kg
        [olive oil]
        drum = 200 l
        [olive oil] from 2023-01-01
        density = 0.916 kg/l
        """,
    )
    result = run_orders("""
      order,date,product,quantity,from,to,price
      A,2024-01-31,flour,120,sacks,lb,0.42
      B,2024-03-01,flour,120,sacks,lb,0.42
      C,2024-02-15,flour,2,pallets,kg,0.90
      D,03/04/2024,flour,120,sacks,lb,0.42
      E,2022-12-31,olive oil,6,drums,kg,7.80
      F,2023-01-01,olive oil,6,drums,kg,7.80
      G,,olive oil,6,drums,l,7.10
      H,2024-02-15,glycerine,200,l,kg,2.35
      """)

    expect result.exit_code == 1
    expect result.stdout == """
      order  date        product    ordered    to   old         new  overcharge  verdict
      A      2024-01-31  flour      120 sacks  lb  6000        6000        0.00  exact
      B      2024-03-01  flour      120 sacks  lb  6000  6613.86787     -257.82  wrong
      C      2024-02-15  flour      2 pallets  kg                                refused: nothing defines "pallet" (on 2024-02-15)
      D      03/04/2024  flour      120 sacks  lb  6000                          refused: nothing defines "sack" (no YYYY-MM-DD date)
      E      2022-12-31  olive oil  6 drums    kg  1140                          refused: needs the product's density (on 2022-12-31)
      F      2023-01-01  olive oil  6 drums    kg  1140      1099.2      318.24  wrong
      G                  olive oil  6 drums    l   1200        1200        0.00  exact
      H      2024-02-15  glycerine  200 l      kg   200                          refused: needs the product's density

      8 orders: 2 wrong, 0 rounding, 2 exact, 4 refused, 0 not compared
      4 orders priced and compared: 318.24 overcharged, 257.82 undercharged, net 60.42

      """
  })
}

test "an order is judged by the packs that are shared on its day" with scenarios {
  with_tool(() => {
    write_file(
      "units.txt",
      """
        {flour_packs}
        [rye]
        packs as [flour]
        [spelt] until 2024-05-31
        sack = 20 kg
        [spelt] from 2024-06-01
        packs as [flour]
        """,
    )
    result = run_orders("""
      order,date,product,quantity,from,to
      A,2024-02-29,flour,2,sacks,lb
      B,2024-02-29,rye,2,pallets,lb
      C,2024-03-01,rye,2,pallets,kg
      D,,rye,2,sacks,kg
      E,2024-05-31,spelt,2,sacks,kg
      F,2024-06-01,spelt,2,sacks,kg
      G,2024-05-31,spelt,2,pallets,kg
      """)

    expect result.exit_code == 1
    expect result.stdout == """
      order  date        product  ordered    to  old   new  overcharge  verdict
      A      2024-02-29  flour    2 sacks    lb  100   100              exact
      B      2024-02-29  rye      2 pallets  lb       4000              not compared: the old module has no factor
      C      2024-03-01  rye      2 pallets  kg       2000              not compared: the old module has no factor
      D                  rye      2 sacks    kg                         refused: nothing defines "sack" (no YYYY-MM-DD date)
      E      2024-05-31  spelt    2 sacks    kg         40              not compared: the old module has no factor
      F      2024-06-01  spelt    2 sacks    kg         50              not compared: the old module has no factor
      G      2024-05-31  spelt    2 pallets  kg                         refused: nothing defines "pallet" (on 2024-05-31)

      7 orders: 0 wrong, 0 rounding, 1 exact, 2 refused, 4 not compared

      """
  })
}

// ## Headings

test "a date column is shown even if it has no dates, however it's headed" with scenarios {
  with_tool(() => {
    rows = each("", "dz,ea,3,,A\n")
    result = run_orders("from,to,quantity, Date ,order\n{rows}")
    expect result.exit_code == 0 and result.stdout.starts_with("order  date  product  ordered")
  })
}

test "a heading is matched despite a no-break space or an invisible character" with scenarios {
  with_tool(() => {
    write_file(
      "units.txt",
      "[olive oil]\ndrum = 200 l\n[olive oil] from 2024-01-01\ndensity = 0.916 kg/l\n",
    )
    result = run_orders("""
      order,Date\u{200b},product\u{a0},\u{a0}Quantity,from,to,price\u{a0},unit price
      A,2024-03-01,olive oil,200,l,kg,2,9
      B,2024-03-01,olive oil,6,drums,kg,7.80,9

      """)

    expect result.exit_code == 1
    expect result.stdout == """
      order  date        product    ordered  to    old     new  overcharge  verdict
      A      2024-03-01  olive oil  200 l    kg  183.2   183.2        0.00  exact
      B      2024-03-01  olive oil  6 drums  kg   1140  1099.2      318.24  wrong

      2 orders: 1 wrong, 0 rounding, 1 exact, 0 refused, 0 not compared
      2 orders priced and compared: 318.24 overcharged, 0.00 undercharged, net 318.24

      """
  })
}

test "look-alike headings are read, and id and source are extra columns" with scenarios {
  with_tool(() => {
    write_file("units.txt", tons)
    file = """
      id,order,\u{440}roduct,quantity,from,to,pri\u{441}e,source
      7,A,salt,-5,tn,kg,0.11,x
      8,B,salt,1000,kg,lbs,2,y

      """

    result = run_orders(file, "--tolerance 0.25")
    expect result.exit_code == 1
    expect result.stdout == """
      order  product  ordered  to     old         new  overcharge  verdict
      A      salt     -5 tn    kg   -5080  -4535.9237      -59.85  wrong
      B      salt     1000 kg  lbs   2200  2204.62262       -9.25  rounding

      2 orders: 1 wrong, 1 rounding, 0 exact, 0 refused, 0 not compared
      2 orders priced and compared: 0.00 overcharged, 69.10 undercharged, net -69.10

      """
  })
}

test "extra columns may share a heading, but ours may not" with scenarios {
  with_tool(() => {
    write_file("units.txt", tons)
    result = run_orders(
      "order,product,quantity,from,to,note,note, , \nPO-1,salt,5,tn,kg,urgent,paid,a,b\n"
    )
    expect result.exit_code == 1
    expect result.stdout == """
      order  product  ordered  to   old        new  overcharge  verdict
      PO-1   salt     5 tn     kg  5080  4535.9237              wrong

      1 order: 1 wrong, 0 rounding, 0 exact, 0 refused, 0 not compared

      """

    expect run_orders("order,product,quantity,from,to,price,Price\u{a0}\nPO-1,salt,5,tn,kg,1,2\n")
      == stops(2, "orders.csv: price: two columns have this heading, on line 1")
  })
}

// ## Stray quote marks

test "a unit cell that swallows the next order stops the run" with scenarios {
  with_tool(() => {
    result = run_orders("""
      order,product,quantity,from,to,price
      A,rope,5,",ft
      B,rope,6,",ft,1
      C,rope,7,in,ft,1
      """)

    expect result == stops(
      2,
      "orders.csv: from: runs into the next row. For inches, write inch and not a quote mark, on line 2",
    )
  })
}

test "a product cell that swallows the next order stops the run" with scenarios {
  with_tool(() => {
    write_file("units.txt", "inch = 0.0254 m\n")
    result = run_orders("""
      order,product,quantity,from,to,price
      A,rope,1,m,m,1
      B,",5,m,m
      C,",6,m,m,1
      D,rope,7,m,m,1
      """)

    expect result == stops(
      2,
      "orders.csv: product: runs into the next row. Write the product out, and not a ditto mark, on line 3",
    )
  })
}

test "an order cell may have commas on one line, but may not swallow the next order"
    with scenarios {
  with_tool(() => {
    write_file("units.txt", tons)
    expect run_orders("order,product,quantity,from,to\n\"PO-1, items 1, 2, 3\",salt,6,kg,g\n")
      == prints("""
        order                product  ordered  to   old   new  overcharge  verdict
        PO-1, items 1, 2, 3  salt     6 kg     g   6000  6000              exact

        1 order: 0 wrong, 0 rounding, 1 exact, 0 refused, 0 not compared
        """)

    result = run_orders("""
      order,product,quantity,from,to,price
      PO-1,salt,1,kg,g,1
      ",salt,5,tn,kg
      ",salt,6,kg,g,1

      """)

    expect result == stops(
      2,
      "orders.csv: order: runs into the next row. Write the order out, and not a ditto mark, on line 3",
    )
  })
}

test "a date cell that swallows the next order stops the run" with scenarios {
  with_tool(() => {
    expect run_orders("order,date,quantity,from,to,price\nA,\",5,tn,kg\nB,\",6,kg,g,1\n") == stops(
      2,
      "orders.csv: date: runs into the next row. Write the date out, and not a ditto mark, on line 2",
    )
  })
}

test "a repeated extra column that swallows the next order is named by its number" with scenarios {
  with_tool(() => {
    file = "order,product,quantity,from,to,note,note\nA,salt,1,kg,g,,\"\nB,salt,5,tn,kg,,\"\n"
    expect run_orders(file) == stops(
      2,
      "orders.csv: note (column 7): a quote mark runs into the next row (write inches and dittos out in words), on line 2",
    )
  })
}

test "a stray quote mark is reported under its heading as that was written" with scenarios {
  with_tool(() => {
    expect run_orders("order,Product,quantity,from,to\nA,\",1,kg,g\nB,\",5,tn,kg\n") == stops(
      2,
      "orders.csv: Product: a quote mark runs into the next row (write inches and dittos out in words), on line 2",
    )
  })
}
