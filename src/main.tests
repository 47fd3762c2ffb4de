// These tests run the real main, with the real Python and sample factors, on a simulated machine.
import server/scenarios { CommandResult, run_command, start_command, write_file }
import ./old_table { Entry }
import ./sample_table { Sample }

with OldTable = Sample {}

const sample_units: [u8] = embed "../testdata/units.txt"
const team_units: [u8] = embed "../units.txt"

pub fn with_tool(scene: fn()) {
  scenarios.run(main, autostart: false, files: [("units.txt", sample_units)], scene)
}

pub fn prints(line: Str) -> CommandResult { CommandResult { stdout: "{line}\n" } }

pub fn stops(exit_code: u8, message: Str) -> CommandResult {
  CommandResult { exit_code, stderr: "untangle: {message}\n" }
}

pub const flour_packs = """
  pound = 0.45359237 kg
  [flour]
  pallet = 40 sacks
  [flour] from 2024-03-01
  sack = 25 kg
  [flour] until 2024-02-29  # the old mill
  sack = 50 lb
  """

test "a quantity is converted, and its exact value is shown if it was rounded" with scenarios {
  with_tool(() => {
    expect run_command("convert 2 cs l --product 'Olive Oil'") == prints("2 case = 18 litre")
    expect run_command("convert -1 gal l")
      == prints("-1 gallon = -3.785412 litre (exactly -3.785411784)")
    expect run_command("convert 3 gal/min l/s --places 2")
      == prints("3 gallon/minute = 0.19 litre/second (exactly 0.1892705892)")
  })
}

test "the exact value converts back to the original" with scenarios {
  with_tool(() => {
    expect run_command("convert 5 kg lbs")
      == prints("5 kilogram = 11.023113 pound (exactly 500000000/45359237)")
    expect run_command("convert 500000000/45359237 lbs kg")
      == prints("500000000/45359237 pound = 5 kilogram")
  })
}

test "a conversion that can't be made exits with 1" with scenarios {
  with_tool(() => {
    expect run_command("convert 1 kg l --product flour")
      == stops(1, "can't convert kg to l for flour: needs the product's density")
    expect run_command("convert 1 kg m")
      == stops(1, "can't convert kg to m: different kinds of unit")
    expect run_command("convert 1 cs kg")
      == stops(1, `can't convert cs to kg: nothing defines "case"`)
    expect run_command("convert 1 kg/ g") == stops(1, `can't convert kg/ to g: "kg/" isn't a unit`)
  })
}

test "the team's own definitions agree" with scenarios {
  with_tool(() => {
    write_file("units.txt", team_units)
    expect run_command("check") == prints("The definitions agree.")
  })
}

test "contradictory definitions convert nothing" with scenarios {
  with_tool(() => {
    expect run_command("check") == prints("The definitions agree.")
    write_file("bad", "lb = 0.45359237 kg\nkg = 2.2 lb")
    expect run_command("{each("check", "convert 1 m m")} --units bad") == stops(1, """
      bad: line 2: these definitions contradict each other
          1 kilogram
        = 2.2 pound             line 2: kg = 2.2 lb
        = 0.997903214 kilogram  line 1: lb = 0.45359237 kg
      """)
  })
}

test "input that can't be read exits with 2" with scenarios {
  with_tool(() => {
    write_file("bad", "\nfoot")
    expect run_command("--units bad check")
      == stops(2, "bad: line 2: expected a definition, as in: foot = 12 inch")
    expect run_command("--units x check") == stops(2, `"x": no such file or folder`)
    expect run_command("convert 1,5 kg g").exit_code == 2
  })
}

test "a reader that goes away ends the tool with 141" with scenarios {
  with_tool(() => {
    process = start_command("check")
    process.close_output()
    expect process.wait_for_exit(1m) == 141
  })
}

test "every pair of the old table is compared" with scenarios {
  with_tool(() => {
    result = run_command("compare")
    expect result.exit_code == 1
    expect result.stdout.ends_with("\n49 pairs: 8 wrong, 7 rounding, 33 exact, 1 refused\n")
    expect run_command("compare --tolerance 0").stdout.contains("15 wrong, 0 rounding")
    expect run_command("compare --tolerance -1").exit_code == 2
  })
}

test "loops need no definitions, and only fail the run beyond the tolerance" with scenarios {
  scenarios.run(main, autostart: false, () => {
    result = run_command("loops")
    expect result.exit_code == 1
      and result.stdout.ends_with("10 failing loops: 9 wrong, 1 rounding\n")
    expect result.stdout.starts_with("1 case of copy paper comes back off by -50% (wrong)\n")
    expect run_command("loops --tolerance 50").exit_code == 0
  })
}

fn loops_in(entries: [Entry]) -> Output {
  OldTable.entries.answer_next(entries)
  find_loops(Audit { tolerance: none })
}

test "entries that the old module never looks up make no loop" {
  (product, pound) = each(("", "lb"), ("Flour", "pound"))
  expect loops_in([
    Entry { product, source: "kilogram", target: pound, factor: "2.2" },
    Entry { product, source: pound, target: "kilogram", factor: "0.5" },
  ]) == Output { text: "Every chain of old conversions returns to its start.\n" }
}

// What someone might type as a key of the old table, and whether the old module would ever find it.
table UnitKey  | text: Str  | is_found: Bool {
  kilogram     | "kilogram" | true
  pound        | "pound"    | true
  sack         | "sack"     | true
  abbreviation | "kg"       | false
  capital      | "Pound"    | false
  plural       | "sacks"    | false
  unknown      | "stone"    | false
}

table ProductKey | text: Str | is_found: Bool {
  general        | ""        | true
  flour          | "flour"   | true
  capital        | "Flour"   | false
  padded         | "flour "  | false
}

type Keys = (ProductKey, UnitKey, UnitKey)

fn entry_at(keys: Keys, is_double: Bool) -> Entry {
  (product, source, target) = keys
  factor = if is_double { "2" } else { "1" }
  Entry { product: product.text, source: source.text, target: target.text, factor }
}

test "the loops are those of just the entries that the old module finds" (drawn: Map<Keys, Bool>) {
  var found = copy drawn
  found.retain(
    ((product, source, target), _) => product.is_found and source.is_found and target.is_found
  )
  OldTable.entries.answer_next(found.map(entry_at))
  expected = loops.report(loops.failing(load_pairs()), Audit { tolerance: none }.percent())
  expect loops_in(drawn.map(entry_at)).text == expected
}

test "compare only fails the run for a pair that's wrong" {
  catalog = Catalog.of(Definitions.read("lb = 0.45359237 kg"))
  (factor, is_wrong) = each(("0.45359237", false), ("0.4536", false), ("0.45", true))
  OldTable.entries.answer_next([Entry { product: "", source: "pound", target: "kilogram", factor }])
  expect compare(catalog, Audit { tolerance: none }).has_problems == is_wrong
}

test "a quantity is converted by the pack of its day, and no day is guessed" with scenarios {
  with_tool(() => {
    write_file("units.txt", flour_packs)
    pallets = "convert 3 pallets lb --product flour"
    expect run_command("{pallets} --on 2024-02-29") == prints("3 pallet = 6000 pound")
    expect run_command("convert 3 pallets kg --product flour --on 2024-03-01")
      == prints("3 pallet = 3000 kilogram")
    expect run_command(pallets) == stops(
      1,
      `can't convert pallets to lb for flour: nothing defines "pallet" (no YYYY-MM-DD date)`,
    )
  })
}

test "only a dated product's refusal ends with its day" with scenarios {
  with_tool(() => {
    write_file("units.txt", "[salt]\nsack = 20 kg\n[flour] from 2024-03-01")
    expect run_command("convert 1 kg l --product Flour --on 2024-02-15")
      == stops(1, "can't convert kg to l for Flour: needs the product's density (on 2024-02-15)")
    expect run_command("convert 1 kg l --product salt --on 2024-02-15")
      == stops(1, "can't convert kg to l for salt: needs the product's density")
  })
}

test "a contradiction on one day refuses the whole file" with scenarios {
  with_tool(() => {
    write_file(
      "units.txt",
      """
        pound = 0.45359237 kg
        [flour] until 2024-03-01
        sack = 50 lb
        [flour] from 2024-03-01
        sack = 25 kg
        """,
    )
    expect run_command(each("check", "convert 1 kg lb --on 2020-01-01")) == stops(1, """
      units.txt: line 5: these definitions contradict each other (on 2024-03-01)
          1 sack
        = 25 kilogram                line 5: sack = 25 kg
        = 2500000000/45359237 pound  line 1: pound = 0.45359237 kg
        = 50000000/45359237 sack     line 3: sack = 50 lb
      """)
  })
}

test "a line that's always idle is refused as undefined" with scenarios {
  with_tool(() => {
    write_file(
      "units.txt",
      "[flour] until 2023-12-31\npallet = 40 sacks\n[flour] from 2024-01-01\nsack = 25 kg\n",
    )
    expect run_command("check")
      == stops(1, `units.txt: line 2: nothing defines "sack" (on 2023-12-31)`)
  })
}

test "a day that isn't real exits with 2" with scenarios {
  with_tool(() => {
    for day in ["2023-02-29", "2024-3-1", "''"] {
      expect run_command("convert 1 kg g --on {day}").exit_code == 2
    }

    write_file("units.txt", "[flour] from 2023-02-29\nsack = 25 kg\n")
    expect run_command("check") == stops(
      2,
      "units.txt: line 1: expected real days in order, as in: [flour] from 2024-03-01 until 2024-12-31",
    )
  })
}

// The sample's general lines, with products whose packs change.
fn changing_packs() -> Text {
  (general, _) = sample_units.utf8_lossy().cut_text("\n[")
  "{general}\n{changing_products}"
}

const changing_products = """
  [olive oil]
  density = 0.916 kg/l
  bottle = 750 ml
  case = 12 bottles
  drum = 200 l
  [flour]
  pallet = 40 sacks
  [flour] until 2024-02-29
  sack = 50 lb
  [flour] from 2024-03-01 until 2024-12-31
  sack = 25 kg
  [flour] from 2024-06-01
  sack = 25000 g
  [eggs]
  tray = 30 each
  case = 12 trays
  [eggs] from 2022-01-01 until 2022-12-31
  each = 57 g
  [eggs] from 2024-01-01
  each = 57 g
  [copy paper]
  ream = 500 each
  [copy paper] until 2021-06-30
  case = 5 reams
  [copy paper] from 2021-07-01
  case = 10 reams
  [honey] from 2020-01-01
  jar = 340 g
  """

test "compare shows when each old factor went stale" with scenarios {
  with_tool(() => {
    write_file("units.txt", changing_packs())
    result = run_command("compare")
    expect result.exit_code == 1
    expect result.stdout == """
      product     from                   to                        old          new  old is off  verdict
                  kilogram               gram                     1000         1000          0%  exact
                  tonne                  kilogram                 1000         1000          0%  exact
                  pound                  ounce                      16           16          0%  exact
                  pound                  kilogram               0.4536   0.45359237   +0.00168%  rounding
                  foot                   inch                       12           12          0%  exact
                  yard                   foot                        3            3          0%  exact
                  metre                  centimetre                100          100          0%  exact
                  metre                  millimetre               1000         1000          0%  exact
                  inch                   centimetre               2.54         2.54          0%  exact
                  foot                   metre                  0.3048       0.3048          0%  exact
                  litre                  millilitre               1000         1000          0%  exact
                  gallon                 quart                       4            4          0%  exact
                  quart                  pint                        2            2          0%  exact
                  pint                   fluid ounce                16           16          0%  exact
                  gallon                 litre                   3.785  3.785411784    -0.0109%  rounding
                  dozen                  each                       12           12          0%  exact
                  gross                  dozen                      12           12          0%  exact
                  kilogram               pound                     2.2  2.204622622      -0.21%  wrong
                  ton                    pound                    2000         2000          0%  exact
                  ton                    kilogram                 1016    907.18474        +12%  wrong
                  hundredweight          pound                     100          100          0%  exact
                  cubic metre            litre                    1000         1000          0%  exact
                  cubic foot             litre                   28.32  28.31684659    +0.0111%  rounding
                  cubic metre            cubic foot              35.31  35.31466672    -0.0132%  rounding
                  pint                   millilitre                568   473.176473        +20%  wrong
                  ounce                  gram                    28.35  28.34952313   +0.00168%  rounding
                  square yard            square foot                 9            9          0%  exact
                  square metre           square foot             10.76  10.76391042    -0.0363%  rounding
                  square yard            square metre            0.863   0.83612736      +3.21%  wrong
                  ounce per square yard  gram per square metre  33.906  33.90574747  +0.000745%  rounding
                  gross                  each                      144          144          0%  exact
                  litre                  kilogram                    1                           refused: needs the product's density
      olive oil   bottle                 millilitre                750          750          0%  exact
      olive oil   case                   bottle                     12           12          0%  exact
      olive oil   case                   litre                       9            9          0%  exact
      olive oil   litre                  kilogram                0.916        0.916          0%  exact
      olive oil   drum                   litre                     200          200          0%  exact
      olive oil   drum                   kilogram                  190        183.2      +3.71%  wrong
      flour       sack                   kilogram                   25   22.6796185      +10.2%  wrong until 2024-02-29
      flour       sack                   kilogram                   25           25          0%  exact from 2024-03-01
      flour       pallet                 sack                       40           40          0%  exact
      flour       sack                   pound                      50           50          0%  exact until 2024-02-29
      flour       sack                   pound                      50  55.11556555      -9.28%  wrong from 2024-03-01
      eggs        tray                   each                       30           30          0%  exact
      eggs        case                   tray                       12           12          0%  exact
      eggs        case                   dozen                      30           30          0%  exact
      eggs        dozen                  gram                      684          684          0%  exact from 2022-01-01 until 2022-12-31
      eggs        dozen                  gram                      684          684          0%  exact from 2024-01-01
      copy paper  ream                   each                      500          500          0%  exact
      copy paper  case                   ream                       10            5       +100%  wrong until 2021-06-30
      copy paper  case                   ream                       10           10          0%  exact from 2021-07-01
      copy paper  case                   each                     2500         2500          0%  exact until 2021-06-30
      copy paper  case                   each                     2500         5000        -50%  wrong from 2021-07-01
      honey       gallon                 pound                      12                           refused: needs the product's density (no YYYY-MM-DD date)

      49 pairs: 9 wrong, 7 rounding, 31 exact, 2 refused

      """
  })
}

test "a product that can't be shared from is refused, with the line and the name" with scenarios {
  with_tool(() => {
    write_file("units.txt", "{flour_packs}\n[rye]\npacks as [flower]\n")
    expect run_command("check") == stops(
      1,
      "units.txt: line 9: [rye] can't share the packs of [flower]: no heading has that name",
    )
    write_file("units.txt", "{flour_packs}\n[rye]\npacks as [flour]\n[spelt]\npacks as [rye]\n")
    expect run_command("check") == stops(
      1,
      `units.txt: line 11: [spelt] can't share the packs of [rye]: that product has a "packs as" line of its own`,
    )
  })
}

test "a packs as line that can't be read exits with 2" with scenarios {
  with_tool(() => {
    write_file("units.txt", "{flour_packs}\n[rye]\npacks as flour\n")
    expect run_command("check") == stops(
      2,
      "units.txt: line 9: expected one product in brackets, as in: packs as [olive oil]",
    )
    write_file("units.txt", "packs as [flour]\n{flour_packs}")
    expect run_command("check")
      == stops(2, `units.txt: line 1: a "packs as" line has to be under a product's heading`)
  })
}

const two_oils = """
  1000 ml = 1 l
  [olive oil]
  density = 0.916 kg/l
  bottle = 750 ml
  case = 12 bottles
  drum = 200 l
  [sunflower oil]
  packs as [olive oil]
  """

test "a product converts by the packs that it shares, as they're written now" with scenarios {
  with_tool(() => {
    cases = "convert 2 cases l --product 'sunflower oil'"
    write_file("units.txt", two_oils)
    expect run_command(cases) == prints("2 case = 18 litre")
    write_file("units.txt", two_oils.replace("750 ml", "500 ml"))
    expect run_command(cases) == prints("2 case = 12 litre")
  })
}

test "a product may share from several below it, and build on their packs" with scenarios {
  with_tool(() => {
    write_file(
      "units.txt",
      """
        1000 ml = 1 l
        [vinegar]
        pallet = 50 cases
        packs as [Olive  Oil]  # the same bottler
        packs as [brine]
        [olive oil]
        bottle = 750 ml
        case = 12 bottles
        [brine]
        tub = 20 l
        """,
    )
    expect run_command("convert 2 pallets tub --product vinegar") == prints("2 pallet = 45 tub")
  })
}

test "a shared pack holds the product's own pieces" with scenarios {
  with_tool(() => {
    write_file(
      "units.txt",
      """
        1000 g = 1 kg
        [eggs]
        each = 57 g
        tray = 30 each
        case = 12 trays
        [duck eggs]
        packs as [eggs]
        each = 70 g
        """,
    )
    expect run_command("convert 1 case kg --product 'duck eggs'")
      == prints("1 case = 25.2 kilogram")
  })
}

test "a shared pack can't be overridden, and the loop has each line where it's written"
    with scenarios {
  with_tool(() => {
    write_file("units.txt", "{two_oils}\ncase = 10 l\n")
    expect run_command("check") == stops(1, """
      units.txt: line 9: these definitions contradict each other
          1 case
        = 10 litre          line 9: case = 10 l
        = 10000 millilitre  line 1: 1000 ml = 1 l
        = 40/3 bottle       line 4: bottle = 750 ml
        = 10/9 case         line 5: case = 12 bottles
      """)
  })
}

test "compare treats shared packs as it does a product's own" with scenarios {
  with_tool(() => {
    write_file("own", changing_packs())
    write_file("shared", "{changing_packs().replace("[flour]", "[rye]")}\n[flour]\npacks as [rye]")
    expect run_command("compare --units shared") == run_command("compare --units own")
  })
}

const drums = "[syrup]\ndrum = 260 kg\ndrum = 200 l\n"

test "a density may be given per pack, whichever of the pack's lines is first" with scenarios {
  with_tool(() => {
    write_file("units.txt", "{drums}density = 260 kg/drum\n")
    expect run_command("convert 1 l kg --product syrup") == prints("1 litre = 1.3 kilogram")

    write_file("units.txt", "{drums}density = 270 kg/drum\n")
    expect run_command("check") == stops(1, """
      units.txt: line 4: these definitions contradict each other
          1 drum
        = 270 kilogram  line 4: density = 270 kg/drum
        = 27/26 drum    line 2: drum = 260 kg
      """)

    write_file("units.txt", "[syrup]\ndrum = 260 kg\ndensity = 260 kg/drum\n")
    expect run_command("check")
      == stops(1, "units.txt: line 3: a density is a weight over a volume, as in 0.916 kg/l")
  })
}

test "a density may be given per pack, even if the pack's weight is shared and dated"
    with scenarios {
  with_tool(() => {
    write_file(
      "units.txt",
      """
        [molasses] from 2024-01-01
        drum = 260 kg
        [syrup]
        drum = 200 l
        density = 260 kg/drum
        packs as [molasses]
        """,
    )
    expect run_command("convert 50 l kg --product syrup --on 2024-01-01")
      == prints("50 litre = 65 kilogram")
  })
}
