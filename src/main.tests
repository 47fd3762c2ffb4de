// These tests run the real main, with the real Python and sample factors, on a simulated machine.
// Those of `check`, `convert` and `orders` are in files such as check_command.tests, which share
// the helpers here.
import server/scenarios { CommandResult, run_command, start_command, write_file }
import ./helpers { catalog_of }
import ./old_table { Entry }
import ./sample_table { Sample }

with OldTable = Sample {}

const sample_units: [u8] = embed "../testdata/units.txt"

pub fn with_tool(scene: fn()) {
  scenarios.run(main, autostart: false, files: [("units.txt", sample_units)], scene)
}

pub fn prints(line: Str) -> CommandResult { CommandResult { stdout: "{line}\n" } }

pub fn stops(exit_code: u8, message: Str) -> CommandResult {
  CommandResult { exit_code, stderr: "untangle: {message}\n" }
}

pub const flour_packs = """
  pound = 0.45359237 kg
  [flour]
  pallet = 40 sacks
  [flour] from 2024-03-01
  sack = 25 kg
  [flour] until 2024-02-29  # the old mill
  sack = 50 lb
  """

pub const two_oils = """
  1000 ml = 1 l
  [olive oil]
  density = 0.916 kg/l
  bottle = 750 ml
  case = 12 bottles
  drum = 200 l
  [sunflower oil]
  packs as [olive oil]
  """

// ## Input and output

test "input that can't be read exits with 2" with scenarios {
  with_tool(() => {
    write_file("bad", "\nfoot")
    expect run_command("--units bad check")
      == stops(2, "bad: line 2: expected a definition, as in: foot = 12 inch")
    expect run_command("--units x check") == stops(2, `"x": no such file or folder`)
    expect run_command("convert 1,5 kg g").exit_code == 2
  })
}

test "a reader that goes away ends the tool with 141" with scenarios {
  with_tool(() => {
    process = start_command("check")
    process.close_output()
    expect process.wait_for_exit(1m) == 141
  })
}

// ## compare

test "every pair of the old table is compared" with scenarios {
  with_tool(() => {
    result = run_command("compare")
    expect result.exit_code == 1
    expect result.stdout.ends_with("\n49 pairs: 8 wrong, 7 rounding, 33 exact, 1 refused\n")
    expect run_command("compare --tolerance 0").stdout.contains("15 wrong, 0 rounding")
    expect run_command("compare --tolerance -1").exit_code == 2
  })
}

test "compare only fails the run for a pair that's wrong" {
  catalog = catalog_of("lb = 0.45359237 kg")
  (factor, is_wrong) = each(("0.45359237", false), ("0.4536", false), ("0.45", true))
  OldTable.entries.answer_next([Entry { product: "", source: "pound", target: "kilogram", factor }])
  expect compare(catalog, Audit { tolerance: none }).has_problems == is_wrong
}

// The sample's general lines, with products whose packs change.
fn changing_packs() -> Text {
  (general, _) = sample_units.utf8_lossy().cut_text("\n[")
  "{general}\n{changing_products}"
}

const changing_products = """
  [olive oil]
  density = 0.916 kg/l
  bottle = 750 ml
  case = 12 bottles
  drum = 200 l
  [flour]
  pallet = 40 sacks
  [flour] until 2024-02-29
  sack = 50 lb
  [flour] from 2024-03-01 until 2024-12-31
  sack = 25 kg
  [flour] from 2024-06-01
  sack = 25000 g
  [eggs]
  tray = 30 each
  case = 12 trays
  [eggs] from 2022-01-01 until 2022-12-31
  each = 57 g
  [eggs] from 2024-01-01
  each = 57 g
  [copy paper]
  ream = 500 each
  [copy paper] until 2021-06-30
  case = 5 reams
  [copy paper] from 2021-07-01
  case = 10 reams
  [honey] from 2020-01-01
  jar = 340 g
  """

test "compare shows when each old factor went stale" with scenarios {
  with_tool(() => {
    write_file("units.txt", changing_packs())
    result = run_command("compare")
    expect result.exit_code == 1
    expect result.stdout == """
      product     from                   to                        old          new  old is off  verdict
                  kilogram               gram                     1000         1000          0%  exact
                  tonne                  kilogram                 1000         1000          0%  exact
                  pound                  ounce                      16           16          0%  exact
                  pound                  kilogram               0.4536   0.45359237   +0.00168%  rounding
                  foot                   inch                       12           12          0%  exact
                  yard                   foot                        3            3          0%  exact
                  metre                  centimetre                100          100          0%  exact
                  metre                  millimetre               1000         1000          0%  exact
                  inch                   centimetre               2.54         2.54          0%  exact
                  foot                   metre                  0.3048       0.3048          0%  exact
                  litre                  millilitre               1000         1000          0%  exact
                  gallon                 quart                       4            4          0%  exact
                  quart                  pint                        2            2          0%  exact
                  pint                   fluid ounce                16           16          0%  exact
                  gallon                 litre                   3.785  3.785411784    -0.0109%  rounding
                  dozen                  each                       12           12          0%  exact
                  gross                  dozen                      12           12          0%  exact
                  kilogram               pound                     2.2  2.204622622      -0.21%  wrong
                  ton                    pound                    2000         2000          0%  exact
                  ton                    kilogram                 1016    907.18474        +12%  wrong
                  hundredweight          pound                     100          100          0%  exact
                  cubic metre            litre                    1000         1000          0%  exact
                  cubic foot             litre                   28.32  28.31684659    +0.0111%  rounding
                  cubic metre            cubic foot              35.31  35.31466672    -0.0132%  rounding
                  pint                   millilitre                568   473.176473        +20%  wrong
                  ounce                  gram                    28.35  28.34952313   +0.00168%  rounding
                  square yard            square foot                 9            9          0%  exact
                  square metre           square foot             10.76  10.76391042    -0.0363%  rounding
                  square yard            square metre            0.863   0.83612736      +3.21%  wrong
                  ounce per square yard  gram per square metre  33.906  33.90574747  +0.000745%  rounding
                  gross                  each                      144          144          0%  exact
                  litre                  kilogram                    1                           refused: needs the product's density
      olive oil   bottle                 millilitre                750          750          0%  exact
      olive oil   case                   bottle                     12           12          0%  exact
      olive oil   case                   litre                       9            9          0%  exact
      olive oil   litre                  kilogram                0.916        0.916          0%  exact
      olive oil   drum                   litre                     200          200          0%  exact
      olive oil   drum                   kilogram                  190        183.2      +3.71%  wrong
      flour       sack                   kilogram                   25   22.6796185      +10.2%  wrong until 2024-02-29
      flour       sack                   kilogram                   25           25          0%  exact from 2024-03-01
      flour       pallet                 sack                       40           40          0%  exact
      flour       sack                   pound                      50           50          0%  exact until 2024-02-29
      flour       sack                   pound                      50  55.11556555      -9.28%  wrong from 2024-03-01
      eggs        tray                   each                       30           30          0%  exact
      eggs        case                   tray                       12           12          0%  exact
      eggs        case                   dozen                      30           30          0%  exact
      eggs        dozen                  gram                      684          684          0%  exact from 2022-01-01 until 2022-12-31
      eggs        dozen                  gram                      684          684          0%  exact from 2024-01-01
      copy paper  ream                   each                      500          500          0%  exact
      copy paper  case                   ream                       10            5       +100%  wrong until 2021-06-30
      copy paper  case                   ream                       10           10          0%  exact from 2021-07-01
      copy paper  case                   each                     2500         2500          0%  exact until 2021-06-30
      copy paper  case                   each                     2500         5000        -50%  wrong from 2021-07-01
      honey       gallon                 pound                      12                           refused: needs the product's density (no YYYY-MM-DD date)

      49 pairs: 9 wrong, 7 rounding, 31 exact, 2 refused

      """
  })
}

test "compare treats shared packs as it does a product's own" with scenarios {
  with_tool(() => {
    write_file("own", changing_packs())
    write_file("shared", "{changing_packs().replace("[flour]", "[rye]")}\n[flour]\npacks as [rye]")
    expect run_command("compare --units shared") == run_command("compare --units own")
  })
}

// ## loops

test "loops need no definitions, and only fail the run beyond the tolerance" with scenarios {
  scenarios.run(main, autostart: false, () => {
    result = run_command("loops")
    expect result.exit_code == 1
      and result.stdout.ends_with("10 failing loops: 9 wrong, 1 rounding\n")
    expect result.stdout.starts_with("1 case of copy paper comes back off by -50% (wrong)\n")
    expect run_command("loops --tolerance 50").exit_code == 0
  })
}

test "loops are shown worst first, each with its steps and its verdict" with scenarios {
  with_tool(() => {
    result = run_command("loops --tolerance 1")
    expect result.exit_code == 1
    expect result.stdout == """
      1 case of copy paper comes back off by -50% (wrong)
        -> 2500 each  by 1 case = 2500 each
        -> 5 ream     by 1 ream = 500 each
        -> 0.5 case   by 1 case = 10 ream

      1 gallon of honey comes back off by +43.8% (wrong)
        -> 12 pound            by 1 gallon = 12 pound
        -> 5.4432 kilogram     by 1 pound = 0.4536 kilogram
        -> 5.4432 litre        by 1 litre = 1 kilogram
        -> 1.438097754 gallon  by 1 gallon = 3.785 litre

      1 pint comes back off by +20.1% (wrong)
        -> 568 millilitre       by 1 pint = 568 millilitre
        -> 0.568 litre          by 1 litre = 1000 millilitre
        -> 0.1500660502 gallon  by 1 gallon = 3.785 litre
        -> 0.6002642008 quart   by 1 gallon = 4 quart
        -> 1.200528402 pint     by 1 quart = 2 pint

      1 ton comes back off by +11.8% (wrong)
        -> 1016 kilogram  by 1 ton = 1016 kilogram
        -> 2235.2 pound   by 1 kilogram = 2.2 pound
        -> 1.1176 ton     by 1 ton = 2000 pound

      1 sack of flour comes back off by -9.28% (wrong)
        -> 50 pound        by 1 sack = 50 pound
        -> 22.68 kilogram  by 1 pound = 0.4536 kilogram
        -> 0.9072 sack     by 1 sack = 25 kilogram

      1 drum of olive oil comes back off by +3.71% (wrong)
        -> 190 kilogram       by 1 drum = 190 kilogram
        -> 207.4235808 litre  by 1 litre = 0.916 kilogram
        -> 1.037117904 drum   by 1 drum = 200 litre

      1 square yard comes back off by +3.18% (wrong)
        -> 0.863 square metre       by 1 square yard = 0.863 square metre
        -> 9.28588 square foot      by 1 square metre = 10.76 square foot
        -> 1.031764444 square yard  by 1 square yard = 9 square foot

      1 kilogram comes back off by -0.208% (rounding)
        -> 2.2 pound         by 1 kilogram = 2.2 pound
        -> 0.99792 kilogram  by 1 pound = 0.4536 kilogram

      1 ounce comes back off by -0.208% (rounding)
        -> 28.35 gram        by 1 ounce = 28.35 gram
        -> 0.02835 kilogram  by 1 kilogram = 1000 gram
        -> 0.06237 pound     by 1 kilogram = 2.2 pound
        -> 0.99792 ounce     by 1 pound = 16 ounce

      1 cubic metre comes back off by -0.00208% (rounding)
        -> 35.31 cubic foot       by 1 cubic metre = 35.31 cubic foot
        -> 999.9792 litre         by 1 cubic foot = 28.32 litre
        -> 0.9999792 cubic metre  by 1 cubic metre = 1000 litre

      10 failing loops: 7 wrong, 3 rounding

      """
  })
}

fn loops_in(entries: [Entry]) -> Output {
  OldTable.entries.answer_next(entries)
  find_loops(Audit { tolerance: none })
}

test "entries that the old module never looks up make no loop" {
  (product, pound) = each(("", "lb"), ("Flour", "pound"))
  expect loops_in([
    Entry { product, source: "kilogram", target: pound, factor: "2.2" },
    Entry { product, source: pound, target: "kilogram", factor: "0.5" },
  ]) == Output { text: "Every chain of old conversions returns to its start.\n" }
}

// What someone might type as a key of the old table, and whether the old module would ever find it.
table UnitKey  | text: Str  | is_found: Bool {
  kilogram     | "kilogram" | true
  pound        | "pound"    | true
  sack         | "sack"     | true
  abbreviation | "kg"       | false
  capital      | "Pound"    | false
  plural       | "sacks"    | false
  unknown      | "stone"    | false
}

table ProductKey | text: Str | is_found: Bool {
  general        | ""        | true
  flour          | "flour"   | true
  capital        | "Flour"   | false
  padded         | "flour "  | false
}

type Keys = (ProductKey, UnitKey, UnitKey)

fn entry_at(keys: Keys, is_double: Bool) -> Entry {
  (product, source, target) = keys
  factor = if is_double { "2" } else { "1" }
  Entry { product: product.text, source: source.text, target: target.text, factor }
}

test "the loops are those of just the entries that the old module finds" (drawn: Map<Keys, Bool>) {
  var found = copy drawn
  found.retain(
    ((product, source, target), _) => product.is_found and source.is_found and target.is_found
  )
  OldTable.entries.answer_next(found.map(entry_at))
  expected = loops.report(loops.failing(load_pairs()), Audit { tolerance: none }.percent())
  expect loops_in(drawn.map(entry_at)).text == expected
}
