// Runs `convert` through the real main.
import server/scenarios { run_command, write_file }
import ./main { flour_packs, prints, stops, two_oils, with_tool }

test "a quantity is converted, and its exact value is shown if it was rounded" with scenarios {
  with_tool(() => {
    expect run_command("convert 2 cs l --product 'Olive Oil'") == prints("2 case = 18 litre")
    expect run_command("convert -1 gal l")
      == prints("-1 gallon = -3.785412 litre (exactly -3.785411784)")
    expect run_command("convert 3 gal/min l/s --places 2")
      == prints("3 gallon/minute = 0.19 litre/second (exactly 0.1892705892)")
  })
}

test "the exact value converts back to the original" with scenarios {
  with_tool(() => {
    expect run_command("convert 5 kg lbs")
      == prints("5 kilogram = 11.023113 pound (exactly 500000000/45359237)")
    expect run_command("convert 500000000/45359237 lbs kg")
      == prints("500000000/45359237 pound = 5 kilogram")
  })
}

test "a conversion that can't be made exits with 1" with scenarios {
  with_tool(() => {
    expect run_command("convert 1 kg l --product flour")
      == stops(1, "can't convert kg to l for flour: needs the product's density")
    expect run_command("convert 1 kg m")
      == stops(1, "can't convert kg to m: different kinds of unit")
    expect run_command("convert 1 cs kg")
      == stops(1, `can't convert cs to kg: nothing defines "case"`)
    expect run_command("convert 1 kg/ g") == stops(1, `can't convert kg/ to g: "kg/" isn't a unit`)
  })
}

// ## Densities

test "a density converts a compound unit" with scenarios {
  with_tool(() => {
    write_file("units.txt", "hour = 60 min\nminute = 60 s\n{two_oils}")
    expect run_command("convert 2 drums/hr kg/min --product 'olive oil' --places 2")
      == prints("2 drum/hour = 6.11 kilogram/minute (exactly 458/75)")
  })
}

const drums = "[syrup]\ndrum = 260 kg\ndrum = 200 l\n"

test "a density may be given per pack, whichever of the pack's lines is first" with scenarios {
  with_tool(() => {
    write_file("units.txt", "{drums}density = 260 kg/drum\n")
    expect run_command("convert 1 l kg --product syrup") == prints("1 litre = 1.3 kilogram")

    write_file("units.txt", "{drums}density = 270 kg/drum\n")
    expect run_command("check") == stops(1, """
      units.txt: line 4: these definitions contradict each other
          1 drum
        = 270 kilogram  line 4: density = 270 kg/drum
        = 27/26 drum    line 2: drum = 260 kg
      """)

    write_file("units.txt", "[syrup]\ndrum = 260 kg\ndensity = 260 kg/drum\n")
    expect run_command("check")
      == stops(1, "units.txt: line 3: a density is a weight over a volume, as in 0.916 kg/l")
  })
}

test "a density may be given per pack, even if the pack's weight is shared and dated"
    with scenarios {
  with_tool(() => {
    write_file(
      "units.txt",
      """
        [molasses] from 2024-01-01
        drum = 260 kg
        [syrup]
        drum = 200 l
        density = 260 kg/drum
        packs as [molasses]
        """,
    )
    expect run_command("convert 50 l kg --product syrup --on 2024-01-01")
      == prints("50 litre = 65 kilogram")
  })
}

// ## Dates

test "a quantity is converted by the pack of its day, and no day is guessed" with scenarios {
  with_tool(() => {
    write_file("units.txt", flour_packs)
    pallets = "convert 3 pallets lb --product flour"
    expect run_command("{pallets} --on 2024-02-29") == prints("3 pallet = 6000 pound")
    expect run_command("convert 3 pallets kg --product flour --on 2024-03-01")
      == prints("3 pallet = 3000 kilogram")
    expect run_command(pallets) == stops(
      1,
      `can't convert pallets to lb for flour: nothing defines "pallet" (no YYYY-MM-DD date)`,
    )
  })
}

test "only a dated product's refusal ends with its day" with scenarios {
  with_tool(() => {
    write_file("units.txt", "[salt]\nsack = 20 kg\n[flour] from 2024-03-01")
    expect run_command("convert 1 kg l --product Flour --on 2024-02-15")
      == stops(1, "can't convert kg to l for Flour: needs the product's density (on 2024-02-15)")
    expect run_command("convert 1 kg l --product salt --on 2024-02-15")
      == stops(1, "can't convert kg to l for salt: needs the product's density")
  })
}

// ## Shared packs

test "a product converts by the packs that it shares, as they're written now" with scenarios {
  with_tool(() => {
    cases = "convert 2 cases l --product 'sunflower oil'"
    write_file("units.txt", two_oils)
    expect run_command(cases) == prints("2 case = 18 litre")
    write_file("units.txt", two_oils.replace("750 ml", "500 ml"))
    expect run_command(cases) == prints("2 case = 12 litre")
  })
}

test "a product may share from several below it, and build on their packs" with scenarios {
  with_tool(() => {
    write_file(
      "units.txt",
      """
        1000 ml = 1 l
        [vinegar]
        pallet = 50 cases
        packs as [Olive  Oil]  # the same bottler
        packs as [brine]
        [olive oil]
        bottle = 750 ml
        case = 12 bottles
        [brine]
        tub = 20 l
        """,
    )
    expect run_command("convert 2 pallets tub --product vinegar") == prints("2 pallet = 45 tub")
  })
}

test "a shared pack doesn't convert to weight by the other product's density" with scenarios {
  with_tool(() => {
    write_file("units.txt", two_oils)
    expect run_command("convert 1 drum kg --product 'sunflower oil'")
      == stops(1, "can't convert drum to kg for sunflower oil: needs the product's density")
  })
}

test "a shared pack holds the product's own pieces" with scenarios {
  with_tool(() => {
    write_file(
      "units.txt",
      """
        1000 g = 1 kg
        [eggs]
        each = 57 g
        tray = 30 each
        case = 12 trays
        [duck eggs]
        packs as [eggs]
        each = 70 g
        """,
    )
    expect run_command("convert 1 case kg --product 'duck eggs'")
      == prints("1 case = 25.2 kilogram")
  })
}
