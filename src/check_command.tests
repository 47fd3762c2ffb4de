// Runs `check` through the real main.
import server/scenarios { run_command, write_file }
import ./main { flour_packs, prints, stops, two_oils, with_tool }

const team_units: [u8] = embed "../units.txt"

test "the team's own definitions agree" with scenarios {
  with_tool(() => {
    write_file("units.txt", team_units)
    expect run_command("check") == prints("The definitions agree.")
  })
}

test "contradictory definitions convert nothing" with scenarios {
  with_tool(() => {
    expect run_command("check") == prints("The definitions agree.")
    write_file("bad", "lb = 0.45359237 kg\nkg = 2.2 lb")
    expect run_command("{each("check", "convert 1 m m")} --units bad") == stops(1, """
      bad: line 2: these definitions contradict each other
          1 kilogram
        = 2.2 pound             line 2: kg = 2.2 lb
        = 0.997903214 kilogram  line 1: lb = 0.45359237 kg
      """)
  })
}

test "of a product's two lines that contradict each other, the later is blamed" with scenarios {
  with_tool(() => {
    write_file("units.txt", "[flour]\nsack = 25 kg\nsack = 20 kg\n")
    expect run_command("check") == stops(1, """
      units.txt: line 3: these definitions contradict each other
          1 sack
        = 20 kilogram  line 3: sack = 20 kg
        = 0.8 sack     line 2: sack = 25 kg
      """)
  })
}

// ## Dates

test "a contradiction on one day refuses the whole file" with scenarios {
  with_tool(() => {
    write_file(
      "units.txt",
      """
        pound = 0.45359237 kg
        [flour] until 2024-03-01
        sack = 50 lb
        [flour] from 2024-03-01
        sack = 25 kg
        """,
    )
    expect run_command(each("check", "convert 1 kg lb --on 2020-01-01")) == stops(1, """
      units.txt: line 5: these definitions contradict each other (on 2024-03-01)
          1 sack
        = 25 kilogram                line 5: sack = 25 kg
        = 2500000000/45359237 pound  line 1: pound = 0.45359237 kg
        = 50000000/45359237 sack     line 3: sack = 50 lb
      """)
  })
}

test "a line that's always idle is refused as undefined" with scenarios {
  with_tool(() => {
    write_file(
      "units.txt",
      "[flour] until 2023-12-31\npallet = 40 sacks\n[flour] from 2024-01-01\nsack = 25 kg\n",
    )
    expect run_command("check")
      == stops(1, `units.txt: line 2: nothing defines "sack" (on 2023-12-31)`)
  })
}

test "a day that isn't real exits with 2" with scenarios {
  with_tool(() => {
    for day in ["2023-02-29", "2024-3-1", "''"] {
      expect run_command("convert 1 kg g --on {day}").exit_code == 2
    }

    write_file("units.txt", "[flour] from 2023-02-29\nsack = 25 kg\n")
    expect run_command("check") == stops(
      2,
      "units.txt: line 1: expected real days in order, as in: [flour] from 2024-03-01 until 2024-12-31",
    )
  })
}

// ## Shared packs

test "a product that can't be shared from is refused, with the line and the name" with scenarios {
  with_tool(() => {
    write_file("units.txt", "{flour_packs}\n[rye]\npacks as [flower]\n")
    expect run_command("check") == stops(
      1,
      "units.txt: line 9: [rye] can't share the packs of [flower]: no heading has that name",
    )
    write_file("units.txt", "{flour_packs}\n[rye]\npacks as [flour]\n[spelt]\npacks as [rye]\n")
    expect run_command("check") == stops(
      1,
      `units.txt: line 11: [spelt] can't share the packs of [rye]: that product has a "packs as" line of its own`,
    )
  })
}

test "a packs as line that can't be read exits with 2" with scenarios {
  with_tool(() => {
    write_file("units.txt", "{flour_packs}\n[rye]\npacks as flour\n")
    expect run_command("check") == stops(
      2,
      "units.txt: line 9: expected one product in brackets, as in: packs as [olive oil]",
    )
    write_file("units.txt", "packs as [flour]\n{flour_packs}")
    expect run_command("check")
      == stops(2, `units.txt: line 1: a "packs as" line has to be under a product's heading`)
  })
}

test "a shared pack can't be overridden, and the loop has each line where it's written"
    with scenarios {
  with_tool(() => {
    write_file("units.txt", "{two_oils}\ncase = 10 l\n")
    expect run_command("check") == stops(1, """
      units.txt: line 9: these definitions contradict each other
          1 case
        = 10 litre          line 9: case = 10 l
        = 10000 millilitre  line 1: 1000 ml = 1 l
        = 40/3 bottle       line 4: bottle = 750 ml
        = 10/9 case         line 5: case = 12 bottles
      """)
  })
}
