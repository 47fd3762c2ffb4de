#!/usr/bin/env python3
"""Checks the built program, $PROGRAM, against everything that's in the old module."""
import csv
import sys
from fractions import Fraction
from pathlib import Path

PROJECT = Path(__file__).resolve().parent.parent
sys.dont_write_bytecode = True
sys.path.insert(0, str(PROJECT / "legacy"))
import purchasing_units as old
from program import in_scratch_folder, rows_of_orders, run, run_unchecked

# What each old unit measures, in base units. This is kept apart from src/kinds.stet on purpose.
KINDS = {
    ("a weight", "kilogram"): ["gram", "tonne", "pound", "ounce", "ton", "hundredweight"],
    ("a length", "metre"): ["centimetre", "millimetre", "inch", "foot", "yard"],
    ("an area", "metre^2"): ["square metre", "square foot", "square yard"],
    ("a volume", "litre"): [
        "millilitre", "cubic metre", "cubic foot", "gallon", "quart", "pint", "fluid ounce",
    ],
    ("a weight per area", "kilogram/metre^2"): ["gram per square metre", "ounce per square yard"],
    ("a count", "each"): ["dozen", "gross"],
    ("a time", "second"): ["minute", "hour"],
}
BUILT_IN = ["kilogram", "metre", "litre", "each", "second"]
PACKS = ["bottle", "case", "drum", "sack", "ream", "tray", "pallet"]
BASE_OF = {unit: base for (_, base), units in KINDS.items() for unit in units}


def define(lines):
    Path("units.txt").write_text("\n".join(lines))


def check_every_unit_is_placed():
    unplaced = set(old.ABBREVIATIONS) ^ {*BASE_OF, *BUILT_IN, *PACKS}
    assert not unplaced, f"list these here, and all but packs in src/kinds.stet: {unplaced}"


def check_kinds():
    bases = [base for _, base in KINDS]
    for (kind, base), units in KINDS.items():
        define(f"{unit} = 2 {base}" for unit in units)
        run("check", exit_code=0)
        for unit in units:
            # Only its own kind fits a unit, so one wrong kind shows that it has one.
            define([f"{unit} = 2 {bases[bases.index(base) - 1]}"])
            message = run("check", exit_code=1).stderr
            assert message.endswith(f"line 1: the {unit} has to be defined as {kind}\n"), message

    define(f"[p{n}]\n{pack} = 2 {base}" for n, base in enumerate(bases) for pack in PACKS)
    run("check", exit_code=0)


def spellings():
    """Yields each way to write each old unit, with the unit that the old module takes it for."""
    for unit, others in old.ABBREVIATIONS.items():
        for written in [unit, *others]:
            for spelling in written, written.upper(), f"{written}s", f"{written}.":
                try:
                    yield spelling, old.resolve(spelling)
                except old.UnknownUnit:  # One letter has no plural.
                    pass


def check_abbreviations():
    # No two units have the same size, so a spelling that's taken for another unit shows.
    size = {unit: (n + 2, BASE_OF.get(unit, "each")) for n, unit in enumerate(old.ABBREVIATIONS)}
    size.update({unit: (1, unit) for unit in BUILT_IN})
    by_name = [f"{unit} = {number} {base}" for unit, (number, base) in size.items()]

    # A spelling works on the left of a definition, on the right, and in an order.
    cases = [(spelling, *size[unit]) for spelling, unit in spellings()]
    on_left = [f"{spelling} = {number} {base}" for spelling, number, base in cases]
    on_right = [f"u{n} = {spelling}" for n, (spelling, _, _) in enumerate(cases)]
    define(by_name + on_left + on_right)
    rows = cases + [(f"u{n}", number, base) for n, (_, number, base) in enumerate(cases)]
    with open("orders.csv", "w", newline="") as file:
        writer = csv.writer(file)
        writer.writerow(["order", "quantity", "from", "to"])
        writer.writerows([n, 1, source, base] for n, (source, _, base) in enumerate(rows))

    for (line, new), (_, number, _) in zip(rows_of_orders(), rows, strict=True):
        assert new == str(number), (line, number)


def check_pairs():
    tables = [("", old.FACTORS)]
    tables += [(name or "(no product)", table) for name, table in old.PRODUCT_FACTORS.items()]
    entries = [(name, *pair, factor) for name, table in tables for pair, factor in table.items()]

    # With no definitions, nearly every pair is refused, and still has to be listed.
    Path("empty.txt").touch()
    for units in PROJECT / "units.txt", "empty.txt":
        done = run_unchecked("compare", "--units", units)
        _, *lines, _, total = done.stdout.splitlines()
        assert total.startswith(f"{len(entries)} pair"), total
        is_clean = ": 0 wrong" in total and total.endswith(" 0 refused")
        assert done.returncode == (0 if is_clean else 1), (done.returncode, total)

        rows = [line.split() for line in lines]
        for *names, factor in entries:
            words = " ".join(names).split()
            row = rows.pop(0)
            assert row[: len(words)] == words, (row, names)
            assert Fraction(row[len(words)]) == Fraction(str(factor)), (row, factor)

            # A pair of a dated product has a further row for each later run of days.
            while rows and "from" in rows[0] and rows[0][: len(words) + 1] == row[: len(words) + 1]:
                rows.pop(0)
        assert not rows, rows


with in_scratch_folder():
    check_every_unit_is_placed()
    check_kinds()
    check_abbreviations()
    check_pairs()
