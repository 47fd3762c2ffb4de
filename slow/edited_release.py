#!/usr/bin/env python3
"""Makes the team's edits in a copy of the project, and releases it. Each release takes minutes."""
import shutil
import subprocess
import tempfile
from pathlib import Path

PROJECT = Path(__file__).resolve().parent.parent


def release_with(factors, definitions):
    """Adds code to the old module, rewrites units.txt, and returns the words of `compare`'s rows."""
    with tempfile.TemporaryDirectory() as folder:
        copy = Path(folder, "project")
        shutil.copytree(PROJECT, copy, ignore=shutil.ignore_patterns(".git", "out", "tmp"))
        with open(copy / "legacy/purchasing_units.py", "a") as module:
            module.write(factors)
        units = copy / "units.txt"
        units.write_text(definitions(units.read_text()))

        subprocess.run(["stet", "release", "--scripts", "-o", "out/untangle"], cwd=copy, check=True)
        done = subprocess.run(["out/untangle", "compare"], cwd=copy, capture_output=True, text=True)
        return [line.split() for line in done.stdout.splitlines()[1:-2]]


def check_ordinary_edits():
    rows = release_with(
        'FACTORS["yard", "metre"] = 0.9144\nFACTORS["ton", "kilogram"] = 907.18474\n',
        lambda text: text + "\n[flour]\ndensity = 0.59 kg/l\n",
    )
    assert ["yard", "metre", "0.9144", "0.9144", "0%", "exact"] in rows
    assert ["ton", "kilogram", "907.18474", "907.18474", "0%", "exact"] in rows


# Every factor is changed, to each kind of number above 0 in turn. Some of the new entries are under
# keys that the old module never looks up.
EVERY_FACTOR = """
import itertools
from decimal import Decimal
from fractions import Fraction

FACTORS.update({("pallet", "kilogram"): 1, ("kg", "stone"): 1, ("gram", "gram"): 1})
PRODUCT_FACTORS.update({name: {("ton", "kilogram"): 1} for name in ["salt", "Salt", ""]})
numbers = itertools.cycle([7, 0.37, 1e-7, 1e22, 1e308, Fraction(1, 4), Fraction(2, 3), Decimal("2.50")])
for table in FACTORS, *PRODUCT_FACTORS.values():
    table.update(zip(list(table), numbers))
"""
OTHER_PRODUCTS = """
[flour] until 2024-02-29
sack = 50 lb
[flour] from 2024-03-01
sack = 20 kg
[olive oil]
packs as [flour]
"""


def without_products(definitions):
    return definitions.partition("\n[")[0]


def check_everything_changed():
    rows = release_with(EVERY_FACTOR, lambda text: without_products(text) + OTHER_PRODUCTS)
    assert rows[0][2] == "7", rows[0]


def check_everything_removed():
    assert release_with("FACTORS.clear()\nPRODUCT_FACTORS.clear()\n", without_products) == []


check_ordinary_edits()
check_everything_changed()
check_everything_removed()
