#!/usr/bin/env python3
"""Makes the team's edits in a copy of the project, and releases it. Each release takes minutes."""
import shutil
import subprocess
import tempfile
from pathlib import Path

PROJECT = Path(__file__).resolve().parent.parent


def release_with(factors, definitions):
    """Adds code to the old module, rewrites units.txt, and returns the words of `compare`'s rows."""
    with tempfile.TemporaryDirectory() as folder:
        copy = Path(folder, "project")
        shutil.copytree(PROJECT, copy, ignore=shutil.ignore_patterns(".git", "out", "tmp"))
        with open(copy / "legacy/purchasing_units.py", "a") as module:
            module.write(factors)
        units = copy / "units.txt"
        units.write_text(definitions(units.read_text()))

        subprocess.run(["stet", "release", "--scripts", "-o", "out/untangle"], cwd=copy, check=True)
        done = subprocess.run(["out/untangle", "compare"], cwd=copy, capture_output=True, text=True)
        return [line.split() for line in done.stdout.splitlines()[1:-2]]


def check_ordinary_edits():
    rows = release_with(
        'FACTORS["yard", "metre"] = 0.9144\nFACTORS["ton", "kilogram"] = 907.18474\n',
        lambda text: text + "\n[flour]\ndensity = 0.59 kg/l\n",
    )
    assert ["yard", "metre", "0.9144", "0.9144", "0%", "exact"] in rows
    assert ["ton", "kilogram", "907.18474", "907.18474", "0%", "exact"] in rows


check_ordinary_edits()
