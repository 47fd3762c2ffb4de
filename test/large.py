#!/usr/bin/env python3
"""Runs the built program, $PROGRAM, on large inputs, and checks it against Python's fractions."""
import math
import sys
from datetime import date, timedelta
from fractions import Fraction
from pathlib import Path

sys.dont_write_bytecode = True
sys.path.insert(0, str(Path(__file__).resolve().parent.parent / "legacy"))
import purchasing_units as old
from program import in_scratch_folder, rows_of_orders, run

PRODUCTS = 10_000
ORDERS = 100_000
DATED_PRODUCTS = 500
DATED_ORDERS = 200_000
CHAIN = 5_000
POUND = Fraction("0.45359237")


def density(product):
    return Fraction(700 + product, 1000)


def old_kilograms(litres, product):
    """It's None if the old module has no answer, since the team may edit its factors."""
    try:
        kilograms = old.convert(float(litres), "l", "kg", product)
    except (old.NoFactor, ArithmeticError, TypeError):
        return None
    return Fraction(f"{kilograms:.15g}") if math.isfinite(kilograms) else None


def check_many_orders():
    sections = (f"[p{n}]\ndensity = {density(n)} kg/l\ndrum = 200 l\n" for n in range(PRODUCTS))
    Path("units.txt").write_text("lb = 0.45359237 kg\n" + "".join(sections))
    rows = (f"{n},p{n % PRODUCTS},{n},l,kg,0.25\n" for n in range(ORDERS))
    Path("orders.csv").write_text("order,product,quantity,from,to,price\n" + "".join(rows))

    overcharges = []
    for n in range(ORDERS):
        before = old_kilograms(n, f"p{n % PRODUCTS}")
        if before is not None:
            cents = (before - n * density(n % PRODUCTS)) * 25
            overcharges.append(int(cents + Fraction(1 if cents > 0 else -1, 2)))

    table, totals = run("orders", "orders.csv", exit_code=1).stdout.split("\n\n")
    assert [line.split()[0] for line in table.splitlines()[1:]] == [str(n) for n in range(ORDERS)]
    assert f" {ORDERS - len(overcharges)} not compared" in totals, totals
    if overcharges:
        assert Fraction(totals.split()[-1]) == Fraction(sum(overcharges), 100), totals

    pounds = run("convert", "7", "drums", "lb", "--product", "p9999", exit_code=0).stdout
    assert pounds.endswith(f"(exactly {7 * 200 * density(9999) / POUND})\n"), pounds


def check_dated_orders():
    # Each product has ten sacks, of 90 days each with a gap of 10 after it, and its own first day.
    def day(product, offset):
        return date(2020, 1, 1) + timedelta(product + offset)

    sections = [f"[p{n}]\npallet = 40 sacks\n" for n in range(DATED_PRODUCTS)]
    sections += [
        f"[p{n}] from {day(n, 100 * k)} until {day(n, 100 * k + 89)}\nsack = {n + k + 1} kg\n"
        for k in reversed(range(10))
        for n in range(DATED_PRODUCTS)
    ]
    Path("units.txt").write_text("".join(sections))
    orders = [(n % DATED_PRODUCTS, n % 1021 - 10) for n in range(DATED_ORDERS)]
    rows = (f"A,{day(product, offset)},p{product},1,pallet,kg\n" for product, offset in orders)
    Path("orders.csv").write_text("order,date,product,quantity,from,to\n" + "".join(rows))

    for (line, new), (product, offset) in zip(rows_of_orders(), orders, strict=True):
        if 0 <= offset < 1000 and offset % 100 < 90:
            assert new == str(40 * (product + offset // 100 + 1)), line
        else:
            assert line.endswith(f'nothing defines "pallet" (on {day(product, offset)})'), line


def check_shared_packs():
    # Every product shares the same ten sacks, of 100 days each, from a day of its own.
    def day(offset):
        return date(2020, 1, 1) + timedelta(offset)

    sections = [f"[p{n}] from {day(n % 1000)}\npacks as [flour]\n" for n in range(PRODUCTS)]
    sections += [
        f"[flour] from {day(100 * k)} until {day(100 * k + 99)}\nsack = {k + 1} kg\n"
        for k in range(10)
    ]
    Path("units.txt").write_text("".join(sections) + "[flour]\npallet = 40 sacks\n")
    rows = (f"A,{day(n % 997)},p{n},1,pallet,kg\n" for n in range(PRODUCTS))
    Path("orders.csv").write_text("order,date,product,quantity,from,to\n" + "".join(rows))

    for (line, new), n in zip(rows_of_orders(), range(PRODUCTS), strict=True):
        if n % 997 >= n % 1000:
            assert new == str(40 * (n % 997 // 100 + 1)), line
        else:
            assert line.endswith(f'nothing defines "pallet" (on {day(n % 997)})'), line


def check_long_loop():
    # Each unit comes before the one that it needs.
    links = (f"u{n} = {n + 1}/{n} u{n - 1}\n" for n in range(CHAIN, 0, -1))
    agreeing = "".join(links) + "u0 = kg\n"
    Path("units.txt").write_text(agreeing + f"u{CHAIN} = {CHAIN + 1} kg\n")
    run("check", exit_code=0)

    Path("units.txt").write_text(agreeing + f"kg = 1/{CHAIN} u{CHAIN}\n")
    lines = run("check", exit_code=1).stderr.splitlines()
    assert len(lines) == CHAIN + 4, len(lines)
    assert lines[-1].split()[:3] == ["=", "1.0002", "kilogram"], lines[-1]


def check_density_per_pack():
    # Each pack is given by the two before it, so there are exponentially many ways to read the last.
    packs = "".join(f"u{n} = u{n - 1}\nu{n} = u{n - 2}\n" for n in range(2, CHAIN + 1))
    weighed = f"[p]\ndensity = 2 kg/u{CHAIN}\nu0 = 2 kg\nu1 = u0\n{packs}"
    Path("units.txt").write_text(weighed)
    assert "a weight over a volume" in run("check", exit_code=1).stderr

    Path("units.txt").write_text(weighed + "u0 = 4 l\n")
    answer = run("convert", "1", "l", "kg", "--product", "p", exit_code=0).stdout
    assert answer == "1 litre = 0.5 kilogram\n", answer


with in_scratch_folder():
    check_many_orders()
    check_dated_orders()
    check_shared_packs()
    check_long_loop()
    check_density_per_pack()
