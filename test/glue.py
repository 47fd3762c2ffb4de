#!/usr/bin/env python3
"""Tries src/old_table.py on other tables than today's, since the team may edit the old module."""
import itertools
import sys
from collections import namedtuple
from decimal import Decimal
from fractions import Fraction
from pathlib import Path
from types import SimpleNamespace

PROJECT = Path(__file__).resolve().parent.parent
sys.dont_write_bytecode = True
sys.path[:0] = [str(PROJECT / "src"), str(PROJECT / "legacy")]

# Stands in for the types that a build makes from src/old_table.stet.
Entry = namedtuple("Entry", "product source target factor")
Request = namedtuple("Request", "product quantity source target")
Answer = SimpleNamespace(
    converted=Fraction,
    unknown_unit="unknown_unit",
    no_factor="no_factor",
    bad_factor="bad_factor",
    out_of_range="out_of_range",
)
sys.modules["stet"] = SimpleNamespace(Entry=Entry, Answer=Answer)
import old_table
import purchasing_units as old

PAIR = ("dozen", "each")

# What someone might type as a factor, and the number that it stands for.
NUMBERS = [
    (12, "12"), (0.1, "1/10"), (1e-7, "1/10000000"), (1e22, 10**22), (10**400, 10**400),
    (Fraction(1, 3), "1/3"), (Decimal("2.50"), "5/2"), (0, 0), (0.0, 0), (-2, -2),
]
NOT_NUMBERS = [None, "12", (4, 5), float("nan"), float("inf")]


def check_a_factor_of_zero():
    old.FACTORS, old.PRODUCT_FACTORS = {PAIR: 0}, {}
    assert old_table.convert(Request("", "5", "ea", "dz")) == Answer.bad_factor


def check_a_fraction():
    old.FACTORS, old.PRODUCT_FACTORS = {PAIR: Fraction(1, 3)}, {}
    assert old_table.entries() == [Entry("", *PAIR, "1/3")]


def check_a_product_with_no_name():
    old.FACTORS, old.PRODUCT_FACTORS = {PAIR: 12}, {"": {PAIR: 13}}
    assert old_table.entries() == [Entry("", *PAIR, "12"), Entry("(no product)", *PAIR, "13")]


def number_in(text):
    try:
        return None if "e" in text.lower() else Fraction(text)  # Stet's side reads no exponent.
    except ValueError:
        return None


def check_every_kind_of_entry():
    """Each entry is listed with its exact number or with none, and each order gets an answer."""
    factors = [(factor, Fraction(number)) for factor, number in NUMBERS]
    factors += [(factor, None) for factor in NOT_NUMBERS]
    for (factor, number), product in itertools.product(factors, ["", "eggs", "Eggs"]):
        old.FACTORS, old.PRODUCT_FACTORS = {PAIR: factor}, {product: {PAIR: factor}}
        general, own = old_table.entries()
        assert general.product == "" and own.product != "", (general, own)
        assert number_in(general.factor) == number_in(own.factor) == number, (factor, general)

        for source, target in PAIR, PAIR[::-1]:
            answer = old_table.convert(Request(product, "5", source, target))
            try:
                expected = Fraction(f"{old.convert(5.0, source, target, product):.15g}")
            except Exception:
                assert answer in (Answer.bad_factor, Answer.out_of_range), (factor, answer)
            else:
                assert answer == expected, (factor, answer)


check_a_factor_of_zero()
check_a_fraction()
check_a_product_with_no_name()
check_every_kind_of_entry()
