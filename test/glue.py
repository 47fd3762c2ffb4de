#!/usr/bin/env python3
"""Tries src/old_table.py on other tables than today's, since the team may edit the old module."""
import sys
from collections import namedtuple
from fractions import Fraction
from pathlib import Path
from types import SimpleNamespace

PROJECT = Path(__file__).resolve().parent.parent
sys.dont_write_bytecode = True
sys.path[:0] = [str(PROJECT / "src"), str(PROJECT / "legacy")]

# Stands in for the types that a build makes from src/old_table.stet.
Entry = namedtuple("Entry", "product source target factor")
Request = namedtuple("Request", "product quantity source target")
Answer = SimpleNamespace(
    converted=Fraction,
    unknown_unit="unknown_unit",
    no_factor="no_factor",
    bad_factor="bad_factor",
    out_of_range="out_of_range",
)
sys.modules["stet"] = SimpleNamespace(Entry=Entry, Answer=Answer)
import old_table
import purchasing_units as old

PAIR = ("dozen", "each")


def check_a_factor_of_zero():
    old.FACTORS, old.PRODUCT_FACTORS = {PAIR: 0}, {}
    assert old_table.convert(Request("", "5", "ea", "dz")) == Answer.bad_factor


def check_a_fraction():
    old.FACTORS, old.PRODUCT_FACTORS = {PAIR: Fraction(1, 3)}, {}
    assert old_table.entries() == [Entry("", *PAIR, "1/3")]


def check_a_product_with_no_name():
    old.FACTORS, old.PRODUCT_FACTORS = {PAIR: 12}, {"": {PAIR: 13}}
    assert old_table.entries() == [Entry("", *PAIR, "12"), Entry("(no product)", *PAIR, "13")]


check_a_factor_of_zero()
check_a_fraction()
check_a_product_with_no_name()
