"""The Python side of old_table.stet."""
import math
from decimal import Decimal
from fractions import Fraction

import purchasing_units
from stet import Answer, Entry


def without_exponent(number):
    return format(Decimal(number), "f")


def resolve(spelling):
    try:
        return purchasing_units.resolve(spelling)
    except purchasing_units.UnknownUnit:
        return None


def entries():
    tables = {"": purchasing_units.FACTORS, **purchasing_units.PRODUCT_FACTORS}
    return [
        # repr gives 0.4536 as it was typed, and not the binary fraction that's nearest to it.
        Entry(product, source, target, without_exponent(repr(factor)))
        for product, table in tables.items()
        for (source, target), factor in table.items()
    ]


def convert(request):
    try:
        quantity = float(Fraction(request.quantity))
    except (OverflowError, ValueError):  # ValueError is Python's limit on an integer's digits.
        return Answer.out_of_range

    try:
        converted = purchasing_units.convert(quantity, request.source, request.target, request.product)
    except purchasing_units.UnknownUnit:
        return Answer.unknown_unit
    except purchasing_units.NoFactor:
        return Answer.no_factor

    if not math.isfinite(converted):
        return Answer.out_of_range
    # A float holds 15 digits. The rest are noise, as in 0.30000000000000004.
    return Answer.converted(without_exponent(f"{converted:.15g}"))
