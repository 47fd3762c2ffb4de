"""The Python side of old_table.stet."""
import math
from decimal import Decimal
from fractions import Fraction

import purchasing_units
from stet import Answer, Entry


def without_exponent(number):
    return format(Decimal(number), "f")


def resolve(spelling):
    try:
        return purchasing_units.resolve(spelling)
    except purchasing_units.UnknownUnit:
        return None


def factor_text(factor):
    # str gives 0.4536 as it was typed, and not the binary fraction that's nearest to it.
    if isinstance(factor, (float, Decimal)):
        return without_exponent(str(factor))
    # Anything else keeps its quotes or brackets, so that it isn't read as a number.
    return str(factor) if isinstance(factor, Fraction) else repr(factor)


def entries():
    tables = [("", purchasing_units.FACTORS)]
    for product, table in purchasing_units.PRODUCT_FACTORS.items():
        # A table under "" only serves orders that have no product, so it isn't a general one.
        tables.append((product or "(no product)", table))
    return [
        Entry(product, source, target, factor_text(factor))
        for product, table in tables
        for (source, target), factor in table.items()
    ]


def convert(request):
    try:
        quantity = float(Fraction(request.quantity))
    except (OverflowError, ValueError):  # ValueError is Python's limit on an integer's digits.
        return Answer.out_of_range

    try:
        converted = purchasing_units.convert(quantity, request.source, request.target, request.product)
    except purchasing_units.UnknownUnit:
        return Answer.unknown_unit
    except purchasing_units.NoFactor:
        return Answer.no_factor
    except (ArithmeticError, TypeError):
        return Answer.bad_factor

    if not math.isfinite(converted):
        return Answer.out_of_range
    # A float holds 15 digits. The rest are noise, as in 0.30000000000000004.
    return Answer.converted(without_exponent(f"{converted:.15g}"))
