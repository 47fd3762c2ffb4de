"""The purchasing team's old unit conversions.

Each factor was added by whoever needed it, and nothing checks one against another. The mistakes are
left in on purpose: this module records how past orders were converted.
"""


class UnknownUnit(ValueError):
    pass


class NoFactor(LookupError):
    pass


ABBREVIATIONS = {
    "kilogram": ["kg", "kilo"],
    "gram": ["g", "gr", "gm"],
    "tonne": ["t", "mt", "metric ton"],
    "pound": ["lb"],
    "ounce": ["oz"],
    "ton": ["tn", "short ton"],
    "hundredweight": ["cwt"],
    "metre": ["m", "meter", "mtr"],
    "centimetre": ["cm", "centimeter"],
    "millimetre": ["mm", "millimeter"],
    "inch": ["in", "inches", '"'],
    "foot": ["ft", "feet", "'"],
    "yard": ["yd"],
    "square metre": ["m2", "sqm", "sq m"],
    "square foot": ["ft2", "sqft", "sq ft", "square feet"],
    "square yard": ["yd2", "sq yd"],
    "litre": ["l", "ltr", "liter"],
    "millilitre": ["ml", "cc", "milliliter"],
    "cubic metre": ["m3", "cbm"],
    "cubic foot": ["ft3", "cu ft", "cubic feet"],
    "gallon": ["gal"],
    "quart": ["qt"],
    "pint": ["pt"],
    "fluid ounce": ["fl oz", "floz"],
    "gram per square metre": ["gsm"],
    "ounce per square yard": ["osy"],
    "second": ["s", "sec"],
    "minute": ["min"],
    "hour": ["h", "hr"],
    "each": ["ea", "pc", "piece"],
    "dozen": ["dz", "doz"],
    "gross": ["gro"],
    "bottle": ["btl"],
    "case": ["cs", "c/s"],
    "drum": ["dr"],
    "sack": ["sk", "bag"],
    "ream": ["rm"],
    "tray": [],
    "pallet": ["plt", "skid"],
}

# (from, to): what to multiply by. New ones go at the end.
FACTORS = {
    ("kilogram", "gram"): 1000,
    ("tonne", "kilogram"): 1000,
    ("pound", "ounce"): 16,
    ("pound", "kilogram"): 0.4536,
    ("foot", "inch"): 12,
    ("yard", "foot"): 3,
    ("metre", "centimetre"): 100,
    ("metre", "millimetre"): 1000,
    ("inch", "centimetre"): 2.54,
    ("foot", "metre"): 0.3048,
    ("litre", "millilitre"): 1000,
    ("gallon", "quart"): 4,
    ("quart", "pint"): 2,
    ("pint", "fluid ounce"): 16,
    ("gallon", "litre"): 3.785,
    ("dozen", "each"): 12,
    ("gross", "dozen"): 12,
    # For the freight quotes.
    ("kilogram", "pound"): 2.2,
    ("ton", "pound"): 2000,
    ("ton", "kilogram"): 1016,
    ("hundredweight", "pound"): 100,
    ("cubic metre", "litre"): 1000,
    ("cubic foot", "litre"): 28.32,
    ("cubic metre", "cubic foot"): 35.31,
    # From the British supplier's price list.
    ("pint", "millilitre"): 568,
    ("ounce", "gram"): 28.35,
    # Packaging.
    ("square yard", "square foot"): 9,
    ("square metre", "square foot"): 10.76,
    ("square yard", "square metre"): 0.863,
    ("ounce per square yard", "gram per square metre"): 33.906,
    ("gross", "each"): 144,
    # Near enough for most liquids.
    ("litre", "kilogram"): 1,
}

# These are tried before FACTORS.
PRODUCT_FACTORS = {
    "olive oil": {
        ("bottle", "millilitre"): 750,
        ("case", "bottle"): 12,
        ("case", "litre"): 9,
        ("litre", "kilogram"): 0.916,
        ("drum", "litre"): 200,
        ("drum", "kilogram"): 190,
    },
    "flour": {
        ("sack", "kilogram"): 25,
        ("pallet", "sack"): 40,
        ("sack", "pound"): 50,
    },
    "eggs": {
        ("tray", "each"): 30,
        ("case", "tray"): 12,
        ("case", "dozen"): 30,
        ("dozen", "gram"): 684,
    },
    "copy paper": {
        ("ream", "each"): 500,
        ("case", "ream"): 10,
        ("case", "each"): 2500,
    },
    "honey": {
        ("gallon", "pound"): 12,
    },
}

_UNITS = {spelling: unit for unit, others in ABBREVIATIONS.items() for spelling in [unit, *others]}


def resolve(text):
    """Returns the full name of a unit, whatever its case, full stops and plural."""
    spelling = " ".join(text.lower().replace(".", " ").split())
    if spelling in _UNITS:
        return _UNITS[spelling]
    # The singular needs two letters, so that "ms" isn't metres.
    if len(spelling) > 2 and spelling.endswith("s") and spelling[:-1] in _UNITS:
        return _UNITS[spelling[:-1]]
    raise UnknownUnit(text)


def factor(source, target, product=""):
    """Looks up one pair, or else divides by the opposite pair. It never goes by a third unit."""
    source, target = resolve(source), resolve(target)
    if source == target:
        return 1
    for table in PRODUCT_FACTORS.get(product.strip().lower(), {}), FACTORS:
        if (source, target) in table:
            return table[source, target]
        if (target, source) in table:
            return 1 / table[target, source]
    raise NoFactor(f"{source} to {target}")


def convert(quantity, source, target, product=""):
    return quantity * factor(source, target, product)
