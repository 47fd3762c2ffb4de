"""The Python side of sample_table.stet. It has a process of its own, so no other module sees this."""
import purchasing_units
from old_table import convert, entries  # These answer the port.

purchasing_units.FACTORS = {
    ("kilogram", "gram"): 1000,
    ("tonne", "kilogram"): 1000,
    ("pound", "ounce"): 16,
    ("pound", "kilogram"): 0.4536,
    ("foot", "inch"): 12,
    ("yard", "foot"): 3,
    ("metre", "centimetre"): 100,
    ("metre", "millimetre"): 1000,
    ("inch", "centimetre"): 2.54,
    ("foot", "metre"): 0.3048,
    ("litre", "millilitre"): 1000,
    ("gallon", "quart"): 4,
    ("quart", "pint"): 2,
    ("pint", "fluid ounce"): 16,
    ("gallon", "litre"): 3.785,
    ("dozen", "each"): 12,
    ("gross", "dozen"): 12,
    ("kilogram", "pound"): 2.2,
    ("ton", "pound"): 2000,
    ("ton", "kilogram"): 1016,
    ("hundredweight", "pound"): 100,
    ("cubic metre", "litre"): 1000,
    ("cubic foot", "litre"): 28.32,
    ("cubic metre", "cubic foot"): 35.31,
    ("pint", "millilitre"): 568,
    ("ounce", "gram"): 28.35,
    ("square yard", "square foot"): 9,
    ("square metre", "square foot"): 10.76,
    ("square yard", "square metre"): 0.863,
    ("ounce per square yard", "gram per square metre"): 33.906,
    ("gross", "each"): 144,
    ("litre", "kilogram"): 1,
}

purchasing_units.PRODUCT_FACTORS = {
    "olive oil": {
        ("bottle", "millilitre"): 750,
        ("case", "bottle"): 12,
        ("case", "litre"): 9,
        ("litre", "kilogram"): 0.916,
        ("drum", "litre"): 200,
        ("drum", "kilogram"): 190,
    },
    "flour": {
        ("sack", "kilogram"): 25,
        ("pallet", "sack"): 40,
        ("sack", "pound"): 50,
    },
    "eggs": {
        ("tray", "each"): 30,
        ("case", "tray"): 12,
        ("case", "dozen"): 30,
        ("dozen", "gram"): 684,
    },
    "copy paper": {
        ("ream", "each"): 500,
        ("case", "ream"): 10,
        ("case", "each"): 2500,
    },
    "honey": {
        ("gallon", "pound"): 12,
    },
}
