# files: legacy/purchasing_units.py
