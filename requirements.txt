# files: legacy/purchasing_units.py src/old_table.py
