# files: legacy/seed_placement.py
