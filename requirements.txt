# files: legacy/kit_codes.py
