# files: legacy/kit_widths.py
