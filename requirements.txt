# src/lengths.py uses only Python's standard library.
