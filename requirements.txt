# The calendar needs only Python's standard library.
