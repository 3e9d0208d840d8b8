# The Python code needs only the standard library of Python 3.11 or later.
