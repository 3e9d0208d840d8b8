#!/usr/bin/env python3
"""Runs $PROGRAM on a large kitchen, whose dishes each have over a trillion possible orders."""
from pathlib import Path

from helpers import choice, run_program

dishes = ", ".join(
    f"{{name = 'Meal {n}', price = 9.50, choices = ['side', 'drink', 'topping']}}" for n in range(40)
)
Path("kitchen").write_text("\n".join([
    *(f"menus.m{n} = {{name = 'Menu {n}', dishes = [{dishes}]}}" for n in range(5)),
    choice("side", 8, "then = ['size']"),
    choice("size", 3, "then = ['sauce']"),
    choice("sauce", 8, "min = 0", "max = 2"),
    choice("drink", 40),
    choice("topping", 30, "min = 0", "max = 30"),
]))
Path("services").write_text("\n".join(
    f"services.depth{depth} = {{max_depth = {depth}, max_options = 25, max_items_per_dish = 50}}"
    for depth in range(4)
))

run = run_program("kitchen", "services", "out")
assert run.returncode == 1, run.stderr
assert run.stdout.count(": 40 of 40 dishes exported") == 15
assert run.stdout.count(": 0 of 40 dishes exported") == 5
assert run.stdout.count("became 48 items") == 200
