#!/usr/bin/env python3
"""Runs $PROGRAM's tickets command on a great many orders, and on a very deep menu."""
import os
from pathlib import Path

from helpers import run_program


def output_of(*arguments):
    done = run_program(*arguments, timeout=120)
    assert done.returncode == 0, done.stderr
    return done.stdout


def order(ref, paid, item, options):
    line = f"{{item = '{item}', options = {options}, quantity = 999}}"
    return f"[[orders]]\nservice = 's'\nref = '{ref}'\nmenu = 'used'\npaid = {paid}\nlines = [{line}]\n"


DEPTH, TOPPINGS, ORDERS = 300, 5_000, 20_000
toppings = ", ".join(f"{{name = 'T{n}', price = 1}}" for n in range(TOPPINGS))
Path("kitchen").write_text("\n".join([
    "menus.unused = {name = 'Unused', dishes = [{name = 'Soup', price = 1}]}",
    "menus.used = {name = 'Used', dishes = [",
    "  {name = 'Bowl', price = 1, choices = ['topping']}, {name = 'Tower', price = 1, choices = ['c0']}]}",
    f"choices.topping = {{name = 'Topping', max = {TOPPINGS}, options = [{toppings}]}}",
    *(
        f"choices.c{n} = {{name = 'C', options = [{{name = 'o'}}], then = {[f'c{n + 1}'] * (n + 1 < DEPTH)}}}"
        for n in range(DEPTH)
    ),
]))
Path("services").write_text(f"services.s = {{max_depth = {DEPTH}, max_options = {TOPPINGS}, max_items_per_dish = 1}}")
output_of("kitchen", "services", "out")

# All that tickets need moves with the export. A menu that no order uses isn't even opened.
Path("kitchen").unlink()
Path("out").rename("moved")
Path("moved/s/unused.dat").unlink()
os.mkfifo("moved/s/unused.dat")

Path("orders").write_text("".join([
    order("deep", 999, "Tower", [" > ".join(["C: o"] * (n + 1)) for n in range(DEPTH)]),
    order("wide", 999 * (TOPPINGS + 1), "Bowl", [f"Topping: T{n}" for n in reversed(range(TOPPINGS))]),
    *(order(n, 999 * 2, "Bowl", [f"Topping: T{n % TOPPINGS}"]) for n in range(ORDERS)),
]))
before = {path: path.stat().st_mtime_ns for path in Path().rglob("*")}
deep, wide, *others = output_of("tickets", "orders", "moved").split("\n\n")
assert deep.splitlines()[2:-1] == ["  " * (n + 1) + "C: o" for n in range(DEPTH)]
assert wide.splitlines()[2:-1] == [f"  Topping: T{n}" for n in range(TOPPINGS)]
assert [each.splitlines()[2] for each in others] == [f"  Topping: T{n % TOPPINGS}" for n in range(ORDERS)]
assert {path: path.stat().st_mtime_ns for path in Path().rglob("*")} == before
