#!/usr/bin/env python3
"""Runs $PROGRAM on one dish whose shared choices spell out to a great many options."""
import os
import subprocess
from pathlib import Path


def choice(key, count, *settings):
    options = ", ".join(f"{{name = '{key} {n}', price = 0.{n:02}}}" for n in range(count))
    return "\n".join([f"[choices.{key}]", f"name = '{key}'", f"options = [{options}]", *settings])


def bowl(bases):
    """Each step is asked after the one before it. A base comes with 11,110 options below it."""
    return [
        "menus.m = {name = 'M', dishes = [{name = 'Bowl', price = 9.50, choices = ['base']}]}",
        choice("base", bases, "then = ['protein']"),
        choice("protein", 10, "then = ['greens']"),
        choice("greens", 10, "then = ['sauce']"),
        choice("sauce", 10, "then = ['topping']"),
        choice("topping", 10),
    ]


def export(kitchen, depth, out):
    Path("kitchen").write_text("\n".join(kitchen))
    Path("services").write_text(f"services.s = {{max_depth = {depth}, max_options = 50, max_items_per_dish = 500}}")
    run = subprocess.run(
        [os.environ["PROGRAM"], "kitchen", "services", out], capture_output=True, text=True, timeout=60
    )
    assert run.returncode == 0, (run.stdout, run.stderr)


export(bowl(10), 5, "largest")
assert Path("largest/s/m.xml").read_text().count("<option ") == 111_110
