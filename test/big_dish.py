#!/usr/bin/env python3
"""Runs $PROGRAM on one dish whose shared choices spell out to a great many options.

The time has to grow with the number of options, and not with its square.
"""
import resource
from pathlib import Path

from helpers import choice, run_program


def bowl(bases):
    """Each step is asked after the one before it. A base comes with 11,110 options below it."""
    return [
        "menus.m = {name = 'M', dishes = [{name = 'Bowl', price = 9.50, choices = ['base']}]}",
        choice("base", bases, "then = ['protein']"),
        choice("protein", 10, "then = ['greens']"),
        choice("greens", 10, "then = ['sauce']"),
        choice("sauce", 10, "then = ['topping']"),
        choice("topping", 10),
    ]


def pizza_deal(pizzas):
    """The pizzas are chosen side by side. Each comes with about 3,000 options below it."""
    keys = [f"pizza{n}" for n in range(pizzas)]
    return [
        f"menus.m = {{name = 'M', dishes = [{{name = 'Deal', price = 30, choices = {keys}}}]}}",
        *(choice(key, 5, "then = ['size']") for key in keys),
        choice("size", 3, "then = ['topping']"),
        choice("topping", 30, "min = 0", "max = 30", "then = ['half', 'amount']"),
        choice("half", 3),
        choice("amount", 3),
    ]


def cpu_seconds():
    usage = resource.getrusage(resource.RUSAGE_CHILDREN)
    return usage.ru_utime + usage.ru_stime


def export(kitchen, depth, out):
    """Returns the CPU time that it took."""
    start = cpu_seconds()
    Path("kitchen").write_text("\n".join(kitchen))
    Path("services").write_text(f"services.s = {{max_depth = {depth}, max_options = 50, max_items_per_dish = 500}}")
    run = run_program("kitchen", "services", out, timeout=60)
    assert run.returncode == 0, (run.stdout, run.stderr)
    return cpu_seconds() - start


# Eight times the options should take about 8 times as long, where the square would be 64.
for kitchen, depth in [(pizza_deal, 4), (pizza_deal, 2), (bowl, 5), (bowl, 3)]:
    name = f"{kitchen.__name__}-{depth}"
    small, large = (export(kitchen(size), depth, f"{name}-{size}") for size in (1, 8))
    assert large < 24 * small, f"{name} went from {small:.1f} s to {large:.1f} s"

export(bowl(10), 5, "largest")
assert Path("largest/s/m.xml").read_text().count("<option ") == 111_110

# With every topping sold out, the shortage reaches the dish by 10,000 ways, but each cause is given once.
kitchen = "\n".join(bowl(10)).replace("name = 'topping ", "sold_out = true, name = 'topping ")
Path("kitchen").write_text(kitchen)
run = run_program("kitchen", "services", "none", timeout=60)
causes, _, also_off = run.stdout.partition("Sold out: ")
assert (run.returncode, causes.count("which has 0 left."), run.stdout.count("Sold out: ")) == (1, 41, 10), run.stderr
assert also_off.count("Also off: ") == 40

export([kitchen.replace("sold_out = true, ", "", 1)], 5, "one-topping")
assert Path("one-topping/s/m.xml").read_text().count("<option ") == 21_110
