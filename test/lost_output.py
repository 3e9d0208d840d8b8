#!/usr/bin/env python3
"""Runs both of $PROGRAM's commands with an output that takes nothing, or only a part."""
from pathlib import Path

from helpers import run_program, start


def to_full_disk(arguments):
    with open("/dev/full", "w") as full:
        return start(*arguments, stdout=full)


def to_reader_that_stops(arguments):
    run = start(*arguments)
    assert run.stdout.read(1), arguments
    run.stdout.close()
    return run


def expect_loss(run):
    message = run.stderr.read()
    assert run.wait() == 101, (run.args, run.returncode, message)
    assert message.startswith("flatten-menus: couldn't write the output: ") and message.count("\n") == 1, message


# The long name makes the report and the tickets more than the largest pipe holds.
NAME = "x" * 2_000_000
Path("kitchen").write_text("\n".join([
    f"menus.m = {{name = '{NAME}', dishes = [{{name = 'Soup', price = 4, choices = ['c']}}]}}",
    f"choices.c = {{name = 'C', min = 0, options = [{{name = 'A'}}, {{name = '{NAME}', sold_out = true}}]}}",
]))

# With room for just one item, the soup is left out and its order is refused.
for items, usual_code in [(2, 0), (1, 1)]:
    Path("services").write_text(f"services.s = {{max_depth = 0, max_options = 1, max_items_per_dish = {items}}}")
    Path("orders").write_text(
        f"orders = [{{service = 's', ref = '{NAME}', menu = 'm', paid = 4, lines = [{{item = 'Soup (C: A)'}}]}}]"
    )
    for lose in (to_full_disk, to_reader_that_stops):
        out = f"{lose.__name__}-{items}"
        expect_loss(lose(["kitchen", "services", out]))
        expect_loss(lose(["tickets", "orders", out]))

        # The export stays.
        assert Path(out, "report.txt").read_text().endswith(f"Sold out: C: {NAME}\n")
        assert run_program("tickets", "orders", out).returncode == usual_code

# A short ticket could be lost in a buffer. This one is underpaid, which alone would give exit code 1.
Path("kitchen").write_text("menus.m = {name = 'M', dishes = [{name = 'Soup', price = 4}]}")
Path("orders").write_text("orders = [{service = 's', ref = '7', menu = 'm', paid = 3, lines = [{item = 'Soup'}]}]")
assert run_program("kitchen", "services", "short").returncode == 0
expect_loss(to_full_disk(["tickets", "orders", "short"]))

# With no orders there's nothing to lose.
Path("orders").write_text("")
assert to_full_disk(["tickets", "orders", out]).wait() == 0
