#!/usr/bin/env python3
"""Exports random kitchens with $PROGRAM, and places every order that each XML menu allows.

Translated by the cooks' table, those have to be exactly the kitchen's orders, at its prices.
Each line's names have to lead to just one row, the same one as its id.
"""
import csv
import itertools
import os
import random
import subprocess
import tomllib
from collections import Counter, defaultdict
from decimal import Decimal
from pathlib import Path
from xml.etree import ElementTree

MAX_ORDERS = 300
SERVICES = {
    f"s{depth}-{options}-{items}": (depth, options, items)
    for depth in range(4) for options in (1, 2, 3, 8) for items in (2, 40)
}


def option_name(number):
    # "None" is also what the program calls a choice that's skipped.
    return "None" if number == 1 else f'<é&"{number}">,'


def random_kitchen(rng):
    count = rng.randint(1, 5)
    sizes = [rng.randint(1, 4) for _ in range(count)]
    parents = [rng.randint(-1, number - 1) for number in range(count)]
    # The option of its parent that leads to each choice, or None if they all do.
    entries = [rng.choice([None, rng.randrange(sizes[parent])]) for parent in parents]

    def price():
        return Decimal(rng.randint(-50, 300)) / 100

    def below(parent, entry):
        return [f"c{n}" for n in range(count) if parents[n] == parent and entries[n] == entry]

    top = [f"c{n}" for n in range(count) if parents[n] == -1]
    lines = ["[menus.m]", "name = 'M'", f"dishes = [{{name = 'Meal', price = 9.99, choices = {top}}}]"]
    for number, (size, parent) in enumerate(zip(sizes, parents)):
        most = rng.choice([1, size, rng.randint(1, size)])
        lines += [f"[choices.c{number}]", f"name = 'C{number}'", f"then = {below(number, None)}"]
        lines += [f"min = {rng.choice([0, rng.randint(0, most)])}", f"max = {most}"]
        if parent >= 0:
            lines.append(f"priced_by = 'c{parent}'")
        for option in range(size):
            lines += [f"[[choices.c{number}.options]]", f"name = '{option_name(option)}'"]
            lines += [f"price = {price()}", f"choices = {below(number, option)}"]
            if parent >= 0:
                lines.append(f"prices.'{option_name(rng.randrange(sizes[parent]))}' = {price()}")
    return "\n".join(lines)


class TooManyOrders(Exception):
    pass


def together(order_lists):
    """Joins one order from each list, in every way. An order is its picks and its price."""
    orders = list(itertools.islice(itertools.product(*order_lists), MAX_ORDERS + 1))
    if len(orders) > MAX_ORDERS:
        raise TooManyOrders
    return [
        (tuple(sorted(pick for picks, _ in parts for pick in picks)), sum(price for _, price in parts))
        for parts in orders
    ]


def answers(options, least, most):
    return [
        order
        for count in range(least, most + 1)
        for chosen in itertools.combinations(options, count)
        for order in together(chosen)
    ]


def kitchen_answers(choices, key, above, picked):
    choice, options = choices[key], []
    for option in choice["options"]:
        path = f"{above}{choice['name']}: {option['name']}"
        price = option.get("prices", {}).get(picked.get(choice.get("priced_by")), option["price"])
        following = [
            kitchen_answers(choices, next_key, path + " > ", picked | {key: option["name"]})
            for next_key in option["choices"] + choice["then"]
        ]
        options.append(together([[((path,), price)], *following]))
    return answers(options, choice["min"], choice["max"])


def kitchen_orders(source):
    kitchen = tomllib.loads(source, parse_float=Decimal)
    [dish] = kitchen["menus"]["m"]["dishes"]
    choices = [kitchen_answers(kitchen["choices"], key, "", {}) for key in dish["choices"]]
    return together([[((), dish["price"])], *choices])


def service_orders(offer, table, depth, max_options):
    row = table.pop(offer.get("id"))
    assert row["price"] == offer.get("price") and row["kitchen dish"] == "Meal"
    parts = [[(tuple(filter(None, row["kitchen choices"].split("; "))), Decimal(offer.get("price")))]]
    for group in offer:
        assert depth >= 1 and 1 <= len(group) <= max_options
        options = [service_orders(option, table, depth - 1, max_options) for option in group]
        parts.append(answers(options, int(group.get("min")), int(group.get("max"))))
    return together(parts)


def check_names(items, rows):
    ids = defaultdict(list)
    for row in rows:
        ids[row["item"], row["group"], row["option"]].append(row["id"])

    def look_up(offer, names, above):
        assert ids[names] == [offer.get("id")], (names, ids[names])
        for group in offer:
            way = above + group.get("name")
            for option in group:
                name = option.get("name")
                look_up(option, (names[0], way, name), f"{way}: {name} > ")

    for item in items:
        look_up(item, (item.get("name"), "", ""), "")


def check_export(out, expected, tally):
    run = subprocess.run([os.environ["PROGRAM"], "kitchen", "services", out], capture_output=True, text=True)
    assert run.returncode == int("LEFT OUT" in run.stdout), (out, run.stderr)
    for service, (depth, max_options, max_items) in SERVICES.items():
        items = list(ElementTree.parse(f"{out}/{service}/m.xml").getroot())
        with open(f"{out}/{service}/m.csv", encoding="utf-8-sig", newline="") as file:
            table = {row["id"]: row for row in csv.DictReader(file)}
        check_names(items, table.values())
        orders = [order for item in items for order in service_orders(item, table, depth, max_options)]
        assert not table and len(items) <= max_items, (out, service)
        if items:
            assert Counter(orders) == Counter(expected), (out, service)
        else:
            assert f"{service}/m: 0 of 1 dish exported\n  Meal is LEFT OUT" in run.stdout
        tally["exported" if items else "left out"] += 1


def main():
    Path("services").write_text("\n".join(
        f"services.{name} = {{max_depth = {depth}, max_options = {options}, max_items_per_dish = {items}}}"
        for name, (depth, options, items) in SERVICES.items()
    ))
    tally = defaultdict(int)
    for seed in range(int(os.environ.get("KITCHENS", 40))):
        source = random_kitchen(random.Random(seed))
        try:
            expected = kitchen_orders(source)
        except TooManyOrders:
            continue
        Path("kitchen").write_text(source, encoding="utf-8")
        check_export(f"seed-{seed}", expected, tally)
    print(dict(tally))
    assert tally["exported"] > tally["left out"] > 0


main()
