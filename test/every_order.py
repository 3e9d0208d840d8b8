#!/usr/bin/env python3
"""Exports random kitchens with $PROGRAM, and places every order that each XML menu allows.

Translated by the cooks' table, those have to be exactly the kitchen's orders, at its prices.
Each line's names have to lead to just one row, the same one as its id.
A kitchen has to be refused if any of its orders costs less than 0.00.
Random orders, right and wrong, have to get the tickets and refusals that ticket_model.py gives.
Each kitchen is tried again with some options sold out. That has to give the menus and tables that
deleting them gives, and the same refusal as with no marks. The report has to explain each option
that can no longer be ordered.
Set KITCHENS to try more of them.
"""
import copy
import csv
import itertools
import os
import random
import re
import tomllib
from collections import Counter, defaultdict
from decimal import Decimal
from pathlib import Path
from xml.etree import ElementTree

import ticket_model
from helpers import run_program

MAX_ORDERS = 300
SERVICES = {
    f"s{depth}-{options}-{items}": (depth, options, items)
    for depth in range(4) for options in (1, 2, 3, 8) for items in (2, 40)
}

# The test fails if the random kitchens stop reaching any of these.
CASES = [
    "exported", "left out", "several menus", "a choice used twice in a dish",
    "a choice shared by dishes", "priced from further up", "dishes with clashing items",
    "an order below 0.00", "an order at 0.00", "a dish sold out", "an option lost with its choice",
    "an optional choice sold out", "a price for a sold-out size", *ticket_model.CASES,
]
met = Counter()


def option_name(number):
    # "None" is also what the program calls a choice that's skipped.
    return "None" if number == 1 else f'<é&"{number}">,'


def random_price(rng, least=-50):
    return Decimal(rng.randint(least, 300)) / 100


def random_menus(rng, sizes, top, markup):
    lines = []
    for menu in range(rng.randint(1, 2)):
        # Any other dish is named as one of Meal's items might be, before or after it's numbered.
        asked = sorted(rng.sample(top, rng.choice([len(top), rng.randint(1, len(top))])))
        answered = ", ".join(f"C{n}: {option_name(rng.randrange(sizes[n]))}" for n in asked)
        names = rng.sample([f"Meal ({answered})", f"Meal ({answered}) #2"], rng.randint(0, 2))
        dishes = [("Meal", asked)] + [(name, rng.sample(top, rng.randint(0, 1))) for name in names]
        rng.shuffle(dishes)

        lines += [f"[menus.m{menu}]", f"name = 'M{menu}'"]
        for name, choices in dishes:
            lines += [f"[[menus.m{menu}.dishes]]", f"name = '{name}'"]
            lines += [f"price = {random_price(rng, least=0) + markup}", f"choices = {[f'c{n}' for n in choices]}"]
    return lines


def random_kitchen(rng, discount, markup):
    """The discount comes off each option's price, and the markup goes on each dish's."""
    count = rng.randint(1, 5)
    sizes = [rng.randint(1, 4) for _ in range(count)]
    top = []  # The choices that a dish may ask.
    below = defaultdict(list)  # What follows an option of a choice, or with None, all its options.
    always_above = []  # For each choice, those that it can be priced by.
    for number in range(count):
        uses = min(rng.choice([1, 1, 2]), number + 1)
        chains = []
        for parent in rng.sample([None, *range(number)], uses):
            if parent is None:
                top.append(number)
                chains.append(set())
            else:
                below[parent, rng.choice([None, rng.randrange(sizes[parent])])].append(f"c{number}")
                chains.append(always_above[parent] | {parent})
        always_above.append(set.intersection(*chains))

    lines = random_menus(rng, sizes, top, markup)
    for number, size in enumerate(sizes):
        most = rng.choice([1, size, rng.randint(1, size + 1)])
        lines += [f"[choices.c{number}]", f"name = 'C{number}'", f"then = {below[number, None]}"]
        lines += [f"min = {rng.choice([0, rng.randint(0, min(most, size))])}", f"max = {most}"]
        priced_by = rng.choice(sorted(always_above[number]) or [None])
        if priced_by is not None:
            lines.append(f"priced_by = 'c{priced_by}'")
        for option in range(size):
            lines += [f"[[choices.c{number}.options]]", f"name = '{option_name(option)}'"]
            lines += [f"price = {random_price(rng) - discount}", f"choices = {below[number, option]}"]
            if priced_by is not None:
                lines.append(f"prices.'{option_name(rng.randrange(sizes[priced_by]))}' = {random_price(rng) - discount}")
    return "\n".join(lines)


class TooManyOrders(Exception):
    pass


def together(order_lists):
    """Joins one order from each list, in every way. An order is its picks and its price."""
    orders = list(itertools.islice(itertools.product(*order_lists), MAX_ORDERS + 1))
    if len(orders) > MAX_ORDERS:
        raise TooManyOrders
    return [
        (tuple(sorted(pick for picks, _ in parts for pick in picks)), sum(price for _, price in parts))
        for parts in orders
    ]


def answers(options, least, most):
    return [
        order
        for count in range(least, most + 1)
        for chosen in itertools.combinations(options, count)
        for order in together(chosen)
    ]


def kitchen_answers(choices, key, above, picked):
    choice, options = choices[key], []
    for option in choice["options"]:
        if option.get("sold_out"):
            continue
        path = f"{above}{choice['name']}: {option['name']}"
        price = option.get("prices", {}).get(picked.get(choice.get("priced_by")), option["price"])
        following = [
            kitchen_answers(choices, next_key, path + " > ", picked | {key: option["name"]})
            for next_key in option["choices"] + choice["then"]
        ]
        options.append(together([[((path,), price)], *following]))
    return answers(options, choice["min"], choice["max"])


def kitchen_orders(choices, dish):
    following = [kitchen_answers(choices, key, "", {}) for key in dish["choices"]]
    return together([[((), dish["price"])], *following])


def menu_orders(kitchen):
    return {
        key: {dish["name"]: kitchen_orders(kitchen["choices"], dish) for dish in menu["dishes"]}
        for key, menu in kitchen["menus"].items()
    }


def with_marks(rng, kitchen):
    kitchen = copy.deepcopy(kitchen)
    for choice in kitchen["choices"].values():
        for option in choice["options"]:
            option["sold_out"] = rng.random() < 0.25
    return kitchen


def with_marked_deleted(kitchen):
    """Deletes by hand what's sold out, and then whatever can't be ordered without it."""
    kitchen = copy.deepcopy(kitchen)
    choices, short, empty = kitchen["choices"], set(), set()

    def pruned(owners, then=()):
        left = [each for each in owners if not each.get("sold_out") and not short & {*each["choices"], *then}]
        return [each | {"choices": [key for key in each["choices"] if key not in empty]} for each in left]

    # A random kitchen's choices only lead to later ones.
    for key, choice in reversed(choices.items()):
        unmarked = sum(not option["sold_out"] for option in choice["options"])
        choice["options"] = pruned(choice["options"], choice["then"])
        choice["then"] = [each for each in choice["then"] if each not in empty]
        met["an option lost with its choice"] += len(choice["options"]) < unmarked
        if len(choice["options"]) < choice["min"]:
            short.add(key)
        elif not choice["options"]:
            empty.add(key)
            met["an optional choice sold out"] += 1

    for menu in kitchen["menus"].values():
        menu["dishes"] = pruned(menu["dishes"])
    for key in short | empty:
        del choices[key]
    for choice in choices.values():
        sizes = {option["name"] for option in choices.get(choice.get("priced_by"), {}).get("options", [])}
        for option in choice["options"]:
            met["a price for a sold-out size"] += not sizes >= option.get("prices", {}).keys()
            option["prices"] = {size: price for size, price in option.get("prices", {}).items() if size in sizes}
    return kitchen


def write_kitchen(kitchen):
    Path("kitchen").write_text("\n".join(f"{key} = {ticket_model.to_toml(each)}" for key, each in kitchen.items()))


def ways_down(choices, keys, above=()):
    """Returns each chain of choices that starts with one of the keys."""
    ways = set()
    for key in keys:
        choice, way = choices[key], (*above, key)
        following = choice["then"] + [each for option in choice["options"] for each in option["choices"]]
        ways |= {way} | ways_down(choices, following, way)
    return ways


def note_cases(kitchen):
    choices = kitchen["choices"]
    met["several menus"] += len(kitchen["menus"]) > 1
    for menu in kitchen["menus"].values():
        met["a choice shared by dishes"] += has_repeats(key for dish in menu["dishes"] for key in dish["choices"])
        for dish in menu["dishes"]:
            ways = ways_down(choices, dish["choices"])
            met["a choice used twice in a dish"] += has_repeats(way[-1] for way in ways)
            met["priced from further up"] += any(choices[way[-1]].get("priced_by") in way[:-2] for way in ways)


def has_repeats(values):
    return any(count > 1 for count in Counter(values).values())


def service_orders(offer, dish, table, depth, max_options):
    row = table.pop(offer.get("id"))
    assert row["price"] == offer.get("price") and row["kitchen dish"] == dish
    parts = [[(tuple(filter(None, row["kitchen choices"].split("; "))), Decimal(offer.get("price")))]]
    for group in offer:
        least, most = int(group.get("min")), int(group.get("max"))
        assert depth >= 1 and 0 <= least <= most and 1 <= most <= len(group) <= max_options
        options = [service_orders(option, dish, table, depth - 1, max_options) for option in group]
        parts.append(answers(options, least, most))
    return together(parts)


def check_names(items, rows):
    ids = defaultdict(list)
    for row in rows:
        ids[row["item"], row["group"], row["option"]].append(row["id"])

    def look_up(offer, names, above):
        assert ids[names] == [offer.get("id")], (names, ids[names])
        assert not has_repeats(group.get("name") for group in offer), names
        for group in offer:
            way = above + group.get("name")
            for option in group:
                name = option.get("name")
                look_up(option, (names[0], way, name), f"{way}: {name} > ")

    for item in items:
        look_up(item, (item.get("name"), "", ""), "")


def check_menu(path, limits, expected, report):
    """`expected` has each dish's orders, and `report` is what the command said of this menu."""
    depth, max_options, max_items = limits
    items = list(ElementTree.parse(f"{path}.xml").getroot())
    with open(f"{path}.csv", encoding="utf-8-sig", newline="") as file:
        rows = list(csv.DictReader(file))
    check_names(items, rows)

    table = {row["id"]: row for row in rows}
    assert len(table) == len(rows), path
    dish_of = {item.get("name"): table[item.get("id")]["kitchen dish"] for item in items}
    for dish, wanted in expected.items():
        own = [item for item in items if dish_of[item.get("name")] == dish]
        orders = [order for item in own for order in service_orders(item, dish, table, depth, max_options)]
        is_left_out = f"\n  {dish} is LEFT OUT: " in report
        assert len(own) <= max_items, (path, dish)
        assert Counter(orders) == Counter([] if is_left_out else wanted), (path, dish)
        assert (f"\n  {dish} is LEFT OUT: too many of its options are sold out." in report) == (not wanted), (path, dish)
        met["a dish sold out" if not wanted else "left out" if is_left_out else "exported"] += 1

    assert not table, path
    assert report.startswith(f"{len(set(dish_of.values()))} of {len(expected)} dish"), path
    met["dishes with clashing items"] += any(
        dish_of.get(name.removesuffix(" #2"), dish) != dish for name, dish in dish_of.items() if name != dish
    )


def check_export(out, expected, ending=""):
    run = run_program("kitchen", "services", out)
    assert run.returncode == int("LEFT OUT" in run.stdout), (out, run.stderr)
    assert run.stdout.endswith(ending), (out, ending)
    sections = re.split(r"\n(?=\S)", run.stdout.removesuffix(ending))
    reports = dict(section.split(": ", 1) for section in sections)
    for service, limits in SERVICES.items():
        for menu, dishes in expected.items():
            check_menu(f"{out}/{service}/{menu}", limits, dishes, reports.pop(f"{service}/{menu}"))
    assert not reports, out


def check_refusal(out, message):
    run = run_program("kitchen", "services", out)
    assert (run.returncode, run.stdout, run.stderr) == (2, "", f"flatten-menus: kitchen: {message}\n"), (out, message)
    assert not Path(out).exists()


def lines_on_marks(kitchen):
    choices = kitchen["choices"]
    asked = [key for menu in kitchen["menus"].values() for dish in menu["dishes"] for key in dish["choices"]]
    reached = {way[-1] for way in ways_down(choices, asked)}

    def unanswerable(choice, option):
        return [choices[key] for key in option["choices"] + choice["then"] if not kitchen_answers(choices, key, "", {})]

    sold_out, also_off = [], []
    for key, choice in choices.items():
        for option in choice["options"]:
            name = f"{choice['name']}: {option['name']}"
            if option["sold_out"]:
                sold_out.append(f"Sold out: {name}\n")
            elif key in reached and (short := next(iter(unanswerable(choice, option)), None)):
                left = sum(not each["sold_out"] and not unanswerable(short, each) for each in short["options"])
                also_off.append(f"Also off: {name} needs {short['min']} from {short['name']}, which has {left} left.\n")
    return "".join(sold_out + also_off)


def check_explained(unmarked, marked, report):
    """The report has to name each pick that has gone from a dish's orders, or something above it."""
    for menu, dishes in marked.items():
        for dish, orders in dishes.items():
            before, after = ({pick for picks, _ in each for pick in picks} for each in (unmarked[menu][dish], orders))
            for pick in before - after:
                names = [f"Sold out: {step}\n" for step in pick.split(" > ")]
                names += [f"Also off: {step} needs " for step in pick.split(" > ")]
                names += [f"  {dish} is LEFT OUT: "] * (not orders)
                assert any(name in report for name in names), f"nothing explains {pick}"


def check_marks(rng, kitchen, unmarked, out):
    write_kitchen(kitchen)
    expected = menu_orders(kitchen)
    check_export(out, expected, ending=lines_on_marks(kitchen))
    check_explained(unmarked, expected, Path(out, "report.txt").read_text(encoding="utf-8"))
    if any(orders for dishes in expected.values() for orders in dishes.values()):
        ticket_model.check_tickets(rng, kitchen, out, met)

    write_kitchen(with_marked_deleted(kitchen))
    run_program("kitchen", "services", f"{out}-deleted")
    for file in [*Path(out).glob("*/*.xml"), *Path(out).glob("*/*.csv")]:
        assert file.read_bytes() == Path(f"{out}-deleted", file.relative_to(out)).read_bytes(), file


def check_kitchen(seed, discount, markup=0):
    source = random_kitchen(random.Random(seed), discount, markup)
    kitchen = tomllib.loads(source, parse_float=Decimal)
    try:
        expected = menu_orders(kitchen)
    except TooManyOrders:
        return
    Path("kitchen").write_text(source, encoding="utf-8")

    out = f"seed-{seed}-{discount}-{markup}"
    marked = with_marks(random.Random(out), kitchen)
    for menu, dishes in expected.items():
        for dish, orders in dishes.items():
            cheapest = min(price for _, price in orders)
            met["an order at 0.00"] += cheapest == 0
            if cheapest < 0:
                met["an order below 0.00"] += 1
                message = f"menus.{menu}: {dish}: its cheapest order costs {cheapest:.2f}"
                check_refusal(out, message)
                write_kitchen(marked)
                check_refusal(out, message)
                # Mend it as the kitchen might, with prices that are just high enough.
                return check_kitchen(seed, discount, markup - cheapest)

    check_export(out, expected)
    ticket_model.check_tickets(random.Random(seed), kitchen, out, met)
    check_marks(random.Random(seed), marked, expected, f"{out}-marked")
    note_cases(kitchen)


def main():
    Path("services").write_text("\n".join(
        f"services.{name} = {{max_depth = {depth}, max_options = {options}, max_items_per_dish = {items}}}"
        for name, (depth, options, items) in SERVICES.items()
    ))
    for seed in range(int(os.environ.get("KITCHENS", 50))):
        for discount in (0, 2):
            check_kitchen(seed, discount)
    print(dict(met))
    assert all(met[case] for case in CASES) and met["exported"] > met["left out"]


main()
