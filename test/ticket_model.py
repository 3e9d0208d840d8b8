"""A slow model of the tickets command, for every_order.py. It never reads a catalog.

The XML says what's allowed, the cooks' table says what's picked, and the kitchen's TOML gives the
words, their order and the price.
"""
import csv
import json
from collections import namedtuple
from decimal import Decimal
from pathlib import Path
from xml.etree import ElementTree

from helpers import run_program

CASES = ["a ticket", "PAID", "no menu", "already", "unknown", "repeated", "stray", "takes"]

Group = namedtuple("Group", "element way owner")
Option = namedtuple("Option", "element name owner")


class Refused(Exception):
    pass


def groups_below(offer, above=""):
    for group in offer:
        way = above + group.get("name")
        yield Group(group, way, offer)
        for option in group:
            yield from groups_below(option, f"{way}: {option.get('name')} > ")


def options_below(item):
    return [
        Option(option, f"{group.way}: {option.get('name')}", group.owner)
        for group in groups_below(item) for option in group.element
    ]


def only(text, fits):
    if len(fits) != 1:
        raise Refused(f'{"ambiguous" if fits else "unknown"} "{text}"')
    return fits[0]


def receipt(items, line):
    """Returns the item and the options that were ordered."""
    item = only(line["item"], [each for each in items if line["item"] in (each.get("id"), each.get("name"))])
    options, given = options_below(item), []
    for text in line["options"]:
        option = only(text, [each for each in options if text in (each.element.get("id"), each.name)])
        if option in given:
            raise Refused(f'repeated "{text}"')
        given.append(option)

    picked = [item] + [option.element for option in given]
    for text, option in zip(line["options"], given):
        if option.owner not in picked:
            raise Refused(f'stray "{text}"')
    for group in groups_below(item):
        least, most = int(group.element.get("min")), int(group.element.get("max"))
        count = sum(option in picked for option in group.element)
        if group.owner in picked and not least <= count <= most:
            raise Refused(f"{group.way} takes {least} to {most}, not {count}")
    return picked


def food(choices, keys, paths, above="", picked={}):
    """Yields the text and the price of each pick, in the kitchen's order."""
    for key in keys:
        choice = choices[key]
        for option in choice["options"]:
            words = f"{choice['name']}: {option['name']}"
            if above + words in paths:
                price = option.get("prices", {}).get(picked.get(choice.get("priced_by")), option["price"])
                yield "  " * (len(picked) + 1) + words, price
                following = option["choices"] + choice["then"]
                yield from food(choices, following, paths, f"{above}{words} > ", picked | {key: option["name"]})


def ticket(kitchen, menus, ticketed, order):
    """Returns the ticket as far as its total, and the total."""
    if (order["service"], order["menu"]) not in menus:
        raise Refused(f"no menu {order['service']}/{order['menu']}")
    if (order["service"], order["menu"], order["ref"]) in ticketed:
        raise Refused("already has a ticket")

    items, table = menus[order["service"], order["menu"]]
    menu = kitchen["menus"][order["menu"]]
    lines, total = [menu["name"]], Decimal(0)
    for number, line in enumerate(order["lines"], 1):
        try:
            rows = [table[each.get("id")] for each in receipt(items, line)]
        except Refused as refusal:
            raise Refused(f"line {number}: {refusal}")
        dish = next(dish for dish in menu["dishes"] if dish["name"] == rows[0]["kitchen dish"])
        paths = {path for row in rows for path in row["kitchen choices"].split("; ")}
        picks = list(food(kitchen["choices"], dish["choices"], paths))
        lines += [f"{line['quantity']} x {dish['name']}", *(text for text, _ in picks)]
        total += line["quantity"] * (dish["price"] + sum(price for _, price in picks))

    ticketed.add((order["service"], order["menu"], order["ref"]))
    return "\n".join([*lines, f"Total {total:.2f}"]), total


def random_picks(rng, offer):
    for group in offer:
        for option in rng.sample(list(group), rng.randint(int(group.get("min")), int(group.get("max")))):
            yield option
            yield from random_picks(rng, option)


def random_line(rng, items):
    """Starts from an allowed order, and may then drop options or add them, even another item's."""
    item = rng.choice(items)
    picks = list(random_picks(rng, item))
    for _ in range(rng.choice([0, 0, 0, 1, 2])):
        others = list(rng.choice([item, item, rng.choice(items)]).iter("option"))
        if picks and rng.random() < 0.5:
            picks.remove(rng.choice(picks))
        elif others:
            picks.append(rng.choice(others))

    rng.shuffle(picks)
    names = {option.element: option.name for option in options_below(item)}
    return {
        "item": item.get(rng.choice(["id", "name"])),
        "options": [rng.choice([pick.get("id"), names.get(pick, pick.get("id"))]) for pick in picks],
        "quantity": rng.choice([1, 1, 2, 999]),
    }


def to_toml(value):
    match value:
        case dict():
            return "{" + ", ".join(f"{json.dumps(key)} = {to_toml(each)}" for key, each in value.items()) + "}"
        case list():
            return "[" + ", ".join(map(to_toml, value)) + "]"
        case str() | bool():
            return json.dumps(value)
    return str(value)


def read_menu(xml):
    with open(xml.with_suffix(".csv"), encoding="utf-8-sig", newline="") as file:
        return list(ElementTree.parse(xml).getroot()), {row["id"]: row for row in csv.DictReader(file)}


def check_tickets(rng, kitchen, out, met):
    menus = {(xml.parent.name, xml.stem): read_menu(xml) for xml in sorted(Path(out).glob("*/*.xml"))}
    stocked = [key for key, (items, _) in menus.items() if items]
    orders, expected, ticketed, is_settled = [], [], set(), True
    for _ in range(150):
        service, menu = rng.choice(stocked)
        lines = [random_line(rng, menus[service, menu][0]) for _ in range(rng.choice([1, 1, 3]))]
        menu = menu if rng.random() < 0.95 else "m1"
        order = {"service": service, "ref": f"R{rng.randrange(40)}", "menu": menu, "lines": lines}
        try:
            text, total = ticket(kitchen, menus, ticketed, order)
            order["paid"] = total + rng.choice([0, 0, 0, Decimal("0.01")])
            text += f", but PAID {order['paid']:.2f}" if order["paid"] != total else ""
            is_settled &= order["paid"] == total
            met["a ticket"] += 1
        except Refused as refusal:
            text, order["paid"], is_settled = f"REFUSED, {refusal}", 0, False
        met.update(case for case in CASES[1:] if case in text)
        orders.append(order)
        expected.append(f"{service} {order['ref']}: {text}\n")

    Path("orders").write_text(f"orders = {to_toml(orders)}")
    run = run_program("tickets", "orders", out)
    assert (run.returncode, run.stdout, run.stderr) == (int(not is_settled), "\n".join(expected), ""), out
