"""The Python side of toml_reader.stet."""
import json
import tomllib

from stet import Mistake


class Digits(str):
    """A TOML float, kept as text in JSON's spelling."""


def keep_digits(text):
    if text.lstrip("+-") in ("inf", "nan"):
        raise ValueError(f"{text} isn't a number that a menu can use")
    return Digits(text.replace("_", "").removeprefix("+"))


def encode(value):
    match value:
        case dict():
            return "{" + ",".join(f"{encode(key)}:{encode(item)}" for key, item in value.items()) + "}"
        case list():
            return "[" + ",".join(map(encode, value)) + "]"
        case Digits():
            return value
        case str() | int():
            return json.dumps(value, ensure_ascii=False)
        case _:
            raise ValueError(f"{value} is a date or a time: put it in quotes if it's a name")


def to_json(source):
    try:
        # Some editors start a file with a byte-order mark, which tomllib refuses.
        return encode(tomllib.loads(source.removeprefix("\ufeff"), parse_float=keep_digits))
    except ValueError as error:
        raise Mistake(str(error)) from error
    except RecursionError as error:
        raise Mistake("its tables or arrays are nested too deeply") from error
