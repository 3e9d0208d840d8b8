// Reads TOML into declared types. toml_reader.py parses it, with Python's tomllib.
import json { Json }

pub port TomlReader {
  // A number keeps the digits that it was written with, so no price passes through a float.
  to_json(source: Str) readonly -> Text fails Mistake
}

// A mistake in an input file, in words for the person who wrote it.
pub data Mistake { message: Text }

// An unknown key is refused, since a misspelled `price` would make an option free.
pub fn decode<T: Json + Owned>(source: Str) -> T {
  document = TomlReader.to_json(source)
  json.decode_strict<T>(document) catch e {
    fail Mistake { message: "{e.path}: {without_position("{e.reason}")}" }
  }
}

// For an unknown key, the decoder gives a line or a column of the JSON, which the user never sees.
fn without_position(reason: Str) -> Str {
  reason[(reason.find_bytes("isn't allowed here") else 0)..]
}
