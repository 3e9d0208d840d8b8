// The delivery services, and what each one accepts.
import json { Json }
import ./names { Slug }
import ./toml_reader { Mistake }

pub type Depth = Int where it >= 0, "can't be negative"
pub type Positive = Int where it >= 1, "has to be at least 1"

pub data Limits is Json {
  max_depth: Depth,              // Levels of option groups below an item.
  max_options: Positive,         // Options in one group.
  max_items_per_dish: Positive,  // Separate items that one dish may become.
}

data ServicesFile is Json { services: Map<Slug, Limits> }

pub fn parse(source: Str) -> Map<Slug, Limits> {
  file = toml_reader.decode<ServicesFile>(source)
  if file.services.is_empty() {
    fail Mistake { message: "services: needs at least one service" }
  }

  file.services
}
