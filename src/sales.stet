// Checks one line of an order against an exported menu, and works out its food and its price.
import ./catalogs { Catalog, Group, Item, Label }
import ./directories { Directory, Handle }
import ./names { Name }
import ./orders_file { Line }

// A catalog that's ready to be ordered from. `options` has a directory for each item.
pub type Counter { pub readonly catalog: Catalog, items: Directory, options: List<Directory> }

pub fn Counter.new(take catalog: Catalog) -> Counter {
  items = Directory(item_handles(catalog))
  options = catalog.items.map(item => Directory(option_handles(item)))
  Counter { catalog, items, options }
}

fn item_handles(catalog: Catalog) -> List<Handle> {
  catalog.items.map(item => Handle { id: item.entry.id, name: item.entry.name })
}

fn option_handles(item: Item) -> List<Handle> {
  item.options.map(option => {
    Handle { id: option.entry.id, name: "{item.groups[option.group].way}: {option.entry.name}" }
  })
}

// Why the menu doesn't allow a line.
pub data Refusal { reason: Text }

fn refusal(word: Str, text: Str) -> Refusal { Refusal { reason: "{word} \"{text}\"" } }

// One of a line's food. It starts with the dish, and its picks follow in the kitchen's order.
pub data Sale { food: List<Label>, cents: i128 }

pub fn Counter.sell(self, line: Line) -> Sale {
  at = find_one(@items, line.item)
  item = @catalog.items[at]
  chosen = find_each(@options[at], line.options)
  check(item, chosen, line.options)

  entries = [item.entry] + chosen.map(option => item.options[option].entry)
  labels = @catalog.dishes[item.dish].labels
  Sale {
    food: entries.flat_map(entry => entry.picks).sorted().map(pick => labels[pick]),
    cents: entries.sum(entry => i128(entry.price.units)),
  }
}

fn find_one(directory: Directory, text: Str) -> Size {
  match directory.find(text) {
    :one(at) => at
    :nothing => fail refusal("unknown", text)
    :several(_, _) => fail refusal("ambiguous", text)
  }
}

fn find_each(directory: Directory, texts: [Name]) -> List<Size> {
  var found = List<Size>(), seen = Set<Size>()
  for text in texts {
    at = find_one(directory, text)
    if seen.has(at) { fail refusal("repeated", text) }
    seen.add(at)
    found.push(at)
  }

  found
}

// `texts` says how each chosen option was given.
fn check(item: Item, chosen: [Size], texts: [Name]) {
  picked = Set.of(chosen)
  var counts = List.filled(item.groups.size, 0)
  for at, option in chosen {
    group = item.options[option].group
    if not is_asked(item.groups[group], picked) { fail refusal("stray", texts[at]) }
    counts[group] += 1
  }

  for at, group in item.groups {
    if is_asked(group, picked) and not (group.min <= counts[at] <= group.max) {
      fail Refusal { reason: "{group.way} takes {group.min} to {group.max}, not {counts[at]}" }
    }
  }
}

fn is_asked(group: Group, picked: Set<Size>) -> Bool {
  if group.owner is some(owner) { picked.has(owner) } else { true }
}
