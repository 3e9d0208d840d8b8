// Checks one line of an order against an exported menu, and works out its food and its price.
import ./catalogs { Catalog, Group, Item, Label }
import ./kitchen { PartId }
import ./lookups { Handle, Lookup, is_only_fit }
import ./names { Name }
import ./orders_file { Line }
import ./selections { Selection, count_in, is_allowed, is_meant, way_to }

// A catalog that's ready to be ordered from. `options` has a lookup for each item.
pub type Counter { pub readonly catalog: Catalog, items: Lookup, options: List<Lookup> }
  claim are_item_handles(@items.handles, @catalog)
  claim @options.size == @catalog.items.size
    and every at, item in @catalog.items { are_option_handles(@options[at].handles, item) }

spec fn are_item_handles(handles: [Handle], catalog: Catalog) -> Bool {
  handles.size == catalog.items.size and every at, item in catalog.items {
    handles[at].id == item.entry.id and handles[at].name == item.entry.name
  }
}

spec fn are_option_handles(handles: [Handle], item: Item) -> Bool {
  handles.size == item.options.size and every at, option in item.options {
    handles[at].id == option.entry.id and handles[at].name == way_to(item, option)
  }
}

pub fn Counter.new(take catalog: Catalog) -> Counter {
  claim result.catalog == catalog

  items = Lookup(item_handles(catalog))
  options = catalog.items.map(item => Lookup(option_handles(item)))
  Counter { catalog, items, options }
}

fn item_handles(catalog: Catalog) -> List<Handle> {
  catalog.items.map(item => Handle { id: item.entry.id, name: item.entry.name })
}

fn option_handles(item: Item) -> List<Handle> {
  claim are_option_handles(result, item)

  item.options.map(option => {
    Handle { id: option.entry.id, name: "{item.groups[option.group].way}: {option.entry.name}" }
  })
}

// Why the menu doesn't allow a line.
pub data Refusal { reason: Text }

fn refusal(word: Str, text: Str) -> Refusal { Refusal { reason: "{word} \"{text}\"" } }

// A line's food and price, for a quantity of 1. The food starts with the dish itself.
pub data Sale {
  food: List<Label>,
  cents: i128,
  selection: ProofOnly<Selection>,
  picks: ProofOnly<List<PartId>>,
}

// The menu allows the line, and the sale has just its picks, in the kitchen's order, at its price.
pub spec fn is_sale(catalog: Catalog, line: Line, sale: Sale) -> Bool {
  chosen = sale.selection.options
  item = catalog.items.get(sale.selection.item) else return false
  labels = catalog.dishes[item.dish].labels
  is_meant(catalog, line, sale.selection)
    and is_allowed(item, chosen)
    and sale.cents == selections.cents(item, chosen)
    and is_permutation(sale.picks, selections.picks(item, chosen))
    and every at in 1..sale.picks.size { sale.picks[at - 1] <= sale.picks[at] }
    and sale.food.size == sale.picks.size
    and every at, pick in sale.picks { labels.get(pick) == sale.food[at] }
}

pub fn Counter.sell(self, line: Line) -> Sale {
  claim if succeeds { is_sale(@catalog, line, result) }
  claim if selections.can_be_ordered(@catalog, line) { succeeds }

  at = find_one(@items, line.item)
  item = @catalog.items[at]
  chosen = find_each(@options[at], line.options)
  check(item, chosen, line.options)

  picks = (item.entry.picks + chosen.flat_map(option => item.options[option].entry.picks)).sorted()
  Sale {
    food: picks.map(pick => @catalog.dishes[item.dish].labels[pick]),
    cents: item.entry.price.units
      + chosen.sum(option => i128(item.options[option].entry.price.units)),
    selection: proof_only(Selection { item: at, options: chosen }),
    picks: proof_only(picks),
  }
}

fn find_one(lookup: Lookup, text: Str) -> Size {
  claim if succeeds { is_only_fit(lookup.handles, text, result) }
  claim every at: Size {
    if is_only_fit(lookup.handles, text, at) { succeeds }
  }

  match lookup.find(text) {
    :one(at) => at
    :nothing => fail refusal("unknown", text)
    :several(_, _) => fail refusal("ambiguous", text)
  }
}

spec fn are_found(handles: [Handle], texts: [Name], found: [Size]) -> Bool {
  found.size == texts.size
    and found.all_distinct(at => at)
    and every at, text in texts { is_only_fit(handles, text, found[at]) }
}

fn find_each(lookup: Lookup, texts: [Name]) -> List<Size> {
  claim if succeeds { are_found(lookup.handles, texts, result) }
  claim every meant: List<Size> {
    if are_found(lookup.handles, texts, meant) { succeeds }
  }

  var found = List<Size>(), seen = Set<Size>()
  for done, text in texts {
    invariant are_found(lookup.handles, texts[..done], found)
    invariant every each: Size { seen.has(each) == found.has(each) }

    at = find_one(lookup, text)
    if seen.has(at) {
      // Whatever is meant by the two texts is the same.
      spec earlier = found.find(at) else 0
      prove earlier < done and is_only_fit(lookup.handles, texts[earlier], at)
      prove every meant: List<Size> {
        if are_found(lookup.handles, texts, meant) { meant[earlier] == at and meant[done] == at }
      }

      fail refusal("repeated", text)
    }

    seen.add(at)
    found.push(at)
  }

  found
}

// `texts` says how each chosen option was given.
fn check(item: Item, chosen: [Size], texts: [Name]) {
  proved require chosen.all_distinct(option => option),
    every option in chosen { option < item.options.size }
  claim succeeds == is_allowed(item, chosen)

  picked = Set.of(chosen)
  var counts = List.filled(item.groups.size, 0)
  for at, option in chosen {
    invariant counts.size == item.groups.size
    invariant every group in 0..counts.size { counts[group] == count_in(item, group, chosen[..at]) }

    group = item.options[option].group
    if not is_asked(item.groups[group], picked) { fail refusal("stray", texts[at]) }
    counts[group] += 1
  }

  for at, group in item.groups {
    if is_asked(group, picked) and not (group.min <= counts[at] <= group.max) {
      fail Refusal { reason: "{group.way} takes {group.min} to {group.max}, not {counts[at]}" }
    }
  }
}

fn is_asked(group: Group, picked: Set<Size>) -> Bool {
  if group.owner is some(owner) { picked.has(owner) } else { true }
}
