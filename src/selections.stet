// Says what a line of an order means, and whether a catalog allows it, for the claims in sales.
// None of this runs.
import ./catalogs { Catalog, Item, Option }
import ./kitchen { PartId }
import ./orders_file { Line }

// The positions of one of a catalog's items, and of some of that item's options.
pub spec data Selection { item: Size, options: List<Size> }

pub spec fn can_be_ordered(catalog: Catalog, line: Line) -> Bool {
  any selection: Selection {
    is_meant(catalog, line, selection)
      and is_allowed(catalog.items[selection.item], selection.options)
  }
}

// Each of the line's texts fits what's selected for it, and nothing else.
pub spec fn is_meant(catalog: Catalog, line: Line, selection: Selection) -> Bool {
  catalog.items.get(selection.item) is some(item)
    and every at, each in catalog.items {
      (line.item == each.entry.id or line.item == each.entry.name) == (at == selection.item)
    }
    and selection.options.size == line.options.size
    and every at, text in line.options { means_option(item, text, selection.options[at]) }
}

pub spec fn means_option(item: Item, text: [u8], meant: Size) -> Bool {
  meant < item.options.size and every at, option in item.options {
    (text == option.entry.id or text == way_to(item, option)) == (at == meant)
  }
}

// How an order gives an option by name, such as "Side: Fries > Size: Large".
pub spec fn way_to(item: Item, option: Option) -> [u8] {
  group = item.groups.get(option.group) else return []
  group.way + ": " + option.entry.name
}

// No option is chosen twice. A group of the item or of a chosen option gets from its min to its
// max, and any other group gets none.
pub spec fn is_allowed(item: Item, chosen: [Size]) -> Bool {
  chosen.all_distinct(option => option) and every at, group in item.groups {
    if group.owner is some(owner) and not chosen.has(owner) {
      count_in(item, at, chosen) == 0
    } else {
      group.min <= count_in(item, at, chosen) <= group.max
    }
  }
}

pub spec fn count_in(item: Item, group: Int, chosen: [Size]) -> Int {
  chosen.count(at => item.options.get(at) is some(option) and option.group == group)
}

// What the item and its chosen options cost together.
pub spec fn cents(item: Item, chosen: [Size]) -> Int {
  item.entry.price.units + chosen.sum(at => item.options.get(at)?.entry.price.units else 0)
}

// What they add to the kitchen's order.
pub spec fn picks(item: Item, chosen: [Size]) -> [PartId] {
  item.entry.picks + chosen.flat_map(at => item.options.get(at)?.entry.picks else [])
}
