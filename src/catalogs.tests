import csv
import ./documents
import ./helpers { Few, Levels, fit_lunch }
import ./model { meal, random_dish }
import ./services { Limits }

fn meal_as_written() -> Catalog {
  limits = Limits { max_depth: 3, max_options: 9, max_items_per_dish: 1 }
  documents.write(fit_lunch([meal()], limits)).catalog
}

test "each part is labeled with its choice, and how far down it is" {
  expect meal_as_written().dishes[0].labels[..6]
      .map(label => "{label.level} {label.choice}/{label.name}")
    == [
      "0 /Meal", "1 Side/Fries", "1 Side/Salad", "2 Size/Small", "2 Size/Large", "3 Sauce/Ketchup",
    ]
}

test "groups are in the order of the XML, each with its way down and its owner" {
  expect meal_as_written().items[0].groups == [
    Group { way: "Side", min: 1, max: 1, owner: none },
    Group { way: "Side: Fries > Size", min: 1, max: 1, owner: 0 },
    Group { way: "Side: Fries > Size: Small > Sauce", min: 0, max: 1, owner: 1 },
    Group { way: "Side: Fries > Size: Large > Sauce", min: 0, max: 1, owner: 4 },
  ]
}

// Says whether the entry at this position, or the item if there's none, is the offer.
fn Item.is_copy(self, at: Size?, offer: Offer) -> Bool {
  entry = if at is some(option) { @options[option].entry } else { @entry }
  owned = List.filled_by(@groups.size, group => group).filter(group => @groups[group].owner == at)
  if (entry.name, entry.price, entry.picks) != (offer.name, offer.price, offer.picks) {
    return false
  }

  if owned.size != offer.groups.size { return false }

  for number, group in offer.groups {
    kept = @groups[owned[number]]
    options = List
      .filled_by(@options.size, option => option)
      .filter(option => @options[option].group == owned[number])
    if (kept.min, kept.max, options.size) != (group.min, group.max, group.options.size) {
      return false
    }

    for position, option in group.options {
      if not @is_copy(options[position], option) { return false }
    }
  }

  true
}

test "a catalog has just the listed items, with the XML's ids and the table's ways down" (
  seeds: [u64; 3],
  max_depth: Levels,
  max_options: Few,
) {
  limits = Limits { max_depth, max_options, max_items_per_dish: 12 }
  menu = fit_lunch(seeds.map(seed => random_dish(seed)), limits)
  written = documents.write(menu)
  items = written.catalog.items
  listed = menu.outcomes.flat_map(outcome => {
    if outcome is :listed(listing) { listing.items } else { [] }
  })

  expect items.size == listed.size
  for at, item in items { expect item.is_copy(none, listed[at]) }

  tags = written.xml.lines().filter(line => line.contains(" price="))
  expect items.flat_map(item => [item.entry.id] + item.options.map(option => option.entry.id))
    == tags.map(tag => "{tag.split('"').list()[1]}")

  option_rows = csv.rows(written.cooks_table, ',')[1..].filter(row => not row[2].is_empty())
  expect option_rows.map(row => (row[0], row[2])) == items.flat_map(item => {
    item.options.map(option => (option.entry.id, item.groups[option.group].way))
  })
}
