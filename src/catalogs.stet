// A catalog is what an export keeps of one service's menu, to turn its orders into tickets. The XML
// and the cooks' table can't do that, since their wording doesn't always lead back to one food.
//
// An item is kept as flat lists, because a menu can nest more deeply than JSON is read.
import json { Json }
import ./kitchen { Money, PartId }
import ./offers { Offer }
import ./service_menus { ServiceMenu }

pub data Catalog { name: Text, dishes: List<Dish>, items: List<Item> }
  where every item in items {
    item.dish < dishes.size and picks_within(item, dishes[item.dish].labels.size)
  }

pub Catalog is Json { is_saved = true }

// There's a label for each of the dish's parts, in the kitchen's order.
pub data Dish { labels: List<Label> } where labels.size > 0

// A part in the kitchen's own words. The dish itself is at level 0, and is in no choice.
pub data Label { level: Size = 0, choice: Text = "", name: Text }

// `dish` is a position in the catalog's dishes. The groups and the options are those at every depth
// below the item, in the order of the XML.
pub data Item { dish: Size, entry: Entry, groups: List<Group>, options: List<Option> }
  where every option in options { option.group < groups.size },
    every group in groups {
      if group.owner is some(owner) { owner < options.size }
    }

// An item or an option. Ordering it adds `price` to the bill, and `picks` to the kitchen's order.
pub data Entry { id: Text, name: Text, price: Money, picks: List<PartId> }

// `way` is the whole way down, such as "Side: Fries > Size". `owner` is the position of the option
// that has the group, or none if the item itself does.
pub data Group { way: Text, min: Size, max: Size, owner: Size? }

// `group` is a position in the item's groups.
pub data Option { entry: Entry, group: Size }

fn picks_within(item: Item, parts: Size) -> Bool {
  item.entry.picks.all(pick => pick < parts)
    and item.options.all(option => option.entry.picks.all(pick => pick < parts))
}

// The ids and the ways down are taken from the cooks' table, so the two can't disagree. It has a
// row for each item and option, in the order of the XML.
const id_column = 0
const group_column = 2

pub fn of_menu(menu: ServiceMenu, rows: [List<Text>]) -> Catalog {
  var dishes = List<Dish>(), items = List<Item>(), first_row = 0
  for outcome in menu.outcomes {
    :listed(listing) = outcome else continue
    for offer in listing.items {
      item = flattened(offer, dishes.size, rows[first_row..])
      first_row += 1 + item.options.size
      items.push(item)
    }

    dishes.push(Dish { labels: labels_of(listing.dish) })
  }

  Catalog { name: menu.name, dishes, items }
}

fn labels_of(dish: kitchen.Dish) -> List<Label> {
  var labels = dish.parts.map(part => Label { name: part.name })
  for owner, part in dish.parts {
    for choice in part.choices {
      for option in choice.options {
        labels[option].level = labels[owner].level + 1
        labels[option].choice = choice.name
      }
    }
  }

  labels
}

// The first of the rows is the item's own.
fn flattened(item: Offer, dish: Size, rows: [List<Text>]) -> Item {
  var builder = ItemBuilder { option_rows: rows[1..] }
  builder.add_groups(item, owner: none)
  Item { dish, entry: entry_of(item, rows[0]), groups: builder.groups, options: builder.options }
}

data ItemBuilder { option_rows: [List<Text>], groups: List<Group> = [], options: List<Option> = [] }

fn ItemBuilder.add_groups(edit self, offer: Offer, owner: Size?) {
  for group in offer.groups {
    // The next row is that of the group's first option.
    way = @option_rows[@options.size][group_column]
    group_at = @groups.size
    @groups.push(Group { way, min: group.min, max: group.max, owner })
    for option in group.options {
      at = @options.size
      @options.push(Option { entry: entry_of(option, @option_rows[at]), group: group_at })
      @add_groups(option, owner: at)
    }
  }
}

fn entry_of(offer: Offer, row: [Text]) -> Entry {
  Entry { id: row[id_column], name: offer.name, price: offer.price, picks: offer.picks }
}
