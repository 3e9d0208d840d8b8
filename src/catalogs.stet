// A catalog is what an export keeps of one service's menu, to turn its orders into tickets. The XML
// and the cooks' table can't do that, since their wording doesn't always lead back to one food.
//
// An item is kept as flat lists, because a menu can nest more deeply than JSON is read.
import json { Json }
import ./kitchen { Money, PartId }
import ./offers { Offer }

pub data Catalog { name: Text, dishes: List<Dish>, items: List<Item> }
  where every item in items {
    item.dish < dishes.size and picks_within(item, dishes[item.dish].labels.size)
  }

pub Catalog is Json { is_saved = true }

// There's a label for each of the dish's parts, in the kitchen's order.
pub data Dish { labels: List<Label> } where labels.size > 0

// A part in the kitchen's own words. The dish itself is at level 0, and is in no choice.
pub data Label { level: Size = 0, choice: Text = "", name: Text }

// `dish` is a position in the catalog's dishes. The groups and the options are those at every depth
// below the item, in the order of the XML.
pub data Item { dish: Size, entry: Entry, groups: List<Group>, options: List<Option> }
  where every option in options { option.group < groups.size },
    every group in groups {
      if group.owner is some(owner) { owner < options.size }
    }

// An item or an option. Ordering it adds `price` to the bill, and `picks` to the kitchen's order.
pub data Entry { id: Text, name: Text, price: Money, picks: List<PartId> }

// `way` is the whole way down, such as "Side: Fries > Size". `owner` is the position of the option
// that has the group, or none if the item itself does.
pub data Group { way: Text, min: Size, max: Size, owner: Size? }

// `group` is a position in the item's groups.
pub data Option { entry: Entry, group: Size }

fn picks_within(item: Item, parts: Size) -> Bool {
  item.entry.picks.all(pick => pick < parts)
    and item.options.all(option => option.entry.picks.all(pick => pick < parts))
}

// Makes a catalog of what it's given, which has to come in the order of the XML. An item belongs to
// the latest dish, and a group or an option to the latest item.
pub type Builder { dishes: List<Dish> = [], items: List<Draft> = [] }

// An item that's still growing. Item's own `where` would go over it again at each addition.
data Draft { dish: Size, entry: Entry, groups: List<Group> = [], options: List<Option> = [] }

pub fn Builder.new() -> Builder { Builder {} }

pub fn Builder.add_dish(edit self, dish: kitchen.Dish) {
  @dishes.push(Dish { labels: labels_of(dish) })
}

pub fn Builder.add_item(edit self, id: Str, item: Offer) {
  @items.push(Draft { dish: @dishes.size - 1, entry: entry_of(id, item) })
}

// Returns the group's position in its item.
pub fn Builder.add_group(edit self, way: Str, group: offers.Group, owner: Size?) -> Size {
  edit groups = @items[@items.size - 1].groups
  groups.push(Group { way, min: group.min, max: group.max, owner })
  groups.size - 1
}

// Returns the option's position in its item.
pub fn Builder.add_option(edit self, id: Str, option: Offer, group: Size) -> Size {
  edit options = @items[@items.size - 1].options
  options.push(Option { entry: entry_of(id, option), group })
  options.size - 1
}

pub fn Builder.finish(take self, name: Str) -> Catalog {
  var items = List<Item>()
  for draft in take @items {
    Draft { dish, entry, groups, options } = take draft
    items.push(Item { dish, entry, groups, options })
  }

  Catalog { name, dishes: take @dishes, items }
}

fn entry_of(id: Str, offer: Offer) -> Entry {
  Entry { id, name: offer.name, price: offer.price, picks: offer.picks }
}

fn labels_of(dish: kitchen.Dish) -> List<Label> {
  var labels = dish.parts.map(part => Label { name: part.name })
  for owner, part in dish.parts {
    for choice in part.choices {
      for option in choice.options {
        labels[option].level = labels[owner].level + 1
        labels[option].choice = choice.name
      }
    }
  }

  labels
}
