import ./kitchen { Dish, PartId }
import ./model { add_choice, plain_dish }
import ./planner
import ./services { Limits }

test numbered {
  []                         => []
  ["A", "B", "a"]            => ["A", "B", "a"]
  ["A", "B", "A", "B", "A"]  => ["A", "B", "A #2", "B #2", "A #3"]
  ["A", "A", "A #2"]         => ["A", "A #3", "A #2"]
  ["A #3", "A", "A", "A"]    => ["A #3", "A", "A #2", "A #4"]
  ["A", "A", "A #2", "A #2"] => ["A", "A #3", "A #2", "A #2 #2"]
}

// Adds a required choice whose one option, Small, leads to a sauce.
fn add_portion(edit dish: Dish, owner: PartId, choice: Str) {
  add_choice(edit dish, owner, choice, 1, 1, "Small")
  add_choice(edit dish, dish.parts.size - 1, "Sauce", 0, 2, "Aioli BBQ")
}

fn resolved(dish: Dish, max_depth: Size) -> List<Offer> {
  limits = Limits { max_depth, max_options: 2, max_items_per_dish: 99 }
  var items = planner.plan(dish, limits).variants()
  resolve_below(edit items)
  items
}

fn group_names(offer: Offer) -> List<Text> { offer.groups.map(group => group.name) }

test "an option's groups give their choices from that option down" {
  var dish = plain_dish()
  add_choice(edit dish, 0, "Side", 1, 1, "Platter Salad")
  add_portion(edit dish, 1, "Wings")
  add_portion(edit dish, 1, "Fries")
  expect group_names(resolved(dish, max_depth: 2)[0].groups[0].options[0])
    == ["Wings: Small / Sauce", "Fries: Small / Sauce"]
}

test "a choice that's divided into sections is given by the kitchen's name for it" {
  var dish = plain_dish()
  for choice in ["Extras", "Sides"] {
    wings = dish.parts.size
    add_choice(edit dish, 0, choice, 0, 4, "Wings A B C")
    add_portion(edit dish, wings, "Size")
  }

  expect group_names(resolved(dish, max_depth: 1)[3]) == [
    "Extras (A)",
    "Extras (B or C)",
    "Extras: Wings / Size: Small / Sauce",
    "Sides (A)",
    "Sides (B or C)",
    "Sides: Wings / Size: Small / Sauce",
  ]
}

test "groups that still clash with their choices given are numbered" {
  var dish = plain_dish()
  add_choice(edit dish, 0, "Fries: Small / Sauce", 1, 1, "Salt")
  add_portion(edit dish, 0, "Wings")
  add_portion(edit dish, 0, "Fries")
  add_choice(edit dish, 0, "Wings: Small / Sauce", 1, 1, "Salt")
  expect group_names(resolved(dish, max_depth: 1)[0]) == [
    "Fries: Small / Sauce",
    "Wings: Small / Sauce",
    "Fries: Small / Sauce #2",
    "Wings: Small / Sauce #2",
  ]
}
