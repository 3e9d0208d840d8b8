import ./kitchen { Money }
import ./model { kitchen_sales, meal, service_sales }

// Returns the part as a service with no limits would show it.
fn as_written(dish: Dish, id: PartId = 0) -> Offer {
  groups = dish.parts[id].choices.map(choice => {
    options = choice.options.map(option => as_written(dish, option))
    Group { name: choice.name, min: choice.min, max: choice.max, options }
  })

  Offer { price: dish.parts[id].price, picks: [id], groups }
}

fn passes_after(change: fn(edit Offer)) -> Bool {
  var item = as_written(meal())
  change(edit item)
  passes(meal(), item)
}

test "a dish passes as it's written" {
  expect passes_after(_ => {})
}

test "a cent too much or too little, three levels down, is caught" {
  error = Money.units(each(-1, 1))
  expect not passes_after(item => {
    item.groups[0].options[0].groups[0].options[1].groups[0].options[1].price += error
  })
}

test "a price may move between an item and all the options of a required group" {
  expect passes_after(item => {
    item.price += 1
    for edit option in item.groups[0].options { option.price -= 1 }
  })
}

test "a required choice can't be made optional or dropped" {
  expect not passes_after(item => item.groups[0].min = 0)
  expect not passes_after(item => item.groups[0].options[0].groups.clear())
}

test "a choice can't be answered twice" {
  expect not passes_after(item => item.groups[0].max = 2)
  expect not passes_after(item => item.groups.push(item.groups[0]))
}

test "a size can't be ordered without its fries" {
  expect not passes_after(item => {
    size = item.groups[0].options[0].groups.remove(0)
    item.groups.push(size)
  })
}

test "an item has to order the dish, and nothing that the kitchen doesn't know" {
  expect not passes(meal(), Offer {})
  expect not passes_after(item => item.picks.push(99))
}

type Small = Int where 0 <= it <= 13
type Damage = bounds(Small, Small) | picks(Small?) | cent | lift | drop_option

fn damage_at(edit offer: Offer, path: [Small], damage: Damage) {
  if offer.groups.is_empty() { return }
  edit group = offer.groups[path[0] % offer.groups.size]
  at = path[0] / 2 % group.options.size
  if path.size > 1 and not group.options[at].groups.is_empty() {
    return damage_at(edit group.options[at], path[1..], damage)
  }

  match damage {
    :bounds(low, high) => {
      most = 1 + high % group.options.size
      group = Group { ..group, min: low % (most + 1), max: most }
    }
    :picks(pick) => group.options[at].picks = if pick is some(id) { [id] } else { [] }
    :cent => group.options[at].price += 0.01
    :drop_option => if group.options.size > group.max { _ = group.options.remove(at) }
    :lift => {
      lifted = replace(edit group.options[at].groups, [])
      offer.groups.append(lifted)
    }
  }
}

test "the audit agrees with trying every order" (
  first: (Small, List<Small>, Damage),
  second: (Small, List<Small>, Damage)?,
) {
  var dish = meal()
  model.add_choice(edit dish, 0, "Extras", 2, 3, "A B C D")
  var item = as_written(dish)
  damage_at(edit item, [first.0] + first.1, first.2)
  if second is some((start, rest, damage)) { damage_at(edit item, [start] + rest, damage) }

  valid = kitchen_sales(dish)
  expect passes(dish, item) == service_sales([item]).all(sale => valid.has(sale))
}
