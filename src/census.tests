import ./model {
  Damage, Small, add_choice, as_written, count_sales, damage_at, kitchen_sales, meal, plain_dish,
  random_dish, service_sales,
}
import ./planner
import ./services { Limits }

fn planned(dish: Dish, max_depth: Size, max_options: Size) -> List<Offer> {
  planner.plan(dish, Limits { max_depth, max_options, max_items_per_dish: 1 }).variants()
}

test "a dish passes as it's written, and with an item for each order" {
  expect passes(meal(), [as_written(meal())])
  expect passes(meal(), planned(meal(), max_depth: 0, max_options: 1))
}

test "a lost or repeated item is caught" {
  items = planned(meal(), max_depth: 0, max_options: 1)
  expect not passes(meal(), [])
  expect not passes(meal(), items[1..])
  expect not passes(meal(), items + [items[0]])
}

test "no order with a sold-out option is wanted, and all the others are" {
  sold_out = each(1..meal().parts.size)
  dish = model.with_sold_out(meal(), [sold_out])
  items = planned(meal(), max_depth: 0, max_options: 1)
  left = items.filter(item => not item.picks.has(sold_out))
  expect passes(dish, left)
  expect not passes(dish, items) and not passes(dish, left[1..])
}

test "a repeated order doesn't hide a lost one, even if each part is picked as often" {
  var dish = plain_dish()
  add_choice(edit dish, 0, "Side", 1, 1, "Fries Salad")
  add_choice(edit dish, 0, "Drink", 1, 1, "Cola Tea")
  pair: List<Offer> = [Offer { picks: [0, 1, 3] }, Offer { picks: [0, 2, 4] }]
  expect passes(dish, pair + [Offer { picks: [0, 1, 4] }, Offer { picks: [3, 2, 0] }])
  expect not passes(dish, pair + pair)
}

test "one lost order is caught among more than an Int can count" {
  var dish = plain_dish()
  add_choice(edit dish, 0, "Toppings", 0, 200, "t ".repeat(200))
  var item = as_written(dish)
  expect passes(dish, [item])

  (least, most) = each((1, 200), (0, 199))
  item.groups[0] = Group { ..item.groups[0], min: least, max: most }
  expect not passes(dish, [item])
}

// These are narrower than the usual limits. Damage is done to groups, and with no levels an item
// has none. With one option to a group, there would be none to drop or to pick along with it.
type SomeLevels = Int where 1 <= it <= 3
type Several = Int where 2 <= it <= 8

test "the census agrees with listing every order" (
  seed: u64,
  max_depth: SomeLevels,
  max_options: Several,
  damages: List<(Small, Small, List<Small>, Damage)>,
) {
  dish = random_dish(seed)
  var items = planned(dish, max_depth, max_options)
  for (at, start, rest, damage) in damages.first_items(2) {
    damage_at(edit items[at % items.size], [start] + rest, damage)
  }

  wanted = kitchen_sales(dish).map(sale => sale.0)
  is_exact = items.sum(item => count_sales(item)) == wanted.size
    and service_sales(items).map(sale => sale.0) == wanted
  expect passes(dish, items) == is_exact
}
