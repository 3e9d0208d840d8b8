import ./helpers { Few, Levels }
import ./model { kitchen_sales, meal_with_drink, random_dish }

test "a dish that needs just as many items as the service allows is listed" {
  outcome = fit(meal_with_drink(), Limits { max_depth: 1, max_options: 2, max_items_per_dish: 12 })
  expect outcome is :listed(listing) and listing.items.size == 12
}

test "a dish is listed if the service has room for an item for each order" (
  seed: u64,
  max_depth: Levels,
  max_options: Few,
) {
  dish = random_dish(seed)
  limits = Limits { max_depth, max_options, max_items_per_dish: kitchen_sales(dish).size }
  expect fit(dish, limits) is :listed(_)
}

test "marks take away just the orders that have them, and change no price" (
  seed: u64,
  max_depth: Levels,
  max_options: Few,
) {
  dish = model.depleted_dish(seed)
  unmarked = kitchen_sales(random_dish(seed))
  wanted = unmarked.filter(sale => not sale.0.any(pick => dish.parts[pick].is_sold_out))
  match fit(dish, Limits { max_depth, max_options, max_items_per_dish: max(wanted.size, 1) }) {
    :listed(listing) => expect model.service_sales(listing.items) == wanted
    :left_out(left_out) => expect wanted.is_empty() and left_out.reason is :sold_out([_, ..])
  }
}
