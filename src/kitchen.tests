import ./model { discounted_dish, kitchen_sales }

test "the lowest price agrees with trying every order" (seed: u64) {
  dish = discounted_dish(seed)
  expect kitchen_sales(dish).map(sale => sale.1).min() == dish.lowest_price(whole_dish).units
}
