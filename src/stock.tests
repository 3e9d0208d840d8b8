import ./kitchen { whole_dish }
import ./model { add_choice, kitchen_sales, meal, plain_dish, with_sold_out }

test "a dish with nothing sold out keeps its choices" (seed: u64) {
  dish = model.random_dish(seed)
  for id, part in dish.parts { expect choices_left(dish, id) == part.choices }
}

test "a choice's max falls to the options that are left, and its min stays" {
  var dish = plain_dish()
  add_choice(edit dish, 0, "Sides", 2, 3, "Egg Ham Rice")
  expect choices_left(with_sold_out(dish, [2]), whole_dish)
    == [Choice { name: "Sides", min: 2, max: 2, options: [1, 3] }]
  expect not can_order(with_sold_out(dish, [1, 2]), whole_dish)
}

test "an optional choice with no options left isn't asked" {
  small_without_sauces = with_sold_out(meal(), [5, 6])
  expect can_order(small_without_sauces, 3)
  expect choices_left(small_without_sauces, 3).is_empty()
}

test "an option is lost along with a choice that it requires" {
  without_sizes = with_sold_out(meal(), [3, 4])
  expect choices_left(without_sizes, whole_dish)[0].options == [2]
  expect not can_order(with_sold_out(without_sizes, [2]), whole_dish)
}

test "a dish can be ordered just if it has an order" (seed: u64) {
  dish = model.depleted_dish(seed)
  expect can_order(dish, whole_dish) == not kitchen_sales(dish).is_empty()
}
