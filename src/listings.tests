import ./model { add_choice, kitchen_sales, meal, plain_dish, random_dish, with_sold_out }

fn meal_with_drink() -> Dish {
  var dish = meal()
  add_choice(edit dish, 0, "Napkin", 0, 1, "Yes")
  add_choice(edit dish, 0, "Drink", 1, 1, "A B C D E F G")
  dish
}

test "a dish that needs just as many items as the service allows is listed" {
  outcome = fit(meal_with_drink(), Limits { max_depth: 1, max_options: 2, max_items_per_dish: 12 })
  expect outcome is :listed(listing) and listing.items.size == 12
}

test "a dish that needs one more is left out, and each choice to blame is named" {
  expect fit(meal_with_drink(), Limits { max_depth: 1, max_options: 2, max_items_per_dish: 11 })
    == :left_out(LeftOut {
      dish: "Meal",
      reason: "it would take 12 items (the limit is 11)",
      causes: [
        "Side splits it 3 ways, because Side > Size > Sauce is 3 levels deep (the limit is 1).",
        "Drink splits it 4 ways, because Drink has 7 options (the limit is 2).",
      ],
    })
}

test "a dish with countless items is left out under the largest limit" {
  var dish = plain_dish()
  add_choice(edit dish, 0, "Toppings", 0, 70, "t ".repeat(70))
  outcome = fit(dish, Limits { max_depth: 0, max_options: 1, max_items_per_dish: Int.max_value() })
  expect outcome is :left_out(left_out)
    and left_out.causes
      == ["Toppings splits it over 9 quintillion ways, because the service has no options."]
}

test "a dish is never left out without a cause" (seed: u64, limits: Limits) {
  if fit(random_dish(seed), limits) is :left_out(left_out) {
    expect not left_out.causes.is_empty()
    expect left_out.causes.all(cause => not cause.ends_with("because ."))
  }
}

type Levels = Int where 0 <= it <= 4
type Few = Int where 1 <= it <= 8

test "a dish is listed if the service has room for an item for each order" (
  seed: u64,
  max_depth: Levels,
  max_options: Few,
) {
  dish = random_dish(seed)
  limits = Limits { max_depth, max_options, max_items_per_dish: kitchen_sales(dish).size }
  expect fit(dish, limits) is :listed(_)
}

test "what's sold out isn't counted or blamed when a dish doesn't fit" {
  // The napkin, two drinks, and the sauces for both sizes.
  dish = with_sold_out(meal_with_drink(), [5, 6, 7, 8, 9, 10, 11])
  expect fit(dish, Limits { max_depth: 1, max_options: 2, max_items_per_dish: 2 })
    == :left_out(LeftOut {
      dish: "Meal",
      reason: "it would take 6 items (the limit is 2)",
      causes: [
        "Side splits it 2 ways, because Side > Size is 2 levels deep (the limit is 1).",
        "Drink splits it 3 ways, because Drink has 5 options (the limit is 2).",
      ],
    })
}

test "a dish is left out if a required choice runs short, and the causes lead to the marks" {
  // The salad, both sizes of fries, the napkin, and the small fries' sauces.
  dish = with_sold_out(meal_with_drink(), [2, 3, 4, 5, 6, 9])
  expect fit(dish, Limits { max_depth: each(0, 3), max_options: 9, max_items_per_dish: 99 })
    == :left_out(LeftOut {
      dish: "Meal",
      reason: "too many of its options are sold out",
      causes: [
        "Meal needs 1 from Side, which has 0 left.",
        "Fries needs 1 from Size, which has 0 left.",
      ],
    })
}

test "marks take away just the orders that have them, and change no price" (
  seed: u64,
  max_depth: Levels,
  max_options: Few,
) {
  dish = model.depleted_dish(seed)
  unmarked = kitchen_sales(random_dish(seed))
  wanted = unmarked.filter(sale => not sale.0.any(pick => dish.parts[pick].is_sold_out))
  match fit(dish, Limits { max_depth, max_options, max_items_per_dish: max(wanted.size, 1) }) {
    :listed(listing) => expect model.service_sales(listing.items) == wanted
    :left_out(left_out) => expect wanted.is_empty() and not left_out.causes.is_empty()
  }
}
