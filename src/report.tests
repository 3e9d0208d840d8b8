import ./listings { fit }
import ./model { add_choice, meal_with_drink, plain_dish, random_dish, with_sold_out }
import ./services { Limits }

test "a dish that needs an item too many is left out, and each choice to blame is named" {
  limits = Limits { max_depth: 1, max_options: 2, max_items_per_dish: 11 }
  expect remarks(fit(meal_with_drink(), limits))
    == "  Meal is LEFT OUT: it would take 12 items (the limit is 11).\n"
      + "    Side splits it 3 ways, because Side > Size > Sauce is 3 levels deep (the limit is 1).\n"
      + "    Drink splits it 4 ways, because Drink has 7 options (the limit is 2).\n"
}

test "a dish with countless items is left out under the largest limit" {
  var dish = plain_dish()
  add_choice(edit dish, 0, "Toppings", 0, 70, "t ".repeat(70))
  outcome = fit(dish, Limits { max_depth: 0, max_options: 1, max_items_per_dish: Int.max_value() })
  expect outcome is :left_out(left_out)
    and causes_of(left_out.reason)
      == ["Toppings splits it over 9 quintillion ways, because the service has no options."]
}

test "a dish is never left out without a cause" (seed: u64, limits: Limits) {
  if fit(random_dish(seed), limits) is :left_out(left_out) {
    causes = causes_of(left_out.reason)
    expect not causes.is_empty()
    expect causes.all(cause => not cause.ends_with("because ."))
  }
}

test "what's sold out isn't counted or blamed when a dish doesn't fit" {
  // The napkin, two drinks, and the sauces for both sizes.
  dish = with_sold_out(meal_with_drink(), [5, 6, 7, 8, 9, 10, 11])
  limits = Limits { max_depth: 1, max_options: 2, max_items_per_dish: 2 }
  expect remarks(fit(dish, limits))
    == "  Meal is LEFT OUT: it would take 6 items (the limit is 2).\n"
      + "    Side splits it 2 ways, because Side > Size is 2 levels deep (the limit is 1).\n"
      + "    Drink splits it 3 ways, because Drink has 5 options (the limit is 2).\n"
}

test "a dish is left out if a required choice runs short, and the causes lead to the marks" {
  // The salad, both sizes of fries, the napkin, and the small fries' sauces.
  dish = with_sold_out(meal_with_drink(), [2, 3, 4, 5, 6, 9])
  limits = Limits { max_depth: each(0, 3), max_options: 9, max_items_per_dish: 99 }
  expect remarks(fit(dish, limits))
    == "  Meal is LEFT OUT: too many of its options are sold out.\n"
      + "    Meal needs 1 from Side, which has 0 left.\n"
      + "    Fries needs 1 from Size, which has 0 left.\n"
}

test "two shortages that read the same are given once" {
  short = [("A needs 1 from B", "C"), ("A", "B needs 1 from C")].map(((name, choice)) => {
    ShortPart { name, shortage: Shortage { choice, min: 1, left: 0 } }
  })

  expect causes_of(:sold_out(short)) == ["A needs 1 from B needs 1 from C, which has 0 left."]
}
