import random
import ./documents
import ./helpers { Few, Levels, fit_lunch }
import ./kitchen { Dish }
import ./model { add_choice, kitchen_sales, meal, random_dish }
import ./services { Limits }

fn counter_for(dish: Dish, max_depth: Int, max_options: Int) -> Counter {
  limits = Limits { max_depth, max_options, max_items_per_dish: 10_000 }
  Counter(documents.write(fit_lunch([dish], limits)).catalog)
}

// Returns the food and the cents for a meal with these options, or else why it's refused.
fn answer(options: List<Name>, item: Name = "Meal") -> Text {
  var dish = meal()
  add_choice(edit dish, 0, "Drink", 1, 1, "Tea")
  counter = counter_for(dish, 3, 9)
  sale = counter.sell(Line { item, options }) catch e { return e.reason }
  "{sale.food.map(label => label.name).join(" ")} {sale.cents}"
}

const fries: Name = "Side: Fries"
const salad: Name = "Side: Salad"
const large: Name = "Side: Fries > Size: Large"
const aioli: Name = "Side: Fries > Size: Large > Sauce: Aioli"
const tea: Name = "Drink: Tea"

test "options come in any order" {
  expect answer([fries, large, aioli, tea]) == "Meal Fries Large Aioli Tea 1120"
  expect answer([tea, aioli, fries, large]) == "Meal Fries Large Aioli Tea 1120"
}

test "the item is looked up first, and then each option as it's given" {
  expect answer(["Fries"], item: "meal") == `unknown "meal"`
  expect answer([aioli, "Fries", tea, tea]) == `unknown "Fries"`
  expect answer([aioli, tea, tea, "Fries"]) == `repeated "Drink: Tea"`
}

test "an option is stray only if the one directly above it is missing" {
  expect answer([aioli, large]) == "stray \"{large}\""
  expect answer([aioli, fries]) == "stray \"{aioli}\""
}

test "the first group in the XML to be miscounted is named, however deep it is" {
  expect answer([]) == "Side takes 1 to 1, not 0"
  expect answer([fries, salad]) == "Side takes 1 to 1, not 2"
  expect answer([fries]) == "Side: Fries > Size takes 1 to 1, not 0"
  expect answer([salad]) == "Drink takes 1 to 1, not 0"
}

test "whatever is sold is one of the kitchen's orders, at its price" (
  seed: u64,
  max_depth: Levels,
  max_options: Few,
) {
  dish = random_dish(seed)
  counter = counter_for(dish, max_depth, max_options)
  valid = kitchen_sales(dish)
    .map(((picks, cents)) => { (picks.map(pick => dish.parts[pick].name), i128(cents)) })

  var rng = random.new(seed)
  for _ in 0..200 {
    item = counter.catalog.items[rng.below(counter.catalog.items.size)]
    odds = 1 + rng.below(4)
    options = item.options.filter(_ => rng.below(odds) == 0).map(option => Name(option.entry.id))
    sale = counter.sell(Line { item: item.entry.name, options }) catch _ { continue }
    expect valid.has((sale.food.map(label => label.name), sale.cents))
  }
}
