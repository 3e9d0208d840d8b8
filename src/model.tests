// A slow model for the tests, which lists orders one by one, and some dishes to try it on.
import random
import ./kitchen { Choice, Dish, Money, Part, PartId }
import ./offers { Offer }

// The picks of an order, and its price in cents.
pub type Sale = (List<PartId>, Int)

pub fn kitchen_sales(dish: Dish) -> List<Sale> { in_order(part_sales(dish, 0)) }

pub fn service_sales(items: [Offer]) -> List<Sale> {
  in_order(items.flat_map(item => offer_sales(item)))
}

fn in_order(sales: [Sale]) -> List<Sale> { sales.map(sale => (sale.0.sorted(), sale.1)).sorted() }

fn part_sales(dish: Dish, id: PartId) -> List<Sale> {
  var sales: List<Sale> = [([id], dish.parts[id].price.units)]
  for choice in dish.parts[id].choices {
    options = choice.options.map(option => part_sales(dish, option))
    sales = paired(sales, answers(options, choice.min, choice.max))
  }

  sales
}

fn offer_sales(offer: Offer) -> List<Sale> {
  var sales: List<Sale> = [(offer.picks, offer.price.units)]
  for group in offer.groups {
    options = group.options.map(option => offer_sales(option))
    sales = paired(sales, answers(options, group.min, group.max))
  }

  sales
}

fn answers(options: [List<Sale>], least: Int, most: Int) -> List<Sale> {
  if options.is_empty() or most == 0 {
    return if least <= 0 { [([], 0)] } else { [] }
  }

  answers(options[1..], least, most)
    + paired(options[0], answers(options[1..], least - 1, most - 1))
}

fn paired(firsts: [Sale], seconds: [Sale]) -> List<Sale> {
  firsts.flat_map(a => seconds.map(b => (copy a.0 + copy b.0, a.1 + b.1)))
}

pub fn plain_dish() -> Dish { Dish([Part { name: "Meal", path: "Meal", price: 9 }]) }

pub fn change_part(edit dish: Dish, id: PartId, change: fn(edit Part)) {
  var parts = copy dish.parts
  change(edit parts[id])
  dish = Dish(parts)
}

// Adds a choice below `owner`. Each option costs ten cents for each part that came before it.
pub fn add_choice(
  edit dish: Dish,
  owner: PartId,
  name: Str,
  least: Size,
  most: Size,
  options: Str,
) {
  var parts = copy dish.parts, ids = List<PartId>()
  for option in options.words() {
    ids.push(parts.size)
    path = "{parts[owner].path} > {name}: {option}".replace("Meal > ", "")
    parts.push(Part { name: option, path, price: Money.units(10 * parts.size) })
  }

  parts[owner].choices.push(Choice { name, min: least, max: most, options: ids })
  dish = Dish(parts)
}

// The parts are Meal 0, Fries 1, Salad 2, Small 3 and Large 4, and then the sauces for each size.
pub fn meal() -> Dish {
  var dish = plain_dish()
  add_choice(edit dish, 0, "Side", 1, 1, "Fries Salad")
  add_choice(edit dish, 1, "Size", 1, 1, "Small Large")
  add_choice(edit dish, 3, "Sauce", 0, 1, "Ketchup Aioli")
  add_choice(edit dish, 4, "Sauce", 0, 1, "Ketchup Aioli")
  dish
}

// Returns a dish of any shape, with few enough orders to list.
pub fn random_dish(seed: u64) -> Dish {
  var rng = random.new(seed), dish = plain_dish()
  for number in 0..1 + rng.below(7) {
    size = 1 + rng.below(6)
    most = if rng.below(2) == 0 { 1 } else { 1 + rng.below(size) }
    options = List.filled_by(size, at => "o{dish.parts.size + at}").join(" ")
    owner = rng.below(dish.parts.size)
    add_choice(edit dish, owner, "c{number}", rng.below(most + 1), most, options)
    if part_sales(dish, 0).size > 150 { break }
  }

  dish
}
