// A slow model for the tests, which lists orders one by one, and some dishes to try it on,
// with ways to damage their items.
import random
import ./kitchen { Choice, Dish, Money, Part, PartId }
import ./offers { Group, Offer }

// The picks of an order, and its price in cents.
pub type Sale = (List<PartId>, Int)

pub fn kitchen_sales(dish: Dish) -> List<Sale> { in_order(part_sales(dish, 0)) }

pub fn service_sales(items: [Offer]) -> List<Sale> {
  in_order(items.flat_map(item => offer_sales(item)))
}

fn in_order(sales: [Sale]) -> List<Sale> { sales.map(sale => (sale.0.sorted(), sale.1)).sorted() }

fn part_sales(dish: Dish, id: PartId) -> List<Sale> {
  if dish.parts[id].is_sold_out { return [] }
  var sales: List<Sale> = [([id], dish.parts[id].price.units)]
  for choice in dish.parts[id].choices {
    options = choice.options.map(option => part_sales(dish, option))
    sales = paired(sales, answers(options, choice.min, choice.max))
  }

  sales
}

fn offer_sales(offer: Offer) -> List<Sale> {
  var sales: List<Sale> = [(offer.picks, offer.price.units)]
  for group in offer.groups {
    options = group.options.map(option => offer_sales(option))
    sales = paired(sales, answers(options, group.min, group.max))
  }

  sales
}

fn answers(options: [List<Sale>], least: Int, most: Int) -> List<Sale> {
  if options.is_empty() or most == 0 {
    return if least <= 0 { [([], 0)] } else { [] }
  }

  answers(options[1..], least, most)
    + paired(options[0], answers(options[1..], least - 1, most - 1))
}

fn paired(firsts: [Sale], seconds: [Sale]) -> List<Sale> {
  firsts.flat_map(a => seconds.map(b => (copy a.0 + copy b.0, a.1 + b.1)))
}

// Damage can give an item too many orders to list, but they can still be counted.
pub fn count_sales(offer: Offer) -> i128 {
  var count: i128 = 1
  for group in offer.groups {
    count *= count_answers(group.options.map(option => count_sales(option)), group.min, group.max)
  }

  count
}

fn count_answers(options: [i128], least: Int, most: Int) -> i128 {
  if options.is_empty() or most == 0 {
    return if least <= 0 { 1 } else { 0 }
  }

  count_answers(options[1..], least, most)
    + options[0] * count_answers(options[1..], least - 1, most - 1)
}

pub fn plain_dish() -> Dish { Dish([Part { name: "Meal", path: "Meal", price: 9 }]) }

pub fn change_part(edit dish: Dish, id: PartId, change: fn(edit Part)) {
  var parts = copy dish.parts
  change(edit parts[id])
  dish = Dish(parts)
}

pub fn with_sold_out(take dish: Dish, ids: [PartId]) -> Dish {
  for id in ids { change_part(edit dish, id, part => part.is_sold_out = true) }
  dish
}

// Adds a choice below `owner`. Each option costs ten cents for each part that came before it.
pub fn add_choice(
  edit dish: Dish,
  owner: PartId,
  name: Str,
  least: Size,
  most: Size,
  options: Str,
) {
  var parts = copy dish.parts, ids = List<PartId>()
  for option in options.words() {
    ids.push(parts.size)
    path = "{parts[owner].path} > {name}: {option}".replace("Meal > ", "")
    parts.push(Part { name: option, path, price: Money.units(10 * parts.size) })
  }

  parts[owner].choices.push(Choice { name, min: least, max: most, options: ids })
  dish = Dish(parts)
}

// The parts are Meal 0, Fries 1, Salad 2, Small 3 and Large 4, and then the sauces for each size.
pub fn meal() -> Dish {
  var dish = plain_dish()
  add_choice(edit dish, 0, "Side", 1, 1, "Fries Salad")
  add_choice(edit dish, 1, "Size", 1, 1, "Small Large")
  add_choice(edit dish, 3, "Sauce", 0, 1, "Ketchup Aioli")
  add_choice(edit dish, 4, "Sauce", 0, 1, "Ketchup Aioli")
  dish
}

pub fn meal_with_drink() -> Dish {
  var dish = meal()
  add_choice(edit dish, 0, "Napkin", 0, 1, "Yes")
  add_choice(edit dish, 0, "Drink", 1, 1, "A B C D E F G")
  dish
}

// Returns a dish of any shape, with few enough orders to list.
pub fn random_dish(seed: u64) -> Dish {
  var rng = random.new(seed), dish = plain_dish()
  for number in 0..1 + rng.below(7) {
    size = 1 + rng.below(6)
    most = if rng.below(2) == 0 { 1 } else { 1 + rng.below(size) }
    options = List.filled_by(size, at => "o{dish.parts.size + at}").join(" ")
    owner = rng.below(dish.parts.size)
    add_choice(edit dish, owner, "c{number}", rng.below(most + 1), most, options)
    if part_sales(dish, 0).size > 150 { break }
  }

  dish
}

// Returns a random dish whose options cost from -1.00 to 1.00, often with ties.
pub fn discounted_dish(seed: u64) -> Dish {
  var rng = random.new(seed), dish = random_dish(seed)
  for id in 0..dish.parts.size {
    cents = 25 * rng.below(9) - if id == 0 { 0 } else { 100 }
    change_part(edit dish, id, part => part.price = Money.units(cents))
  }

  dish
}

// Returns a random dish with some of its options sold out, and sometimes too many to order it.
pub fn depleted_dish(seed: u64) -> Dish {
  var rng = random.new(seed), dish = random_dish(seed)
  marks = List.filled_by(1 + rng.below(5), _ => PartId(1 + rng.below(dish.parts.size - 1)))
  with_sold_out(dish, marks)
}

// Returns a chain of choices, each of which is short or else just too long for one or two groups.
// There, a small change in how one option is shown changes the layout of all that's above it.
pub fn crowded_dish(seed: u64, max_options: Int) -> Dish {
  var rng = random.new(seed), dish = plain_dish(), owner: PartId = 0
  for number in 0..3 + rng.below(3) {
    size = [2, max_options + 1, 2 * max_options + 1][rng.below(3)]
    most = if rng.below(2) == 0 { 1 } else { 1 + rng.below(size) }
    first = dish.parts.size
    options = List.filled_by(size, at => "o{first + at}").join(" ")
    add_choice(edit dish, owner, "c{number}", rng.below(most + 1), most, options)
    owner = first + rng.below(size)
  }

  dish
}

// Returns the part as a service with no limits would show it.
pub fn as_written(dish: Dish, id: PartId = 0) -> Offer {
  groups = dish.parts[id].choices.map(choice => {
    options = choice.options.map(option => as_written(dish, option))
    Group { name: choice.name, min: choice.min, max: choice.max, options }
  })

  Offer { name: dish.parts[id].name, price: dish.parts[id].price, picks: [id], groups }
}

pub type Small = Int where 0 <= it <= 13
pub type Damage = bounds(Small, Small) | picks(Small?) | cent | lift | drop_option

pub fn damage_at(edit offer: Offer, path: [Small], damage: Damage) {
  if offer.groups.is_empty() { return }
  edit group = offer.groups[path[0] % offer.groups.size]
  at = path[0] / 2 % group.options.size
  if path.size > 1 and not group.options[at].groups.is_empty() {
    return damage_at(edit group.options[at], path[1..], damage)
  }

  match damage {
    :bounds(low, high) => {
      most = 1 + high % group.options.size
      group = Group { ..group, min: low % (most + 1), max: most }
    }
    :picks(pick) => group.options[at].picks = if pick is some(id) { [id] } else { [] }
    :cent => group.options[at].price += 0.01
    :drop_option => if group.options.size > group.max { _ = group.options.remove(at) }
    :lift => {
      lifted = replace(edit group.options[at].groups, [])
      offer.groups.append(lifted)
    }
  }
}
