// Menus as the kitchen sees them, and the orders that it accepts.

pub type Money = Decimal(2)

// A position in a dish's `parts`. A kitchen order is a list of these, called its picks. The parts
// are numbered depth first, which is the order that a ticket gives them in.
pub type PartId = Size

// The part that stands for the dish itself. Every order has it.
pub const whole_dish: PartId = 0

// The dish itself, or one option of one choice. A choice that's used in two places, such as the
// sauce for small fries and the sauce for large ones, has separate parts in each.
pub data Part {
  name: Text,
  path: Text,  // What the cooks read, such as "Side: Fries > Size: Large".
  price: Money,
  is_sold_out: Bool = false,
  choices: List<Choice> = [],  // These are asked only if this part is picked.
}

// The customer picks from `min` to `max` different options. `position` is where the choice is among
// those in the kitchen's file, so it's the same at each use.
pub data Choice { name: Text, min: Size, max: Size, options: List<PartId>, position: Size = 0 }
  where min <= max, 1 <= max <= options.size

pub type Dish { pub readonly parts: List<Part> } where parts.size > 0
  claim is_tree(@parts)

pub data Menu { name: Text, dishes: List<Dish> }

// An option that the kitchen has marked as sold out, whether or not any dish uses its choice.
pub data Mark { choice: Text, option: Text }

pub fn Dish.new(take parts: List<Part>) -> Dish {
  proved require is_tree(parts)

  Dish { parts }
}

pub fn Dish.name(self) -> Str { @parts[whole_dish].name }

// The least that a part can cost, with all that's picked below it. Sold-out options count too.
pub fn Dish.lowest_price(self, id: PartId) -> Money {
  var total = @parts[id].price
  for choice in @parts[id].choices {
    // The cheapest answer has the `min` cheapest options, and then any discounts, up to `max`.
    prices = choice.options.map(option => @lowest_price(option)).sorted()
    for at, price in prices[..choice.max] {
      if at < choice.min or price < 0 { total += price }
    }
  }

  total
}

// Each part but the dish itself is offered exactly once, and by an earlier part.
pub spec fn is_tree(parts: [Part]) -> Bool {
  every id, part in parts { offers_between(part.choices, id, parts.size) }
    and every id in 1..parts.size { times_offered(id, parts) == 1 }
}

pub spec fn offers_between(choices: [Choice], low: Int, high: Int) -> Bool {
  every choice in choices {
    every option in choice.options { low < option < high }
  }
}

pub spec fn times_offered(id: Int, parts: [Part]) -> Int {
  parts.sum(part => times_listed(id, part.choices))
}

pub spec fn times_listed(id: Int, choices: [Choice]) -> Int {
  choices.sum(choice => choice.options.count(option => option == id))
}

pub spec fn times_picked(part: Int, picks: [PartId]) -> Int { picks.count(pick => pick == part) }

pub spec fn options_picked(choice: Choice, picks: [PartId]) -> Int {
  picks.count(pick => choice.options.has(pick))
}

pub spec fn sold_out_picks(dish: Dish, picks: [PartId]) -> Int {
  picks.count(pick => dish.parts.get(pick) is some(part) and part.is_sold_out)
}

// A valid order has the dish, no part twice, and none that's sold out. It answers every choice of
// the parts that it has, and no choice of the others.
pub spec fn is_valid_order(dish: Dish, picks: [PartId]) -> Bool {
  times_picked(whole_dish, picks) == 1
    and picks.count(pick => pick >= dish.parts.size) == 0
    and sold_out_picks(dish, picks) == 0
    and every id in 0..dish.parts.size { is_part_valid(id, dish.parts[id].choices, picks) }
}

pub spec fn is_part_valid(id: Int, choices: [Choice], picks: [PartId]) -> Bool {
  times_picked(id, picks) <= 1 and every choice in choices {
    if times_picked(id, picks) == 1 {
      choice.min <= options_picked(choice, picks) <= choice.max
    } else {
      options_picked(choice, picks) == 0
    }
  }
}

// Nothing is ordered without the part that offers it, such as a size without its fries. That part
// is an earlier one, so every pick leads back to the dish.
pub proof fn no_pick_is_stray(dish: Dish, picks: [PartId], pick: PartId) {
  require is_valid_order(dish, picks), picks.has(pick), pick != whole_dish
  claim any owner in 0..pick {
    times_picked(owner, picks) == 1 and times_listed(pick, dish.parts[owner].choices) > 0
  }

  // Some choice offers the pick, and a choice is only answered if its part is picked.
  prove times_offered(pick, dish.parts) == 1

  if dish.parts.find_where(part => times_listed(pick, part.choices) > 0) is some(owner) {
    choices = dish.parts[owner].choices
    if choices.first_where(choice => choice.options.count(option => option == pick) > 0)
        is some(choice) {
      prove choice.options.has(pick)
      prove options_picked(choice, picks) > 0
    }
  }
}

pub spec fn cents_due(dish: Dish, picks: [PartId]) -> Int {
  picks.sum(pick => if 0 <= pick < dish.parts.size { dish.parts[pick].price.units } else { 0 })
}
