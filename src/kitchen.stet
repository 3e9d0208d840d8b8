// Menus as the kitchen sees them, and the orders that it accepts.

pub type Money = Decimal(2)

// A position in a dish's `parts`. A kitchen order is a list of these, called its picks.
pub type PartId = Size

// The part that stands for the dish itself. Every order has it.
pub const whole_dish: PartId = 0

// The dish itself, or one option of one choice. A choice that's used in two places, such as the
// sauce for small fries and the sauce for large ones, has separate parts in each.
pub data Part {
  name: Text,
  path: Text,  // What the cooks read, such as "Side: Fries > Size: Large".
  price: Money,
  choices: List<Choice> = [],  // These are asked only if this part is picked.
}

// The customer picks from `min` to `max` different options.
pub data Choice { name: Text, min: Size, max: Size, options: List<PartId> }
  where min <= max, 1 <= max <= options.size

pub data Dish { parts: List<Part> } where parts.size > 0
pub data Menu { name: Text, dishes: List<Dish> }

pub fn Dish.name(self) -> Str { @parts[whole_dish].name }

pub spec fn times_picked(part: Int, picks: [PartId]) -> Int { picks.count(pick => pick == part) }

pub spec fn options_picked(choice: Choice, picks: [PartId]) -> Int {
  picks.count(pick => choice.options.has(pick))
}

// A valid order has the dish, and no part twice. It answers every choice of the parts that it has,
// and no choice of the others.
pub spec fn is_valid_order(dish: Dish, picks: [PartId]) -> Bool {
  times_picked(whole_dish, picks) == 1
    and picks.count(pick => pick >= dish.parts.size) == 0
    and every id in 0..dish.parts.size { is_part_valid(id, dish.parts[id].choices, picks) }
}

pub spec fn is_part_valid(id: Int, choices: [Choice], picks: [PartId]) -> Bool {
  times_picked(id, picks) <= 1 and every choice in choices {
    if times_picked(id, picks) == 1 {
      choice.min <= options_picked(choice, picks) <= choice.max
    } else {
      options_picked(choice, picks) == 0
    }
  }
}

pub spec fn cents_due(dish: Dish, picks: [PartId]) -> Int {
  picks.sum(pick => if 0 <= pick < dish.parts.size { dish.parts[pick].price.units } else { 0 })
}
