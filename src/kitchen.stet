// Menus and dishes as the kitchen sees them.

pub type Money = Decimal(2)

// A position in a dish's `parts`. A kitchen order is a list of these, called its picks.
pub type PartId = Size

// The part that stands for the dish itself. Every order has it.
pub const whole_dish: PartId = 0

// The dish itself, or one option of one choice. A choice that's used in two places, such as the
// sauce for small fries and the sauce for large ones, has separate parts in each.
pub data Part {
  name: Text,
  path: Text,  // What the cooks read, such as "Side: Fries > Size: Large".
  price: Money,
  choices: List<Choice> = [],  // These are asked only if this part is picked.
}

// The customer picks from `min` to `max` different options.
pub data Choice { name: Text, min: Size, max: Size, options: List<PartId> }
  where min <= max, 1 <= max <= options.size

pub data Dish { parts: List<Part> } where parts.size > 0
pub data Menu { name: Text, dishes: List<Dish> }

pub fn Dish.name(self) -> Str { @parts[whole_dish].name }
