// Finds what's to blame for a dish that's left out. The module report puts it in words.
import ./kitchen { Choice, Dish, PartId, whole_dish }
import ./layouts { Count, Layout }
import ./services { Limits }
import ./stock { Shortage }

pub type Reason =
  | sold_out(List<ShortPart>)
  | too_many_items(count: Count, limit: Int, List<Splitter>)

// The dish or one of its options, and a choice of it that has run short.
pub data ShortPart { name: Text, shortage: Shortage }

// One of the dish's own choices, which multiplies its items by `ways`.
pub data Splitter { choice: Text, ways: Count, excesses: List<Excess> }

// How a choice breaks one of the service's limits. A chain is of choices, each below the last.
pub type Excess =
  | no_options_allowed
  | too_deep(chain: List<Text>, limit: Int)
  | too_long(choice: Text, options: Size, limit: Int)

pub fn for_shortage(dish: Dish) -> Reason {
  var short = List<ShortPart>()
  add_short_parts(dish, whole_dish, edit short)
  :sold_out(short)
}

// Follows the required choices that have run short, down to the marks that are to blame.
fn add_short_parts(dish: Dish, id: PartId, edit short: List<ShortPart>) {
  part = dish.parts[id]
  if part.is_sold_out { return }
  for choice in part.choices {
    shortage = stock.shortage(dish, choice) else continue
    _ = short.push_unique(ShortPart { name: part.name, shortage })
    for option in choice.options { add_short_parts(dish, option, edit short) }
  }
}

// The layout is the dish's plan, which has too many items.
pub fn for_layout(dish: Dish, layout: Layout, limits: Limits) -> Reason {
  var splitters = List<Splitter>()
  for at, choice in stock.choices_left(dish, whole_dish) {
    ways = layout.choices()[at].count
    if ways > 1 {
      excesses = excesses_of(dish, choice, limits)
      splitters.push(Splitter { choice: choice.name, ways, excesses })
    }
  }

  :too_many_items(layout.count, limits.max_items_per_dish, splitters)
}

// What's sold out isn't counted.
fn excesses_of(dish: Dish, choice: Choice, limits: Limits) -> List<Excess> {
  if limits.max_depth == 0 { return [:no_options_allowed] }

  var excesses = List<Excess>()
  chain = deepest_chain(dish, choice)
  if chain.size > limits.max_depth { excesses.push(:too_deep(chain, limits.max_depth)) }
  add_long_choices(dish, choice, limits.max_options, edit excesses)
  excesses
}

fn deepest_chain(dish: Dish, choice: Choice) -> List<Text> {
  var deepest = List<Text>()
  for option in choice.options {
    for below in stock.choices_left(dish, option) {
      chain = deepest_chain(dish, below)
      if chain.size > deepest.size { deepest = chain }
    }
  }

  [choice.name] + deepest
}

fn add_long_choices(dish: Dish, choice: Choice, limit: Int, edit excesses: List<Excess>) {
  if choice.options.size > limit {
    _ = excesses.push_unique(:too_long(choice.name, choice.options.size, limit))
  }

  for option in choice.options {
    for below in stock.choices_left(dish, option) {
      add_long_choices(dish, below, limit, edit excesses)
    }
  }
}
