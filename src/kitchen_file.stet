// Reads the kitchen's TOML file. A choice is written once there and used by its key, and this
// spells it out at each use, with the prices that apply in that place. Sold-out options are spelled
// out and checked like any others, so taking a mark off never uncovers a mistake.
import json { Json }
import ./kitchen {
  Choice, Dish, Mark, Menu, Money, Part, PartId, offers_between, times_listed, times_offered,
  whole_dish,
}
import ./names { Name, Slug }
import ./services { Positive }
import ./toml_reader { Mistake }

data KitchenFile is Json { menus: Map<Slug, MenuEntry>, choices: Map<Text, ChoiceEntry> = Map() }
data MenuEntry { name: Name, dishes: List<DishEntry> }
data DishEntry { name: Name, price: DishPrice, choices: List<Text> = [] }
type DishPrice = Money where it >= 0, "can't be negative"

data ChoiceEntry {
  name: Name,
  min: Size = 1,
  max: Positive = 1,
  priced_by: Text?,       // The key of a choice above this one.
  then: List<Text> = [],  // Choices that every option leads to.
  options: List<OptionEntry>,
}

data OptionEntry {
  name: Name,
  price: Money?,
  prices: Map<Text, Money> = Map(),  // By the name of the option picked for `priced_by`.
  choices: List<Text> = [],
  sold_out: Bool = false,
}

pub data Kitchen { menus: Map<Slug, Menu>, marks: List<Mark> }

pub fn parse(source: Str) -> Kitchen {
  file = toml_reader.decode<KitchenFile>(source)
  if file.menus.is_empty() { fail mistake("menus: needs at least one menu") }
  for key, choice in file.choices {
    file.check_choice(choice) catch e { fail mistake("choices.{key}: {e.message}") }
  }

  var menus = Map<Slug, Menu>()
  for key, menu in file.menus {
    menus[key] = file.build_menu(menu) catch e { fail mistake("menus.{key}: {e.message}") }
  }

  Kitchen { menus, marks: file.marks() }
}

fn KitchenFile.marks(self) -> List<Mark> {
  var marks = List<Mark>()
  for _, choice in @choices {
    for option in choice.options {
      if option.sold_out {
        marks.push(Mark { choice: choice.name, option: option.name })
      }
    }
  }

  marks
}

fn mistake(take message: Text) -> Mistake { Mistake { message } }

// The cooks tell things apart by their names.
fn check_unique(names: [Text], plural: Str) {
  var seen = Set<Text>()
  for name in names {
    if seen.has(name) { fail mistake("two {plural} are named \"{name}\"") }
    seen.add(name)
  }
}

fn KitchenFile.choice(self, key: Str) -> read ChoiceEntry {
  @choices.get(key) else fail mistake("there's no [choices.{key}]")
}

fn KitchenFile.check_choice(self, choice: ChoiceEntry) {
  if choice.options.is_empty() { fail mistake("needs at least one option") }
  if choice.min > choice.max { fail mistake("min is {choice.min}, but max is {choice.max}") }
  if choice.min > choice.options.size {
    fail mistake("min is {choice.min}, which is more options than it has")
  }

  check_unique(choice.options.map(option => "{option.name}"), "options")
  for option in choice.options {
    for name, _ in option.prices {
      key = choice.priced_by else fail mistake("{option.name} has prices, which need priced_by")
      if not @choice(key).options.any(other => other.name == name) {
        fail mistake("{option.name} has a price for \"{name}\", which isn't an option of {key}")
      }
    }
  }
}

fn KitchenFile.build_menu(self, menu: MenuEntry) -> Menu {
  check_unique(menu.dishes.map(dish => "{dish.name}"), "dishes")
  var dishes = List<Dish>()
  for dish in menu.dishes {
    dishes.push(@build_dish(dish) catch e { fail mistake("{dish.name}: {e.message}") })
  }

  Menu { name: menu.name, dishes }
}

fn KitchenFile.build_dish(self, dish: DishEntry) -> Dish {
  var builder = DishBuilder { file: self }
  _ = builder.add_part(dish.name, dish.price, is_sold_out: false, dish.choices, above: [])
  if not can_add_up(builder.parts) { fail mistake("its prices are too large to add up") }

  built = Dish(builder.parts)
  lowest = built.lowest_price(whole_dish)
  if lowest < 0 { fail mistake("its cheapest order costs {lowest}") }
  built
}

// If this holds, no total of a dish's prices can overflow later.
fn can_add_up(parts: [Part]) -> Bool {
  var total: i128 = 0
  for part in parts { total += i128(part.price.units).abs() }
  total <= Int.max_value()
}

data DishBuilder { file: read KitchenFile, parts: List<Part> = [] }

// One pick on the way down from a dish to one of its parts.
data Step { key: Text, choice: Text, option: Text }

// The earlier parts are unchanged, and each new one only offers parts that come after it.
spec fn extends(parts: [Part], earlier: [Part]) -> Bool {
  earlier.is_prefix_of(parts)
    and every id in earlier.size..parts.size { offers_between(parts[id].choices, id, parts.size) }
}

spec fn once_if(condition: Bool) -> Int {
  if condition { 1 } else { 0 }
}

fn DishBuilder.add_part(
  edit self,
  name: Str,
  price: Money,
  is_sold_out: Bool,
  keys: [Text],
  above: [Step],
) -> PartId {
  // The new parts form a tree, whose top nothing offers yet.
  claim if succeeds {
    result == old @parts.size
      and result < @parts.size
      and extends(@parts, old @parts)
      and every each: PartId {
        times_offered(each, @parts)
          == times_offered(each, old @parts) + once_if(result < each < @parts.size)
      }
  }

  id = @parts.size
  steps = above.map(step => "{step.choice}: {step.option}")
  path: Text = if steps.is_empty() { name } else { steps.join(" > ") }
  @parts.push(Part { name, path, price, is_sold_out })

  var choices = List<Choice>()
  for key in keys {
    invariant id < @parts.size, @parts[id].choices.is_empty(), extends(@parts, old @parts)
    invariant offers_between(choices, id, @parts.size)
    invariant every each: PartId {
      times_offered(each, @parts) + times_listed(each, choices)
        == times_offered(each, old @parts) + once_if(id < each < @parts.size)
    }

    choices.push(@add_choice(key, above))
  }

  check_unique(choices.map(choice => choice.name), "choices of {name}")
  @parts[id].choices = choices
  id
}

fn DishBuilder.add_choice(edit self, key: Str, above: [Step]) -> Choice {
  // Each new part is offered once, by another new part or by the choice.
  claim if succeeds {
    extends(@parts, old @parts)
      and every option in result.options { old @parts.size <= option < @parts.size }
      and every each: PartId {
        times_offered(each, @parts) + result.options.count(option => option == each)
          == times_offered(each, old @parts) + once_if(old @parts.size <= each < @parts.size)
      }
  }

  if above.any(step => step.key == key) { fail mistake("the choice {key} leads back to itself") }
  choice = @file.choice(key)
  var options = List<PartId>()
  for option in choice.options {
    price = choice.price_of(option, above)
    step = Step { key, choice: choice.name, option: option.name }
    keys = option.choices + copy choice.then
    options.push(@add_part(option.name, price, option.sold_out, keys, above + [step]))
  }

  position = @file.choices.position(key) else panic("the choice was just found")

  // "Up to three" still makes sense on a day with two options.
  most = min(choice.max, options.size)
  Choice { name: choice.name, min: choice.min, max: most, options, position }
}

fn ChoiceEntry.price_of(self, option: OptionEntry, above: [Step]) -> Money {
  if @priced_by is some(key) {
    step = above.first_where(each => each.key == key)
      else fail mistake("{@name} is priced by {key}, so put it in the `then` of [choices.{key}]")
    if option.prices.get(step.option) is some(price) { return price }
    if option.price is none and not option.prices.is_empty() {
      fail mistake("{option.name} has no price for \"{step.option}\"")
    }
  }

  option.price else 0
}
