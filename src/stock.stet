// What's left of a dish once some of its options are sold out.
//
// The dish keeps all of its parts, so the audit and the census judge the items by the kitchen's own
// choices and prices, and rely on nothing here.
import ./enumeration { Picks }
import ./kitchen { Choice, Dish, Menu, PartId }
import ./names { Slug }

pub spec fn has_orders(dish: Dish, id: PartId) -> Bool { enumeration.of_part(dish, id).size > 0 }

pub spec fn with_orders(dish: Dish, choice: Choice) -> [PartId] {
  choice.options.filter(option => has_orders(dish, option))
}

// A choice's `min` is never lowered, so a part is lost along with a choice that it requires.
pub fn can_order(dish: Dish, id: PartId) -> Bool {
  claim result == has_orders(dish, id)

  part = dish.parts[id]
  proof orders_need_options(dish, id)
  not part.is_sold_out and part.choices.all(choice => options_left(dish, choice).size >= choice.min)
}

pub fn options_left(dish: Dish, choice: Choice) -> List<PartId> {
  claim result == with_orders(dish, choice)

  choice.options.filter(option => can_order(dish, option))
}

// The choices to ask of a part that can be ordered. One with no options left isn't asked.
pub fn choices_left(dish: Dish, id: PartId) -> List<Choice> {
  claim every asked in result {
    any choice in dish.parts[id].choices { asked.options == with_orders(dish, choice) }
  }

  var choices = List<Choice>()
  for choice in dish.parts[id].choices {
    options = options_left(dish, choice)
    if options.is_empty() and choice.min == 0 { continue }
    choices.push(Choice { ..choice, max: min(choice.max, options.size), options })
  }

  choices
}

// A choice that has run short: it has fewer options left than its `min`.
pub data Shortage { choice: Text, min: Size, left: Size }

pub fn shortage(dish: Dish, choice: Choice) -> Shortage? {
  claim (result is none) == (with_orders(dish, choice).size >= choice.min)

  left = options_left(dish, choice).size
  if left >= choice.min { return none }
  Shortage { choice: choice.name, min: choice.min, left }
}

// An option that isn't marked, but is off because a choice that it asks has run short. `position`
// is that of its choice in the kitchen's file, and then its own in that choice.
pub data Loss { position: (Size, Size), choice: Text, option: Text, shortage: Shortage }

// Each of the choice's options can be ordered, is marked, or is among the losses.
spec fn accounts_for(losses: [Loss], dish: Dish, choice: Choice) -> Bool {
  every id in choice.options {
    dish.parts.get(id) is some(part)
      and (has_orders(dish, id)
        or part.is_sold_out
        or any loss in losses { loss.choice == choice.name and loss.option == part.name })
  }
}

spec fn accounts_for_dish(losses: [Loss], dish: Dish) -> Bool {
  every part in dish.parts {
    every choice in part.choices { accounts_for(losses, dish, choice) }
  }
}

// They're in the file's order, once however many dishes have them.
pub fn losses(menus: Map<Slug, Menu>) -> List<Loss> {
  claim every _, menu in menus {
    every dish in menu.dishes { accounts_for_dish(result, dish) }
  }

  var found = List<Loss>()
  for _, menu in menus {
    invariant every key, done in menus {
      _rest.has(key) or every dish in done.dishes { accounts_for_dish(found, dish) }
    }

    lost = menu.dishes.flat_map(dish => losses_of(dish))
    prove every dish in menu.dishes { accounts_for_dish(lost, dish) }
    found.append(lost)
  }

  once_each(found)
}

fn once_each(losses: [Loss]) -> List<Loss> {
  claim every loss in losses { result.has(loss) }

  Set.of(losses).keys().sorted_by(loss => loss.position)
}

fn losses_of(dish: Dish) -> List<Loss> {
  claim accounts_for_dish(result, dish)

  dish.parts.flat_map(part => part.choices.flat_map(choice => losses_from(dish, choice)))
}

fn losses_from(dish: Dish, choice: Choice) -> List<Loss> {
  claim accounts_for(result, dish, choice)

  var found = List<Loss>()
  for at, id in choice.options {
    option = dish.parts[id]
    proof orders_need_options(dish, id)
    if option.is_sold_out { continue }
    [first, ..] = option.choices.filter_map(asked => shortage(dish, asked)) else continue
    position = (choice.position, Size(at))
    found.push(Loss { position, choice: choice.name, option: option.name, shortage: first })
  }

  found
}

proof fn orders_need_options(dish: Dish, id: PartId) {
  require id < dish.parts.size
  claim has_orders(dish, id)
    == (not dish.parts[id].is_sold_out
      and every choice in dish.parts[id].choices { with_orders(dish, choice).size >= choice.min })

  choices = dish.parts[id].choices
  lists = enumeration.of_each_choice(dish, id, choices)
  each_list_is_needed(Picks { parts: [id] }, lists)
  prove every at, choice in choices {
    (lists[at].size > 0) == (with_orders(dish, choice).size >= choice.min)
  } by {
    enumeration.no_option_is_skipped(dish, id, choice.options)
    answers_need_options(
      enumeration.of_each_option(dish, id, choice.options),
      choice.min,
      choice.max,
    )
  }
}

proof fn each_list_is_needed(base: Picks, lists: [List<Picks>]) {
  claim (enumeration.one_of_each(base, lists).size > 0) == every list in lists { list.size > 0 }

  if lists.last() is some(last) { each_list_is_needed(base, lists[..lists.size - 1]) }
}

proof fn answers_need_options(options: [List<Picks>], least: Int, most: Int) {
  require least >= 0
  decreases max(most - least + 1, 0)
  claim (enumeration.answers(options, least, most).size > 0)
    == (least <= most and least <= options.count(list => list.size > 0))

  if least <= most {
    answers_need_options(options, least, most - 1)
    choosing_needs_options(options, most)
  }
}

proof fn choosing_needs_options(options: [List<Picks>], count: Int) {
  require count >= 0
  claim (enumeration.choosing(options, count).size > 0)
    == (count <= options.count(list => list.size > 0))

  if count > 0 and options.last() is some(last) {
    earlier = options[..options.size - 1]
    choosing_needs_options(earlier, count)
    choosing_needs_options(earlier, count - 1)
  }
}
