// What's left of a dish once some of its options are sold out.
//
// The dish keeps all of its parts, so the audit and the census judge the items by the kitchen's own
// choices and prices, and rely on nothing here.
import ./kitchen { Choice, Dish, PartId }
import ./orders { Picks }

pub spec fn has_orders(dish: Dish, id: PartId) -> Bool { orders.of_part(dish, id).size > 0 }

pub spec fn with_orders(dish: Dish, choice: Choice) -> [PartId] {
  choice.options.filter(option => has_orders(dish, option))
}

// A choice's `min` is never lowered, so a part is lost along with a choice that it requires.
pub fn can_order(dish: Dish, id: PartId) -> Bool {
  claim result == has_orders(dish, id)

  part = dish.parts[id]
  proof orders_need_options(dish, id)
  not part.is_sold_out and part.choices.all(choice => options_left(dish, choice).size >= choice.min)
}

pub fn options_left(dish: Dish, choice: Choice) -> List<PartId> {
  claim result == with_orders(dish, choice)

  choice.options.filter(option => can_order(dish, option))
}

// The choices to ask of a part that can be ordered. One with no options left isn't asked.
pub fn choices_left(dish: Dish, id: PartId) -> List<Choice> {
  claim every asked in result {
    any choice in dish.parts[id].choices { asked.options == with_orders(dish, choice) }
  }

  var choices = List<Choice>()
  for choice in dish.parts[id].choices {
    options = options_left(dish, choice)
    if options.is_empty() and choice.min == 0 { continue }
    choices.push(Choice { ..choice, max: min(choice.max, options.size), options })
  }

  choices
}

proof fn orders_need_options(dish: Dish, id: PartId) {
  require id < dish.parts.size
  claim has_orders(dish, id)
    == (not dish.parts[id].is_sold_out
      and every choice in dish.parts[id].choices { with_orders(dish, choice).size >= choice.min })

  choices = dish.parts[id].choices
  lists = orders.of_each_choice(dish, id, choices)
  each_list_is_needed(Picks { parts: [id] }, lists)
  prove every at, choice in choices {
    (lists[at].size > 0) == (with_orders(dish, choice).size >= choice.min)
  } by {
    orders.no_option_is_skipped(dish, id, choice.options)
    answers_need_options(orders.of_each_option(dish, id, choice.options), choice.min, choice.max)
  }
}

proof fn each_list_is_needed(base: Picks, lists: [List<Picks>]) {
  claim (orders.one_of_each(base, lists).size > 0) == every list in lists { list.size > 0 }

  if lists.last() is some(last) { each_list_is_needed(base, lists[..lists.size - 1]) }
}

proof fn answers_need_options(options: [List<Picks>], least: Int, most: Int) {
  require least >= 0
  decreases max(most - least + 1, 0)
  claim (orders.answers(options, least, most).size > 0)
    == (least <= most and least <= options.count(list => list.size > 0))

  if least <= most {
    answers_need_options(options, least, most - 1)
    choosing_needs_options(options, most)
  }
}

proof fn choosing_needs_options(options: [List<Picks>], count: Int) {
  require count >= 0
  claim (orders.choosing(options, count).size > 0)
    == (count <= options.count(list => list.size > 0))

  if count > 0 and options.last() is some(last) {
    earlier = options[..options.size - 1]
    choosing_needs_options(earlier, count)
    choosing_needs_options(earlier, count - 1)
  }
}
