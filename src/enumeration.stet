// Lists every order, one by one, for claims to talk about. None of this runs.
import ./kitchen { Choice, Dish, PartId, whole_dish }
import ./offers { Group, Offer }

// The parts that one order picks.
pub spec data Picks { parts: List<PartId> }

pub spec fn from_kitchen(dish: Dish) -> [Picks] { of_part(dish, whole_dish) }

// Has an entry for each way to order, so an order that can be placed in two ways is there twice.
pub spec fn from_service(items: [Offer]) -> [Picks] { items.flat_map(item => of_offer(item)) }

pub spec fn of_part(dish: Dish, id: PartId) -> [Picks] {
  decreases (max(dish.parts.size - id, 0), 2, 0)

  part = dish.parts.get(id) else return []
  if part.is_sold_out { return [] }
  one_of_each(Picks { parts: [id] }, of_each_choice(dish, id, part.choices))
}

pub spec fn of_each_choice(dish: Dish, owner: PartId, choices: [Choice]) -> [List<Picks>] {
  decreases (max(dish.parts.size - owner, 0), 1, choices.size)
  claim result.size == choices.size
  claim every at, choice in choices {
    result[at] == answers(of_each_option(dish, owner, choice.options), choice.min, choice.max)
  }

  last = choices.last() else return []
  of_each_choice(dish, owner, choices[..choices.size - 1])
    + [answers(of_each_option(dish, owner, last.options), last.min, last.max)]
}

pub spec fn of_each_option(dish: Dish, owner: PartId, options: [PartId]) -> [List<Picks>] {
  decreases (max(dish.parts.size - owner, 0), 0, options.size)

  last = options.last() else return []

  // This test is always true of a tree. It shows that the recursion ends.
  below = if owner < last < dish.parts.size { of_part(dish, last) } else { [] }
  of_each_option(dish, owner, options[..options.size - 1]) + [below]
}

pub proof fn no_option_is_skipped(dish: Dish, owner: PartId, options: [PartId]) {
  require every id in options { owner < id < dish.parts.size }
  claim of_each_option(dish, owner, options) == options.map(id => of_part(dish, id))

  if options.size > 0 {
    no_option_is_skipped(dish, owner, options[..options.size - 1])
  }
}

pub spec fn of_offer(offer: Offer) -> [Picks] {
  one_of_each(Picks { parts: offer.picks }, offer.groups.map(group => of_group(group)))
}

pub spec fn of_group(group: Group) -> [Picks] {
  answers(group.options.map(option => of_offer(option)), group.min, group.max)
}

// The ways to add an order from each of the lists to `base`.
pub spec fn one_of_each(base: Picks, lists: [List<Picks>]) -> [Picks] {
  last = lists.last() else return [base]
  paired(one_of_each(base, lists[..lists.size - 1]), last)
}

// The ways to choose from `least` to `most` options, given the orders of each.
pub spec fn answers(options: [List<Picks>], least: Int, most: Int) -> [Picks] {
  decreases max(most - least + 1, 0)

  if most < least { return [] }
  answers(options, least, most - 1) + choosing(options, most)
}

pub spec fn choosing(options: [List<Picks>], count: Int) -> [Picks] {
  if count == 0 { return [Picks { parts: [] }] }
  last = options.last() else return []
  earlier = options[..options.size - 1]
  choosing(earlier, count) + paired(choosing(earlier, count - 1), last)
}

pub spec fn paired(firsts: [Picks], seconds: [Picks]) -> [Picks] {
  firsts.flat_map(first => seconds.map(second => Picks { parts: first.parts + second.parts }))
}
