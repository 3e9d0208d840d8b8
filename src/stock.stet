// What's left of a dish once some of its options are sold out.
//
// The dish keeps all of its parts, so the audit and the census judge the items by the kitchen's own
// choices and prices, and rely on nothing here.
import ./kitchen { Choice, Dish, PartId }

// A choice's `min` is never lowered, so a part is lost along with a choice that it requires.
pub fn can_order(dish: Dish, id: PartId) -> Bool {
  part = dish.parts[id]
  not part.is_sold_out and part.choices.all(choice => options_left(dish, choice).size >= choice.min)
}

pub fn options_left(dish: Dish, choice: Choice) -> List<PartId> {
  choice.options.filter(option => can_order(dish, option))
}

// The choices to ask of a part that can be ordered. One with no options left isn't asked.
pub fn choices_left(dish: Dish, id: PartId) -> List<Choice> {
  var choices = List<Choice>()
  for choice in dish.parts[id].choices {
    options = options_left(dish, choice)
    if options.is_empty() and choice.min == 0 { continue }
    choices.push(Choice { ..choice, max: min(choice.max, options.size), options })
  }

  choices
}
