import ./kitchen { whole_dish }
import ./model { meal, plain_dish }

test "a dish that's left out takes no name from the others" {
  var crowded = meal()
  name = each("Meal", "Meal #2")
  model.change_part(edit crowded, whole_dish, part => part.name = name)
  menu = Menu { name: "Lunch", dishes: [crowded, plain_dish(), meal(), plain_dish()] }
  limits = Limits { max_depth: 0, max_options: 1, max_items_per_dish: 1 }
  expect fit_menu("lunch", menu, "dashly", limits).outcomes.map(outcome => names_of(outcome))
    == [[], ["Meal"], [], ["Meal #2"]]
}
