import ./kitchen { Money }
import ./model { Damage, Small, as_written, damage_at, kitchen_sales, meal, service_sales }

fn passes_after(change: fn(edit Offer)) -> Bool {
  var item = as_written(meal())
  change(edit item)
  passes(meal(), item)
}

test "a dish passes as it's written" {
  expect passes_after(_ => {})
}

test "a cent too much or too little, three levels down, is caught" {
  error = Money.units(each(-1, 1))
  expect not passes_after(item => {
    item.groups[0].options[0].groups[0].options[1].groups[0].options[1].price += error
  })
}

test "a price may move between an item and all the options of a required group" {
  expect passes_after(item => {
    item.price += 1
    for edit option in item.groups[0].options { option.price -= 1 }
  })
}

test "a required choice can't be made optional or dropped" {
  expect not passes_after(item => item.groups[0].min = 0)
  expect not passes_after(item => item.groups[0].options[0].groups.clear())
}

test "a choice can't be answered twice" {
  expect not passes_after(item => item.groups[0].max = 2)
  expect not passes_after(item => item.groups.push(item.groups[0]))
}

test "a size can't be ordered without its fries" {
  expect not passes_after(item => {
    size = item.groups[0].options[0].groups.remove(0)
    item.groups.push(size)
  })
}

test "a sold-out option can't be offered at any level, or come with an item" {
  dish = model.with_sold_out(meal(), [each(1..meal().parts.size)])
  expect not passes(dish, as_written(dish))

  with_salad = Offer { price: 9.20, picks: [0, 2] }
  expect passes(dish, with_salad) == not dish.parts[2].is_sold_out
}

test "an item has to order the dish, and nothing that the kitchen doesn't know" {
  expect not passes(meal(), Offer {})
  expect not passes_after(item => item.picks.push(99))
}

test "the audit agrees with trying every order" (
  first: (Small, List<Small>, Damage),
  second: (Small, List<Small>, Damage)?,
) {
  var dish = meal()
  model.add_choice(edit dish, 0, "Extras", 2, 3, "A B C D")
  var item = as_written(dish)
  damage_at(edit item, [first.0] + first.1, first.2)
  if second is some((start, rest, damage)) { damage_at(edit item, [start] + rest, damage) }

  valid = kitchen_sales(dish)
  expect passes(dish, item) == service_sales([item]).all(sale => valid.has(sale))
}

test "discounts pass just if no order costs less than 0.00" (seed: u64) {
  dish = model.discounted_dish(seed)
  expect passes(dish, as_written(dish)) == kitchen_sales(dish).all(sale => sale.1 >= 0)
}

test "the largest prices that a kitchen's file may have don't overflow a score" {
  (least, most) = each((0, 1), (1, 2), (2, 3), (4, 4))
  var dish = model.plain_dish()
  model.add_choice(edit dish, 0, "Extras", least, most, "A B C D")
  model.change_part(edit dish, 1, part => part.price = Money.units(Int.max_value() - 1000))
  expect passes(dish, as_written(dish))
}
