import glue
import ./helpers { fit_lunch }
import ./model { add_choice, meal, plain_dish }
import ./services { Limits }

fn written(dish: Dish, max_depth: Size = 1) -> Documents {
  limits = Limits { max_depth, max_options: 9, max_items_per_dish: 1 }
  write(fit_lunch([dish], limits))
}

fn rows_for(dish: Dish) -> List<List<Text>> { csv.rows(written(dish).cooks_table, ',') }

fn with_sides(options: Str) -> Dish {
  var dish = plain_dish()
  add_choice(edit dish, 0, "Side", 1, 1, options)
  dish
}

test "the menu is escaped, and has the table's ids" {
  dish = with_sides(`<Pâté&"Toast">`)
  rows = rows_for(dish)
  lines = written(dish).xml.lines().map(line => "{line.trim()}")
  expect lines[1] == `<menu id="lunch" name="Lunch" service="dashly">`
  expect lines[2] == "<item id=\"{rows[1][0]}\" name=\"Meal\" price=\"9.00\">"
  expect lines[3].ends_with(`name="Side" min="1" max="1">`)
  name = "&lt;Pâté&amp;&quot;Toast&quot;&gt;"
  expect lines[4] == "<option id=\"{rows[2][0]}\" name=\"{name}\" price=\"0.10\" />"
}

test "a combined option's row has each of the kitchen's choices" {
  expect rows_for(meal())[7][1..] == [
    "Meal",
    "Side",
    "Fries (Size: Large (Sauce: Aioli))",
    "1.30",
    "Meal",
    "Side: Fries; Side: Fries > Size: Large; Side: Fries > Size: Large > Sauce: Aioli",
  ]
}

test "an id stays with its food when the menu changes" {
  before = rows_for(with_sides("Fries Salad"))
  after = rows_for(with_sides("Rice Fries"))
  expect after[3][0] == before[2][0]
  expect not before.any(row => row[0] == after[2][0])
}

test "a change of price keeps every id" {
  var dearer = meal()
  model.change_part(edit dearer, each(0..dearer.parts.size), part => part.price += 0.01)
  expect rows_for(dearer) != rows_for(meal())
  expect rows_for(dearer).map(row => row[0]) == rows_for(meal()).map(row => row[0])
}

test "a name that passes to another food doesn't take the id with it" {
  var sized = with_sides("Fries Salad")
  add_choice(edit sized, 1, "Size", 1, 1, "Small Large")
  var renamed = with_sides("Fries Salad")
  model.change_part(edit renamed, 1, part => part.name = "Fries (Size: Small)")

  (before, after) = (rows_for(sized), rows_for(renamed))
  expect after[2][1..4] == before[2][1..4]
  expect after[2][0] != before[2][0]
}

test "a group that keeps its name doesn't take over the id of one that's renamed" {
  var dish = with_sides("Fries")
  add_choice(edit dish, 1, "Sauce", 1, 1, "Aioli BBQ")
  add_choice(edit dish, 0, "Fries / Sauce", 1, 1, "Mayo")
  xml = written(dish).xml
  expect xml.contains(`name="Side: Fries / Sauce"`)
  expect xml.contains(`-2" name="Fries / Sauce"`)
}

test "things that look alike still get their own ids" {
  var ids = Set<Text>()
  first = new_id(edit ids, "group", ["Sauce"])
  expect new_id(edit ids, "group", ["Sauce"]) == "{first}-2"
}

test "a spreadsheet reads a discount as a number, and doesn't run a name" {
  var dish = with_sides("=1+1")
  model.change_part(edit dish, 1, part => part.price = -0.05)
  expect rows_for(dish)[2][3..5] == ["'=1+1", "-0.05"]
}

fn chain_of(levels: Size) -> Dish {
  var dish = plain_dish()
  for owner in 0..levels { add_choice(edit dish, owner, "C", 1, 1, "o") }
  dish
}

test "a very deep menu is written, and one too deep for ElementTree fails without a panic" {
  expect written(chain_of(300), max_depth: 300).xml.count("</group>") == 300
  expect written(chain_of(600), max_depth: 600) fails glue.LibraryError { .. }
}
