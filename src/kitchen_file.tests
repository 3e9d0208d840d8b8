import ./helpers { mistake_in }
import ./model

const example_bytes: [u8] = embed "../example/kitchen.toml"

fn example() -> Text { example_bytes.utf8_lossy() }

fn burger_meal(source: Str) -> Dish {
  menus = parse(source).menus
  (menus.get("burgers") else panic("the example has this menu")).dishes[0]
}

// Returns what's wrong with the example after one edit.
fn mistake_after(original: Str, edited: Str) -> Text {
  mistake_in(example().replace(original, edited), parse)
}

test "a choice is spelled out at each use, and the size sets the sauce's price" {
  dish = burger_meal(example())
  expect dish.parts.map(part => "{part.price} {part.path}") == [
    "9.50 Burger meal",
    "0.00 Side: Fries",
    "0.00 Side: Fries > Size: Small",
    "0.00 Side: Fries > Size: Small > Sauce: Ketchup",
    "0.40 Side: Fries > Size: Small > Sauce: Aioli",
    "1.20 Side: Fries > Size: Large",
    "0.00 Side: Fries > Size: Large > Sauce: Ketchup",
    "0.65 Side: Fries > Size: Large > Sauce: Aioli",
    "0.75 Side: Salad",
    "1.50 Extras: Bacon",
    "1.00 Extras: Egg",
  ]
  expect dish.parts[0].choices == [
    Choice { name: "Side", min: 1, max: 1, options: [1, 8] },
    Choice { name: "Extras", min: 0, max: 2, options: [9, 10], position: 3 },
  ]
}

test "price covers the sizes that prices leaves out" {
  dish = burger_meal(example().replace(`prices = { Small = 0.40,`, `price = 0.10, prices = {`))
  expect dish.parts[4].price == 0.10 and dish.parts[7].price == 0.65
}

test "max may be more than the number of options" {
  expect burger_meal(example().replace("max = 2", "max = 9")) == burger_meal(example())
}

test "a price is never guessed" {
  expect mistake_after("Small = 0.40,", "")
    == `menus.burgers: Burger meal: Aioli has no price for "Small"`
  expect mistake_after("Small = 0.40", "Smal = 0.40")
    == `choices.sauce: Aioli has a price for "Smal", which isn't an option of size`
  expect mistake_after(`priced_by = "size"`, "")
    == "choices.sauce: Aioli has prices, which need priced_by"
  expect mistake_after(`["extras"]`, `["size", "sauce"]`)
    == "menus.burgers: Burger: Sauce is priced by size, so put it in the `then` of [choices.size]"
  expect mistake_after("price = 0.75", "prise = 0.75")
    == "choices.side.options[1].prise: isn't allowed here. Did you mean price?"
  expect mistake_after(", price = 8.25", "") == "menus.chicken.dishes[0].price: is needed"
}

test "prices out of range are refused" {
  expect mistake_after("8.25", "-8.25") == "menus.chicken.dishes[0].price: can't be negative"
  expect mistake_after("9.50", "92233720368547758.07")
    == "menus.burgers: Burger meal: its prices are too large to add up"
}

test "a choice that nobody could make is refused" {
  expect mistake_after("min = 0\nmax = 2", "min = 2") == "choices.extras: min is 2, but max is 1"
  expect mistake_after("min = 0\nmax = 2", "min = 3\nmax = 3")
    == "choices.extras: min is 3, which is more options than it has"
  expect mistake_after(`{ name = "Small" }, { name = "Large", price = 1.20 }`, "")
    == "choices.size: needs at least one option"
  expect mistake_after(`["sauce"]`, `["side"]`)
    == "menus.burgers: Burger meal: the choice side leads back to itself"
  expect mistake_after(`["sauce"]`, `["dip"]`)
    == "menus.burgers: Burger meal: there's no [choices.dip]"
}

test "names that the cooks couldn't tell apart are refused" {
  expect mistake_after("Egg", "Bacon") == `choices.extras: two options are named "Bacon"`
  expect mistake_after("Burger meal", "Burger") == `menus.burgers: two dishes are named "Burger"`
  expect mistake_after("Extras", "Side")
    == `menus.burgers: Burger meal: two choices of Burger meal are named "Side"`
}

test "a name that XML can't hold is refused" {
  expect mistake_after("Egg", `E\u0000gg`)
    == "choices.extras.options[1].name: has to be one line, with no control characters"
}

test "a name with Unicode's line or paragraph separator is refused" {
  expect mistake_after("Egg", each(`Fried\u2028egg`, `Fried\u2029egg`))
    == "choices.extras.options[1].name: has to be one line, with no control characters"
}

fn marked(source: Str, options: [Str]) -> Text {
  var edited = "{source}"
  for option in options {
    edited = edited.replace("name = \"{option}\"", "sold_out = true, name = \"{option}\"")
  }

  edited
}

test "a mark is on each use of its option, and changes nothing else" {
  dish = burger_meal(marked(example(), ["Small", "Aioli"]))
  expect dish == model.with_sold_out(burger_meal(example()), [2, 4, 7])
}

test "marks go by choice, in the file's order, even if no dish uses it" {
  unused = `choices.a = { name = "Extras", options = [{ name = "Egg" }] }`
  expect parse(marked("{unused}\n{example()}", ["Egg", "Bacon", "Small", "Salad"])).marks
      .map(mark => "{mark.choice}/{mark.option}")
    == ["Extras/Egg", "Side/Salad", "Size/Small", "Extras/Bacon", "Extras/Egg"]
}

test "sold_out is true or false" {
  value = each(`"yes"`, `"true"`, "1", "0", "1.0", "[]", "[true]", "\{}")
  expect mistake_after("price = 0.75", "sold_out = {value}")
    == "choices.side.options[1].sold_out: must be true or false"
}

test "only an option may be sold out" {
  mark = "sold_out = {each(true, false)}"
  expect mistake_after("price = 8.25", "price = 8.25, {mark}")
    == "menus.chicken.dishes[0].sold_out: isn't allowed here"
  expect mistake_after("max = 2", mark) == "choices.extras.sold_out: isn't allowed here"
  expect mistake_after("[menus.chicken]", "[menus.chicken]\n{mark}")
    == "menus.chicken.sold_out: isn't allowed here"
}

test "a mark hides no mistake" {
  (original, edited) = each(
    ("Small = 0.40,", ""),
    (`["sauce"]`, `["side"]`),
    (`["sauce"]`, `["dip"]`),
    ("Egg", "Bacon"),
    ("1.20", "-12.00"),
    ("0.65", "92233720368547758.07"),
  )
  source = example().replace(original, edited)
  expect mistake_in(source, parse) != "no mistake"
  expect mistake_in(marked(source, ["Fries", "Small", "Large", "Aioli", "Bacon"]), parse)
    == mistake_in(source, parse)
}
