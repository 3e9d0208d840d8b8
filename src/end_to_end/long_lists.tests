// Lists that are too long for one group: runs, headings, staggering and pages.
import server/scenarios { CommandResult }
import ./tool {
  lunch_with, numbered, order, read_lunch, run_export, run_tickets, service, with_tool, without_id,
}

const optional_drink_toml = """
  dishes = [\{ name = "Meal", price = 9.00, choices = ["drink"] }]

  [choices.drink]
  name = "Drink"
  min = 0
  """

const four_drinks_toml = """
  {optional_drink_toml}
  options = [
    \{ name = "Cola", price = 1.50 },
    \{ name = "Juice", price = 2.00 },
    \{ name = "Tea", price = 1.20 },
    \{ name = "Water", price = 1.00 },
  ]
  """

const bowl_toml = """
  dishes = [\{ name = "Bowl", price = 8.00, choices = ["toppings"] }]

  [choices.toppings]
  name = "Toppings"
  """

test "an item that's named for a drink says if it may come without one" with scenarios {
  menu = """
    {optional_drink_toml}
    options = [
      \{ name = "Cola", price = 1.50, choices = ["size"] },
      \{ name = "Water", price = 1.00 },
    ]

    [choices.size]
    name = "Size"
    options = [
      \{ name = "Small" },
      \{ name = "Regular", price = 0.30 },
      \{ name = "Large", price = 0.60 },
    ]
    """
  dashly = service("dashly", depth: 1, options: 3, items: 5)
  with_tool(() => {
    expect run_export(lunch_with(menu), dashly)
      == CommandResult { stdout: "dashly/lunch: 1 of 1 dish exported\n  Meal became 2 items.\n" }
    lunch = read_lunch()
    expect lunch.item_names() == ["Meal (Drink: Cola)", "Meal (Drink: Water or None)"]
    expect lunch.xml.contains(`name="Meal (Drink: Water or None)" price="9.00"`)
    expect lunch.group_names() == ["Cola / Size", "Drink"]
  })
}

test "of the items for a long optional list, the one that can be left empty says so"
    with scenarios {
  dashly = service("dashly", depth: 1, options: 3, items: 5)
  with_tool(() => {
    expect run_export(lunch_with(four_drinks_toml), dashly)
      == CommandResult { stdout: "dashly/lunch: 1 of 1 dish exported\n  Meal became 2 items.\n" }
    lunch = read_lunch()
    expect lunch.item_names()
      == ["Meal (Drink: Cola or Juice)", "Meal (Drink: Tea or Water or None)"]
    expect lunch.group_names() == ["Drink (Cola or Juice)", "Drink (Tea or Water)"]
  })
}

test "a heading that can be left empty says so" with scenarios {
  dashly = service("dashly", depth: 2, options: 3, items: 5)
  with_tool(() => {
    expect run_export(lunch_with(four_drinks_toml), dashly)
      == CommandResult { stdout: "dashly/lunch: 1 of 1 dish exported\n" }
    lunch = read_lunch()
    expect lunch.rows.filter(row => row[2] == "Drink").map(row => row[3])
      == ["Cola or Juice", "Tea or Water or None"]
    expect without_id(lunch.rows[6])
      == "Meal|Drink: Tea or Water or None > Drink (Tea or Water)|Water|1.00|Meal|Drink: Water"
    expect lunch.group_names() == ["Drink", "Drink (Cola or Juice)", "Drink (Tea or Water)"]
  })
}

test "at least one of 30 toppings takes an item for each run" with scenarios {
  menu = "{bowl_toml}\nmax = 30\noptions = [{numbered("Topping", 30, ", price = 0.25")}]"
  services = service("dashly", depth: 1, options: 10, items: 5)
    + service("eatnow", depth: 1, options: 25, items: 5)
    + service("foodrun", depth: 2, options: 10, items: 1)
    + service("grubgo", depth: 1, options: 10, items: 2)
  expected = """
    dashly/lunch: 1 of 1 dish exported
      Bowl became 3 items.
    eatnow/lunch: 1 of 1 dish exported
      Bowl became 2 items.
    foodrun/lunch: 1 of 1 dish exported
    grubgo/lunch: 0 of 1 dish exported
      Bowl is LEFT OUT: it would take 3 items (the limit is 2).
        Toppings splits it 3 ways, because Toppings has 30 options (the limit is 10).

    """
  with_tool(() => {
    expect run_export(lunch_with(menu), services)
      == CommandResult { exit_code: 1, stdout: expected }
  })
}

test "a staggered item requires its own run, and offers the later ones" with scenarios {
  menu = """
    {bowl_toml}
    max = 9
    options = [
      \{ name = "Bean" }, \{ name = "Beet" }, \{ name = "Corn" },
      \{ name = "Feta", price = 1.00 }, \{ name = "Kale" }, \{ name = "Tofu", price = 1.20 },
    ]
    """
  dashly = service("dashly", depth: 1, options: 3, items: 2)
  with_tool(() => {
    expect run_export(lunch_with(menu), dashly)
      == CommandResult { stdout: "dashly/lunch: 1 of 1 dish exported\n  Bowl became 2 items.\n" }
    lunch = read_lunch()
    expect lunch.item_names() == [
      "Bowl (Toppings: 1 to 3 of Bean to Corn + 0 to 3 of Feta to Tofu)",
      "Bowl (Toppings: 1 to 3 of Feta to Tofu)",
    ]

    groups = lunch.xml.lines().filter(line => line.contains("<group "))
    expect groups.filter_map(line => line.cut_text(" name=").1) == [
      `"Toppings (Bean to Corn)" min="1" max="3">`,
      `"Toppings (Feta to Tofu)" min="0" max="3">`,
      `"Toppings (Feta to Tofu)" min="1" max="3">`,
    ]
  })
}

test "at least one topping takes an item for each run below each size" with scenarios {
  menu = """
    dishes = [\{ name = "Bowl", price = 8.00, choices = ["size"] }]

    [choices.size]
    name = "Size"
    then = ["toppings"]
    options = [\{ name = "Small" }, \{ name = "Large", price = 2.00 }]

    [choices.toppings]
    name = "Toppings"
    max = 6
    priced_by = "size"
    options = [
      \{ name = "Bean" }, \{ name = "Beet" }, \{ name = "Corn" },
      \{ name = "Feta", prices = \{ Small = 1.00, Large = 1.50 } },
      \{ name = "Kale" }, \{ name = "Tofu", price = 1.20 },
    ]
    """
  dashly = service("dashly", depth: 1, options: 3, items: 4)
  with_tool(() => {
    expect run_export(lunch_with(menu), dashly)
      == CommandResult { stdout: "dashly/lunch: 1 of 1 dish exported\n  Bowl became 4 items.\n" }
    lunch = read_lunch()
    expect lunch.rows
      .map(row => without_id(row))
      .has(
        "Bowl (Size: Large (Toppings: 1 to 3 of Feta to Tofu))|Large / Toppings (Feta to Tofu)|"
          + "Feta|1.50|Bowl|Size: Large > Toppings: Feta"
      )
  })
}

test "salads get the same staggered headings at max_depth 4 as at 3" with scenarios {
  salads = numbered("Salad", 15, `, price = 9, choices = ["size"]`)
  toppings = numbered("Topping", 91, ", price = 0.50").replace(`91"`, `91", sold_out = true`)
  kitchen = """
    menus.salads = \{ name = "Salad Bar", dishes = [{salads}] }
    choices.size = \{ name = "Size", then = ["top"], options = [{numbered("Size", 3)}] }
    choices.top = \{ name = "Toppings", max = 91, options = [{toppings}] }
    """
  services = service("three", depth: 3, options: 30, items: 10)
    + service("four", depth: 4, options: 30, items: 10)
  summary = """
    three/salads: 15 of 15 dishes exported
    four/salads: 15 of 15 dishes exported
    Sold out: Toppings: Topping 91

    """
  heading = "Size: Size 2 > Toppings: 1 to 30 of Topping 31 to Topping 60 + 0 to 30 of Topping 61 to Topping 90"
  line = "\{ item = 'Salad 15', options = ['Size: Size 2', '{heading}', "
    + "'{heading} > Toppings (Topping 31 to Topping 60): Topping 40', "
    + "'{heading} > Toppings (Topping 61 to Topping 90): Topping 90'] }"
  orders = ["three", "four"].map(key => order(key, "A1", "salads", "10.00", [line]))
  ticket = """
    A1: Salad Bar
    1 x Salad 15
      Size: Size 2
        Toppings: Topping 40
        Toppings: Topping 90
    Total 10.00

    """
  with_tool(() => {
    expect run_export(kitchen, services) == CommandResult { stdout: summary }
    expect run_tickets(orders) == CommandResult { stdout: "three {ticket}\nfour {ticket}" }
  })
}

test "a dish takes more items to do without pages, if the service allows that many" with scenarios {
  menu = """
    dishes = [\{ name = "Bowl", price = 9, choices = ["top", "drink"] }]

    [choices]
    top = \{ name = "Toppings", max = 6, options = [{numbered("Topping", 6)}] }
    drink = \{ name = "Drink", options = [{numbered("Drink", 13)}] }
    """
  (limit, taken) = each((5, 5), (4, 2))
  dashly = service("dashly", depth: 2, options: 3, items: limit)
  with_tool(() => {
    expect run_export(lunch_with(menu), dashly) == CommandResult {
      stdout: "dashly/lunch: 1 of 1 dish exported\n  Bowl became {taken} items.\n",
    }

    lunch = read_lunch()
    expect lunch.xml.contains("list 1 of") == (limit == 4)
    expect lunch.xml.contains(`name="1 to 3 of Topping 1 to Topping 3 + 0 to 3 of Topping 4 to`)
  })
}

const snack_bar_toml = """
  [menus.bar]
  name = "Snack Bar"
  dishes = [
    \{ name = "Platter", price = 8.00, choices = ["dips"] },
    \{ name = "Pizza", price = 10.00, choices = ["toppings"] },
    \{ name = "Meal", price = 9.00, choices = ["side"] },
  ]

  [choices.dips]
  name = "Dips"
  max = 6
  options = [
    \{ name = "Salsa", choices = ["heat"] }, \{ name = "Aioli" }, \{ name = "Hummus" },
    \{ name = "Pesto", price = 0.50 }, \{ name = "Ranch" }, \{ name = "Tahini" },
  ]

  [choices.heat]
  name = "Heat"
  options = [\{ name = "Mild" }, \{ name = "Hot", price = 0.20 }]

  [choices.toppings]
  name = "Toppings"
  min = 0
  max = 6
  options = [
    \{ name = "Basil" }, \{ name = "Corn" }, \{ name = "Egg", price = 1.00 },
    \{ name = "Ham", price = 1.50 }, \{ name = "Olives" }, \{ name = "Tuna" },
  ]

  [choices.side]
  name = "Side"
  options = [\{ name = "Fries", choices = ["size"] }, \{ name = "Salad", price = 0.75 }]

  [choices.size]
  name = "Size"
  then = ["sauce"]
  options = [\{ name = "Small" }, \{ name = "Large", price = 1.20 }]

  [choices.sauce]
  name = "Sauce"
  min = 0
  priced_by = "size"
  options = [\{ name = "Ketchup" }, \{ name = "Mayo", prices = \{ Small = 0.40, Large = 0.65 } }]
  """

const three_depths = service("one", depth: 1, options: 5, items: 2)
  + service("two", depth: 2, options: 5, items: 1)
  + service("three", depth: 3, options: 5, items: 1)

test "a list with a deep option is staggered only where there's a level to spare" with scenarios {
  summary = """
    one/bar: 3 of 3 dishes exported
      Platter became 2 items.
      Meal became 2 items.
    two/bar: 3 of 3 dishes exported
    three/bar: 3 of 3 dishes exported

    """
  salsa = "Dips: Salsa + 0 to 5 of Aioli to Tahini"
  staggered = "Dips: 1 to 3 of Salsa to Hummus + 0 to 3 of Pesto to Tahini"
  pesto = "{staggered} > Dips (Pesto to Tahini): Pesto"
  pesto_alone = "\{ item = 'Platter', options = ['{staggered}', '{pesto}'] }"
  orders = [
    order("two", "A1", "bar", "8.70", [
      "\{ item = 'Platter', options = ['{salsa}', '{salsa} > Salsa / Heat: Hot', "
        + "'{salsa} > Dips: Pesto'] }",
    ]),
    order("three", "A2", "bar", "8.70", [
      "\{ item = 'Platter', options = ['{staggered}', "
        + "'{staggered} > Dips (Salsa to Hummus): Salsa', "
        + "'{staggered} > Dips (Salsa to Hummus): Salsa > Heat: Hot', '{pesto}'] }",
    ]),
    order("two", "A3", "bar", "8.50", [pesto_alone]),
    order("three", "A4", "bar", "8.50", [pesto_alone]),
  ]
  expected = """
    two A1: Snack Bar
    1 x Platter
      Dips: Salsa
        Heat: Hot
      Dips: Pesto
    Total 8.70

    three A2: Snack Bar
    1 x Platter
      Dips: Salsa
        Heat: Hot
      Dips: Pesto
    Total 8.70

    two A3: REFUSED, line 1: unknown "{staggered}"

    three A4: REFUSED, line 1: {staggered} > Dips (Salsa to Hummus) takes 1 to 3, not 0

    """
  with_tool(() => {
    expect run_export(snack_bar_toml, three_depths) == CommandResult { stdout: summary }
    expect run_tickets(orders) == CommandResult { exit_code: 1, stdout: expected }
  })
}

test "a ticket doesn't show that a list was divided or put on pages" with scenarios {
  pizza = `{ item = "Pizza", options = ["Toppings (Ham to Tuna): Ham", `
    + `"Toppings (Basil to Egg): Egg"] }`
  orders = [
    order("one", "B1", "bar", "23.35", [
      pizza,
      `{ item = "Meal (Side: list 2 of 2)", `
        + `options = ["Side: Fries (Size: Large (Sauce: Mayo))"] }`,
    ]),
    order("two", "B2", "bar", "23.35", [
      pizza,
      `{ item = "Meal", options = ["Side: Fries (Size: Large)", `
        + `"Side: Fries (Size: Large) > Large / Sauce: Mayo"] }`,
    ]),
  ]
  expected = """
    one B1: Snack Bar
    1 x Pizza
      Toppings: Egg
      Toppings: Ham
    1 x Meal
      Side: Fries
        Size: Large
          Sauce: Mayo
    Total 23.35

    two B2: Snack Bar
    1 x Pizza
      Toppings: Egg
      Toppings: Ham
    1 x Meal
      Side: Fries
        Size: Large
          Sauce: Mayo
    Total 23.35

    """
  with_tool(() => {
    expect run_export(snack_bar_toml, three_depths).exit_code == 0
    expect run_tickets(orders) == CommandResult { stdout: expected }
  })
}
